[
  { "type": "takings", "performance": "sun", "refunds": 14750.00 },
  { "type": "canceled", "performance": "sun", "cause": "venue" },
  { "type": "takings", "performance": "fri", "attendance": 402 },
  { "type": "new_bill", "bill": "overtime", "category": "stagehands", "amount": 1600.00, "submitted": "2026-03-20" },
  { "type": "new_bill", "bill": "posters", "category": "marketing", "amount": 240.50, "submitted": "2026-04-02" },
  { "type": "reduced_bill", "bill": "fees", "amount": 1320.00 }
]
