{
  "paid_to_company": 26600.00,
  "books": {
    "performances": {
      "fri": { "sales": 20000.00, "attendance": 395 },
      "sat": { "sales": 25500.00, "refunds": 500.00, "attendance": 500 },
      "sun": { "sales": 15000.00, "refunds": 12000.00, "attendance": 0, "canceled": "force_majeure" }
    },
    "bills": {
      "crew": { "category": "stagehands", "amount": 5000.00, "submitted": "2026-03-08" },
      "radio": { "category": "marketing", "amount": 3500.00, "submitted": "2026-03-02" },
      "fees": { "category": "ticketing", "amount": 1500.00, "submitted": "2026-03-08" }
    }
  }
}
