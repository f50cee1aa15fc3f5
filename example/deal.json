{
  "show": "The Tempest",
  "company": "Lantern Players",
  "venue": "Harbor Arts Center",
  "performances": 3,
  "guarantee": 30000.00,
  "share": 70,
  "cancellation": { "venue": 100, "company": 0, "force_majeure": 50 },
  "expense_deadline": "2026-03-22",
  "expenses": {
    "stagehands": { "cap": 6000.00 },
    "marketing": { "cap": 4000.00 },
    "ticketing": { "cap": null }
  },
  "bonuses": [
    { "attendance": 900, "amount": 1000.00 },
    { "attendance": 1500, "amount": 500.00 }
  ]
}
