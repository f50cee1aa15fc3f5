{
  "payment": {
    "venue_pays": 4400.00
  },
  "company": {
    "signed": 26600.00,
    "revised": 31000.00,
    "change": 4400.00
  },
  "venue": {
    "signed": 11400.00,
    "revised": 2589.50,
    "change": -8810.50
  },
  "underpaid_at_signing": 0.00,
  "before": {
    "takings": 48000.00,
    "expenses": {
      "total": {
        "allowed": 10000.00,
        "over_cap": 0.00,
        "late": 0.00
      },
      "by_category": [
        {
          "category": "stagehands",
          "split": {
            "allowed": 5000.00,
            "over_cap": 0.00,
            "late": 0.00
          }
        },
        {
          "category": "marketing",
          "split": {
            "allowed": 3500.00,
            "over_cap": 0.00,
            "late": 0.00
          }
        },
        {
          "category": "ticketing",
          "split": {
            "allowed": 1500.00,
            "over_cap": 0.00,
            "late": 0.00
          }
        }
      ]
    },
    "attendance": 895,
    "guarantee": 25000.00,
    "share": 26600.00,
    "basis": "share",
    "bonuses": 0.00,
    "company": 26600.00,
    "venue": 11400.00
  },
  "after": {
    "takings": 45250.00,
    "expenses": {
      "total": {
        "allowed": 10820.00,
        "over_cap": 600.00,
        "late": 240.50
      },
      "by_category": [
        {
          "category": "stagehands",
          "split": {
            "allowed": 6000.00,
            "over_cap": 600.00,
            "late": 0.00
          }
        },
        {
          "category": "marketing",
          "split": {
            "allowed": 3500.00,
            "over_cap": 0.00,
            "late": 240.50
          }
        },
        {
          "category": "ticketing",
          "split": {
            "allowed": 1320.00,
            "over_cap": 0.00,
            "late": 0.00
          }
        }
      ]
    },
    "attendance": 902,
    "guarantee": 30000.00,
    "share": 24101.00,
    "basis": "guarantee",
    "bonuses": 1000.00,
    "company": 31000.00,
    "venue": 2589.50
  },
  "to_sign": {
    "paid_to_company": 31000.00,
    "books": {
      "performances": {
        "fri": {
          "sales": 20000.00,
          "refunds": 0.00,
          "attendance": 402
        },
        "sat": {
          "sales": 25500.00,
          "refunds": 500.00,
          "attendance": 500
        },
        "sun": {
          "sales": 15000.00,
          "refunds": 14750.00,
          "attendance": 0,
          "canceled": "venue"
        }
      },
      "bills": {
        "crew": {
          "category": "stagehands",
          "amount": 5000.00,
          "submitted": "2026-03-08"
        },
        "radio": {
          "category": "marketing",
          "amount": 3500.00,
          "submitted": "2026-03-02"
        },
        "fees": {
          "category": "ticketing",
          "amount": 1320.00,
          "submitted": "2026-03-08"
        },
        "overtime": {
          "category": "stagehands",
          "amount": 1600.00,
          "submitted": "2026-03-20"
        },
        "posters": {
          "category": "marketing",
          "amount": 240.50,
          "submitted": "2026-04-02"
        }
      }
    },
    "deal": {
      "show": "The Tempest",
      "company": "Lantern Players",
      "venue": "Harbor Arts Center",
      "performances": 3,
      "guarantee": 30000.00,
      "share": 70.00,
      "cancellation": {
        "venue": 100.00,
        "company": 0.00,
        "force_majeure": 50.00
      },
      "expense_deadline": "2026-03-22",
      "expenses": {
        "stagehands": {
          "cap": 6000.00
        },
        "marketing": {
          "cap": 4000.00
        },
        "ticketing": {
          "cap": null
        }
      },
      "bonuses": [
        {
          "attendance": 900,
          "amount": 1000.00
        },
        {
          "attendance": 1500,
          "amount": 500.00
        }
      ]
    }
  }
}
