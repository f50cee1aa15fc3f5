#!/usr/bin/env python3
"""Itemizes a run so large that going through the books or the deal for each correction would take
minutes, and checks that the rows add up."""
import json
import os
import subprocess
import sys
from decimal import Decimal

# The number of performances, categories, bonuses, signed bills and corrections of each kind.
COUNT = int(sys.argv[1]) if len(sys.argv) > 1 else 50_000
numbers = range(COUNT)


def save(path, value):
    with open(path, "w") as file:
        json.dump(value, file)


def itemize(output):
    command = [os.environ["PROGRAM"], "deal", "signed", "corrections", "--itemize", "--print", output]
    limit = 10 + COUNT / 2_500
    return subprocess.run(command, check=True, stdout=subprocess.PIPE, text=True, timeout=limit).stdout


def bill(number, category, amount):
    return {"category": category, "amount": amount, "submitted": f"2026-03-{28 - number % 28:02}"}


deal = {
    "show": "Show", "company": "Company", "venue": "Venue",
    "performances": COUNT, "guarantee": 400 * COUNT, "share": 50,
    "cancellation": {"venue": 100, "company": 0, "force_majeure": 50},
    "expense_deadline": "2026-03-22",
    "expenses": {str(n): {"cap": 120} for n in numbers},
    "bonuses": [{"attendance": 11 * COUNT - n, "amount": 1} for n in numbers],
}
save("deal", deal)
save("signed", {
    "paid_to_company": 0,
    "deal": deal,
    "books": {
        "performances": {str(n): {"sales": 1000, "attendance": 10} for n in numbers},
        "bills": {str(n): bill(n, str(n), 100) for n in numbers},
    },
})

# Every night refunds too much before any is mended, and the new bills all share one cap.
save("corrections",
     [{"type": "takings", "performance": str(n), "refunds": 1001} for n in numbers]
     + [{"type": "takings", "performance": str(n), "refunds": 80} for n in numbers]
     + [{"type": "canceled", "performance": str(n), "cause": "company"} for n in numbers]
     + [{"type": "played", "performance": str(n), "attendance": 11} for n in numbers]
     + [{"type": "new_bill", "bill": f"new {n}", **bill(n, "0", 50)} for n in numbers]
     + [{"type": "reduced_bill", "bill": str(n), "amount": 90} for n in numbers])

reopened = json.loads(itemize("json"), parse_float=Decimal)
bills, steps = reopened["itemized"]["bills"], reopened["itemized"]["steps"]
assert reopened["after"]["bonuses"] == COUNT
assert (len(steps), steps[0]["first"], steps[0]["last"]) == (4 * COUNT + 1, 1, 2 * COUNT)
assert sum(step["takings"] for step in steps) == -80 * COUNT
assert sum(step["bills"] for step in steps) == 40 * COUNT
for party in ("company", "venue"):
    assert sum(step[party] for step in steps) == reopened["after"][party] - reopened["before"][party]

assert len(bills) == 2 * COUNT
for part, total in reopened["after"]["expenses"]["total"].items():
    assert sum(line[part] for line in bills) == total

statement = itemize("statement")
assert f"\n  {6 * COUNT}. {COUNT - 1}: bill 100.00 to 90.00 " in statement
assert statement.endswith(f"Venue pays Company {reopened['payment']['venue_pays']:,}.\n")
