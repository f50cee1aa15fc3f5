#!/usr/bin/env python3
"""Reopens a run that's far larger than any real one, through each of the command's outputs."""
import json
import os
import subprocess
import sys

# The number of performances, of expense categories, of signed bills and of each kind of correction.
COUNT = int(sys.argv[1]) if len(sys.argv) > 1 else 50_000
names = [str(number) for number in range(COUNT)]


def save(path, value):
    with open(path, "w") as file:
        json.dump(value, file)


def reopen(output, signed="signed", corrections="corrections"):
    command = [os.environ["PROGRAM"], "deal", signed, corrections, "--print", output]
    return subprocess.run(command, check=True, stdout=subprocess.PIPE, text=True).stdout


def bill(category, amount):
    return {"category": category, "amount": amount, "submitted": "2026-03-01"}


save("deal", {
    "show": "Show", "company": "Company", "venue": "Venue",
    "performances": COUNT, "guarantee": 100 * COUNT, "share": 50,
    "cancellation": {"venue": 100, "company": 0, "force_majeure": 50},
    "expense_deadline": "2026-03-22",
    "expenses": {name: {"cap": 120} for name in names},
})
save("signed", {
    "paid_to_company": 450 * COUNT,
    "books": {
        "performances": {name: {"sales": 1000, "attendance": 10} for name in names},
        "bills": {name: bill(name, 100) for name in names},
    },
})
save("corrections",
     [{"type": "takings", "performance": name, "refunds": 80} for name in names]
     + [{"type": "new_bill", "bill": f"new {name}", **bill(name, 50)} for name in names])

# For each performance, the company now gets half of 920 - 120, and the bills are 150.
reopened = json.loads(reopen("json"))
assert reopened["payment"] == {"company_repays": 50 * COUNT}
assert reopened["venue"]["revised"] == 370 * COUNT
assert json.loads(reopen("signed")) == reopened["to_sign"]
assert reopen("statement").endswith(f"Company repays Venue {50 * COUNT:,}.00.\n")

# The next signed file holds the deal, which is compared category by category.
save("next", reopened["to_sign"])
save("none", [])
assert json.loads(reopen("json", "next", "none"))["payment"] == "nothing"

# With a minimum that's above the repayment, it's carried forward, and then carried again.
with open("deal") as file:
    deal = json.load(file)
save("deal", {**deal, "minimum_payment": 50 * COUNT + 1})
carried = json.loads(reopen("json"))
assert carried["payment"] == {"company_owes": 50 * COUNT}
assert carried["to_sign"]["paid_to_company"] == 450 * COUNT
save("next", carried["to_sign"])
assert json.loads(reopen("json", "next", "none"))["payment"] == carried["payment"]

# A third decimal in the very last correction is found, and counted from 1.
with open("corrections") as file:
    corrections = json.load(file)
corrections[-1]["amount"] = "50.000"
save("slip", corrections)
command = [os.environ["PROGRAM"], "deal", "signed", "slip"]
refused = subprocess.run(command, capture_output=True, text=True)
assert (refused.returncode, refused.stdout) == (1, "")
assert refused.stderr == (
    f'reopen: slip: correction {2 * COUNT}: "amount": must have at most 2 digits after the point\n')
