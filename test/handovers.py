#!/usr/bin/env python3
"""Makes 10,000 handovers in a large harbor whose conversions are linked, and audits them."""
import random
from collections import Counter
from decimal import Decimal

from harbor import accounts, boats, settle, stock_pairs, stocks

rng = random.Random(4)
pairs = rng.sample(stock_pairs, 100)
rates = {pair: rng.choice([0.9, 1, 1.333]) for pair in pairs}
book = {
    "boats": boats,
    "stocks": stocks,
    "holdings": [{**account, "kg": rng.randrange(2200)} for account in accounts],
    "landings": [
        {**account, "kg": rng.randrange(1000), "form": "whole", "accidental": kind}
        for account in accounts for kind in (True, False)
    ],
    "conversions": [{"from": a, "to": b, "rate": rate} for (a, b), rate in rates.items()],
    "handovers": [
        {"lender": lender, "boat": boat, "stock": rng.choice(stocks), "kg": rng.randint(1, 500)}
        for lender, boat in (rng.sample(boats, 2) for _ in range(10_000))
    ],
}

settled = settle(book)
short = {(row["boat"], row["stock"]) for row in settled["uncovered"]}
assert short and len(settled["handed_over"]) == len(book["handovers"])

quota, outcomes = Counter(), set()
for asked, row in zip(book["handovers"], settled["handed_over"]):
    assert row == {**asked, "kg": row["kg"]} and 0 <= row["kg"] <= asked["kg"]
    outcomes.add((row["kg"] > 0, row["kg"] == asked["kg"]))
    quota[row["lender"], row["stock"]] -= row["kg"]
    quota[row["boat"], row["stock"]] += row["kg"]
    if row["kg"] >= Decimal("0.002"):
        for stock in [row["stock"]] + [b for a, b in pairs if a == row["stock"]]:
            assert (row["lender"], stock) not in short, "a lender gave quota that its catch needed"
assert len(outcomes) == 3, "some should move nothing, some part and some all"

left = {(row["boat"], row["stock"]): row["kg"] for row in settled["remaining"]}
for row in settled["own"]:
    if row["from"] != row["stock"]:
        assert left.get((row["boat"], row["stock"]), 0) < Decimal("0.01"), "a conversion wasn't needed"

for row in book["holdings"]:
    quota[row["boat"], row["stock"]] += row["kg"]
for row in settled["own"]:
    quota[row["boat"], row["from"]] -= row["quota"]
for row in settled["remaining"]:
    quota[row["boat"], row["stock"]] -= row["kg"]
assert not any(quota.values()), "some quota was made or lost"
