#!/usr/bin/env python3
"""Settles a large harbor whose conversions are linked, and audits the pool's swaps."""
import random
from collections import Counter

from harbor import settle, stock_pairs, stocks

rng = random.Random(2)
lenders = [f"Lender {n}" for n in range(200)]
borrowers = [f"Borrower {n}" for n in range(200)]
rules = rng.sample(stock_pairs, 100)
plenty = {stock: rng.choice([0, 500, 2500, 8000]) for stock in stocks}
holdings = [
    {"boat": boat, "stock": stock, "kg": rng.randint(0, plenty[stock])}
    for boat in lenders for stock in stocks
]
book = {
    "boats": lenders + borrowers,
    "stocks": stocks,
    "max_prices": {stock: 2 for stock in stocks},
    "holdings": holdings,
    "offers": [{**row, "price": rng.randint(1, 2)} for row in holdings],
    "landings": [
        {"boat": boat, "stock": stock, "kg": rng.randrange(1500), "form": "whole", "accidental": kind}
        for boat in borrowers for stock in stocks for kind in (True, False)
    ],
    "conversions": [{"from": a, "to": b, "rate": rng.choice([0.9, 1, 1.333])} for a, b in rules],
}

settled = settle(book)

covered, on_offer, for_targeted = Counter(), Counter(), Counter()
for cover in (loan["cover"] for loan in settled["loans"]):
    covered[cover["from"], cover["stock"], cover["accidental"]] += cover["kg"]
    if not cover["accidental"]:
        for_targeted[cover["from"]] += cover["quota"]
for row in settled["remaining"]:
    on_offer[row["stock"]] += row["kg"]

# 200 lenders' slivers add up, so less than this may be too little to move.
ENOUGH = 10
for accidental in (True, False):
    catches = {row["stock"] for row in settled["uncovered"] if row["accidental"] == accidental}
    assert catches
    for _ in stocks:
        useful = catches | {a for a, b in rules if b in catches}
        catches |= {
            to for (quota, to, kind), kg in covered.items()
            if kind == accidental and quota in useful and kg >= ENOUGH
        }
    for stock in useful:
        assert on_offer[stock] < ENOUGH, f"{stock} stayed on offer"
        assert not accidental or for_targeted[stock] < ENOUGH, f"{stock} went to targeted catch"
