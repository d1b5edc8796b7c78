#!/usr/bin/env python3
"""Settles a large harbor's 200,000 landings in one book, and audits the printed JSON."""
import random
from collections import Counter
from decimal import Decimal

from harbor import accounts, boats, exact, settle, stocks

rng = random.Random(1)
rules = {(stocks[n], stocks[n + 1]): 1.333 for n in range(0, 40, 2)}
book = {
    "holdings": [{**account, "kg": rng.randrange(2700)} for account in accounts],
    "landings": [
        {
            **rng.choice(accounts),
            "kg": rng.randrange(1000) / 10,
            "form": rng.choice(["whole", "gutted"]),
            "accidental": rng.random() < 0.1,
        }
        for _ in range(200_000)
    ],
    "factors": {stock.split("/")[0]: 1.17 for stock in stocks},
    "offers": [{**account, "kg": 2000, "price": rng.randrange(20) / 4} for account in accounts],
    "conversions": [{"from": a, "to": b, "rate": rate} for (a, b), rate in rules.items()],
    "times_borrowed": {boat: rng.randrange(30) for boat in boats},
}

settled = settle(book)
assert settled["loans"] and settled["uncovered"] and settled["remaining"]

fish, quota, money = Counter(), Counter(), Counter()
for row in exact(book)["landings"]:
    factor = Decimal("1.17") if row["form"] == "gutted" else 1
    fish[row["boat"], row["stock"], row["accidental"]] += row["kg"] * factor
for row in settled["own"] + [loan["cover"] for loan in settled["loans"]] + settled["uncovered"]:
    fish[row["boat"], row["stock"], row["accidental"]] -= row["kg"]
assert not any(fish.values()), "some fish was lost or covered twice"

for row in book["holdings"]:
    quota[row["boat"], row["stock"]] += row["kg"]
for row in settled["own"]:
    quota[row["boat"], row["from"]] -= row["quota"]
for loan in settled["loans"]:
    quota[loan["lender"], loan["cover"]["from"]] -= loan["cover"]["quota"]
    money[loan["lender"]] += round(loan["cover"]["quota"] * loan["price"], 2)
for row in settled["remaining"]:
    quota[row["boat"], row["stock"]] -= row["kg"]
assert not any(quota.values()), "some quota was lost or spent twice"
assert dict(money) == {row["boat"]: row["amount"] for row in settled["earnings"]}
