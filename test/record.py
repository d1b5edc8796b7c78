#!/usr/bin/env python3
"""Corrects a large harbor's record of 200,000 rows, and audits the next book and the statement."""
import random
from collections import Counter
from decimal import Decimal

from harbor import accounts, boats, exact, parse, run, stocks

rng = random.Random(3)


def recorded_row():
    row = {**rng.choice(accounts), "accidental": rng.random() < 0.1, "kg": rng.randint(1, 999) / 10}
    row["from"] = rng.choice([row["stock"], rng.choice(stocks)])
    row["rate"] = 1 if row["from"] == row["stock"] else rng.choice([0.9, 1.333])
    if rng.random() < 0.8:
        row["lender"], row["price"] = rng.choice(boats), rng.randrange(20) / 4
        row["fee"] = round(row["kg"] * row["rate"] * row["price"], 2)
    return row


def weighing(row, kg):
    return {key: row[key] for key in ("boat", "stock", "accidental")} | {"kg": kg, "form": "whole"}


record = [recorded_row() for _ in range(200_000)]
book = {
    "boats": boats,
    "stocks": stocks,
    "max_prices": {stock: 4 for stock in stocks},
    "holdings": [{**account, "kg": rng.randrange(50)} for account in accounts],
    "landings": [weighing(row, rng.randrange(900)) for row in record[:5000]],
    "record": record,
    "corrections": [weighing(row, row["kg"]) for row in record[::4]],
}


def totals(book):
    """Each catch's live weight, each boat's quota whether spent or not, and each boat's balance."""
    fish, quota, money = Counter(), Counter(), Counter()
    for row in book["record"] + book["landings"] + book.get("uncovered", []):
        fish[row["boat"], row["stock"], row["accidental"]] += row["kg"]
    for row in book["corrections"]:
        fish[row["boat"], row["stock"], row["accidental"]] -= row["kg"]
    for row in book["holdings"]:
        quota[row["boat"], row["stock"]] += row["kg"]
    for row in book["record"]:
        holder = row.get("lender", row["boat"])
        quota[holder, row["from"]] += row["kg"] * row["rate"]
        money[holder] += row.get("fee", 0)
        money[row["boat"]] -= row.get("fee", 0)
    return fish, quota, money


fish, quota, _ = totals(exact(book))
following = parse(run(book, "next"))
next_fish, next_quota, money = totals(following)
assert following["offers"] and following["uncovered"] and not following["corrections"]
assert all(offer["price"] <= 4 for offer in following["offers"])
assert next_fish == fish, "some fish was lost or recorded twice"
assert next_quota == quota, "some quota was lost or spent twice"

lines, balances = ([line.split() for line in table.splitlines()[2:]]
                   for table in run(book, "statement").split("\n\n"))
for _, number, stock, *amounts in lines:
    caught, own, borrowed, uncovered = map(Decimal, amounts[:4])
    assert caught == own + borrowed + uncovered
    assert caught == sum(fish[f"Boat {number}", stock, kind] for kind in (True, False))
assert len(lines) == len(accounts)
assert {f"Boat {row[1]}": Decimal(row[-1]) for row in balances} == money
assert sum(Decimal(row[-1]) for row in balances) == 0
