#!/usr/bin/env python3
"""Settles books of two boats and four stocks, at any weights and rates, each within a second."""
import itertools
import json
import random
import resource
import subprocess

from harbor import program

rng = random.Random(5)
stocks = ["cod/4a", "hake/4a", "ling/4a", "saithe/4a"]
pairs = list(itertools.permutations(stocks, 2))


def draw_book():
    holder = rng.choice(["Ada", "Pia"])
    scale = rng.choice([1, 1000, 1_000_000])
    rates = rng.choice([
        [0.2, 0.25, 0.8],
        [0.001, 0.999, 1, 1.001, 2, 1000, 100_000],
        [round(10 ** rng.uniform(-3, 3), 3) for _ in pairs],
    ])
    caught = {stock: scale * rng.randrange(2000) for stock in stocks}

    # Quota that only just covers its own stock leaves the slivers that could keep swaps going.
    holdings = [
        {"boat": holder, "stock": stock, "kg": round(kg + rng.randrange(10) / 10_000, 4)}
        for stock in rng.sample(stocks, 3)
        for kg in [rng.choice([caught[stock], caught[stock], scale * rng.randrange(2000)])]
    ]
    return {
        "holdings": holdings,
        "offers": [{**row, "price": 1} for row in holdings],
        "landings": [
            {"boat": "Ada", "stock": stock, "kg": kg, "form": "whole"} for stock, kg in caught.items()
        ],
        "conversions": [
            {"from": a, "to": b, "rate": rng.choice(rates)}
            for a, b in rng.sample(pairs, rng.randint(4, len(pairs)))
        ],
    }


def allow_a_second():
    """The limit is on processor time, so that a busy machine doesn't fail the test."""
    resource.setrlimit(resource.RLIMIT_CPU, (1, 1))


for _ in range(2000):
    book = json.dumps(draw_book())
    run = subprocess.run(
        [program], input=book, stdout=subprocess.DEVNULL, text=True, preexec_fn=allow_a_second,
    )
    assert run.returncode == 0, f"this book wasn't settled within a second: {book}"
