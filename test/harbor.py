"""What the scripts share: a large harbor's names, and the call to the built program.

This file has no #! line, so it isn't run as a test.
"""
import json
import os
import subprocess
from decimal import Decimal

program = os.environ["PROGRAM"]
boats = [f"Boat {n}" for n in range(200)]
stocks = [f"fish{n // 4}/area{n % 4}" for n in range(40)]
accounts = [{"boat": boat, "stock": stock} for boat in boats for stock in stocks]
stock_pairs = [(a, b) for a in stocks for b in stocks if a != b]


def run(book, output):
    """Returns what the program prints for the book."""
    return subprocess.run(
        [program, "--output", output],
        input=json.dumps(book), stdout=subprocess.PIPE, text=True, check=True,
    ).stdout


def parse(text):
    """Reads amounts as exact decimals, so that an audit can add them up."""
    return json.loads(text, parse_float=Decimal)


def exact(book):
    """The book with its amounts as the program reads them."""
    return parse(json.dumps(book))


def settle(book):
    return parse(run(book, "json"))
