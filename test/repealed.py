#!/usr/bin/env python3
"""Hides the repealed half of a section of 10,000 provisions."""
from terminal import time_steps

PARTS = 5000

with open("repealed.txt", "w") as file:
    print("statute: Large Act\neffective: 1950-01-01\nsection 1: Dues", file=file)
    for part in range(1, PARTS + 1):
        print(f"section 1({part})\n  Pay {part} shillings.", file=file)
    print("amendment 1: Act 1\npassed: 1960-01-01\neffective: 1960-01-01\nreplace 1", file=file)
    for part in range(1, PARTS + 1):
        print(f"section 1({part})\n  Pay {part} crowns.", file=file)

time_steps("repealed.txt", [
    ("opening", "", "[Repealed]"),
    ("hiding", "h", "Pay 1 crowns."),
    ("the first in force", "\x1b[B", "inserted 1(1)"),
    ("a comparison", "g1\rc", "[-Pay 1 shillings.-]"),
])
