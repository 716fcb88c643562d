#!/usr/bin/env python3
"""Hides the repealed half of a section of 10,000 provisions."""
import time
from terminal import Program

PARTS = 5000

with open("repealed.txt", "w") as file:
    print("statute: Large Act\neffective: 1950-01-01\nsection 1: Dues", file=file)
    for part in range(1, PARTS + 1):
        print(f"section 1({part})\n  Pay {part} shillings.", file=file)
    print("amendment 1: Act 1\npassed: 1960-01-01\neffective: 1960-01-01\nreplace 1", file=file)
    for part in range(1, PARTS + 1):
        print(f"section 1({part})\n  Pay {part} crowns.", file=file)

started = time.monotonic()
with Program("repealed.txt", "--on", "2020-01-01") as program:
    for name, keys, until in [
        ("opening", "", "[Repealed]"),
        ("hiding", "h", "Pay 1 crowns."),
        ("the first in force", "\x1b[B", "inserted 1(1)"),
        ("a comparison", "g1\rc", "[-Pay 1 shillings.-]"),
    ]:
        program.press(keys, until)
        print(f"{name}: {time.monotonic() - started:.2f} s")
        started = time.monotonic()
    program.quit()
