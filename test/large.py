#!/usr/bin/env python3
"""Opens a statute of 10,000 provisions with 2,000 amendments, and tries each screen."""
import datetime, sys
from terminal import time_steps

SECTIONS = int(sys.argv[1]) if len(sys.argv) > 1 else 1000
AMENDMENTS = 2 * SECTIONS
FILLER = "The master of a vessel shall give notice to the harbormaster before it is moved. " * 3
FIRST_DAY = datetime.date(1950, 1, 1)

with open("large.txt", "w") as file:
    print(f"statute: Large Act\neffective: {FIRST_DAY}", file=file)
    for section in range(1, SECTIONS + 1):
        print(f"section {section}: Heading {section}", file=file)
        for part in range(1, 10):
            cited = section * 7 % SECTIONS + 1
            print(f"section {section}({part})\n  {FILLER}Pay ten crowns under [{cited}({part})].", file=file)

    for number in range(1, AMENDMENTS + 1):
        effective = FIRST_DAY + datetime.timedelta(days=3 * number)
        passed = effective - datetime.timedelta(days=number % 400)
        print(f"amendment {number}: Act {number}\npassed: {passed}\neffective: {effective}", file=file)
        section = number % SECTIONS + 1
        part = 1 + number // SECTIONS
        rest = f"crowns under [{section * 7 % SECTIONS + 1}({part})]"
        print(f'in {section}({part}) replace "ten {rest}" with "twelve {rest}"', file=file)
        print(f"insert {section}(x{number})\n  {FILLER}", file=file)
        if number % 10 == 0:
            print(f"renumber {section}(8) as {section}(9), {section}(9) as {section}(8)", file=file)
        if number % 10 == 5:  # It's set aside. The next amendment inserts its last target.
            print(f"renumber {section}(6) as {section}(7), {section}(7) as {section}(6)", file=file)
            print(f'in {section}(8) replace "shillings" with "crowns"', file=file)
            print(f"repeal {section}(99)\nrepeal {section + 1}(x{number + 1})", file=file)

time_steps("large.txt", [
    ("opening", "", f"{AMENDMENTS // 10} amendments set aside"),
    ("a step back", "\x1b[D\x1b[D", f"version {AMENDMENTS} of"),
    ("the next change", "n", "{+twelve+}"),
    ("the references", "r", "is now a different provision"),
    ("the amendments", "a", f"Act {AMENDMENTS - 1},"),
    ("a late target", "g7(x6)\r", "Set aside: No. 5,"),
    ("a target in doubt", "g6(6)\r", "is in doubt"),
    ("hiding", "h", "repealed hidden"),
    ("a far section", f"g{SECTIONS}(5)\r", f"Section {SECTIONS}(5)"),
])
