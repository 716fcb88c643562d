#!/usr/bin/env python3
"""Opens a statute of 10,000 provisions, each section of which is restated twice."""
import datetime, sys
from terminal import time_steps

SECTIONS = int(sys.argv[1]) if len(sys.argv) > 1 else 1000
PARTS = 10_000 // SECTIONS - 1
FILLER = "The master of a vessel shall give notice to the harbormaster before it is moved. " * 3
FIRST_DAY = datetime.date(1950, 1, 1)


def words(section, part, amount):
    return f"  {FILLER}Pay {amount} crowns under [{section * 7 % SECTIONS + 1}({part})]."


with open("restated.txt", "w") as file:
    print(f"statute: Large Act\neffective: {FIRST_DAY}", file=file)
    for section in range(1, SECTIONS + 1):
        print(f"section {section}: Heading {section}", file=file)
        for part in range(1, PARTS + 1):
            print(f"section {section}({part})\n{words(section, part, 'ten')}", file=file)

    # Each section's second restatement is passed before its first takes effect.
    for number in range(1, 2 * SECTIONS + 1):
        effective = FIRST_DAY + datetime.timedelta(days=3 * number)
        passed = effective - datetime.timedelta(days=4 + number % 400)
        print(f"amendment {number}: Act {number}\npassed: {passed}\neffective: {effective}", file=file)
        section, is_first = (number + 1) // 2, number % 2 == 1
        print(f"restate {section}", file=file)
        for part in range(1, PARTS + 1):
            amount = "twelve" if is_first else "twenty"
            print(f"section {section}({part})\n{words(section, part, amount)}", file=file)
        if number % 20 == 10:
            print(f"section {section}(x) was {section}(none)\n  {FILLER}", file=file)

time_steps("restated.txt", [
    ("opening", "", "restated by No. 1; restated by No. 2"),
    ("the next change", "n", "{+twenty+}"),
    ("the amendments", "a", f"Act {2 * SECTIONS},"),
])
