#!/usr/bin/env python3
"""Opens a statute of 10,000 provisions, with three delayed amendments that each reach every section."""
from terminal import time_steps

SECTIONS = range(1, 1001)
FILLER = "The master of a vessel shall give notice to the harbormaster before it is moved. " * 3


def amendment(number, passed, effective, lines):
    print(f"amendment {number}: Act {number}\npassed: {passed}-01-01\neffective: {effective}-01-01", file=file)
    print("\n".join(lines), file=file)


with open("delayed.txt", "w") as file:
    print("statute: Large Act\neffective: 1950-01-01", file=file)
    for section in SECTIONS:
        print(f"section {section}: Heading {section}", file=file)
        for part in range(1, 10):
            print(f"section {section}({part})\n  {FILLER}Pay {part} crowns.", file=file)

    # No. 1 gives each section a number that was vacant, and moves "1 crowns" to its (2).
    amendment(1, 1970, 1970, [
        f'in {s}(1) replace "1" with "10"\nin {s}(2) replace "2" with "1"\nrenumber {s} as {s}A' for s in SECTIONS
    ])
    amendment(2, 1960, 1980, [f"repeal {s}A(9)" for s in SECTIONS])
    amendment(3, 1960, 1981, [f'in {s}A "Heading {s}" replace "1 crowns" with "nothing"' for s in SECTIONS])
    amendment(4, 1960, 1982, [f'in {s}A "Heading {s}" replace "3 crowns" with "as in [{s}A(4)]"' for s in SECTIONS])

time_steps("delayed.txt", [
    ("opening", "", "2 amendments set aside"),
    ("the words that moved", "g7A\r", "because the words"),
    ("the references", "r", "Section 1A(3):"),
])
