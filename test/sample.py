#!/usr/bin/env python3
"""Opens the sample in the built program, and types into it."""
import pathlib
from terminal import Program

sample = pathlib.Path(__file__).resolve().parent.parent / "sample"

with Program(str(sample), "--on", "2010-06-30") as program:
    program.press("", until="may be cited as the Gullhaven Harbor Act.")
    program.press("\x1b[C", until="1 January 2013")
    program.quit()

# Today's date comes from the machine's time zone, which the limits have to allow.
with Program(str(sample)) as program:
    program.press("", until="Short title")
    program.quit()
