#!/usr/bin/env python3
# Sends both of a piped shift's streams to one file, where a buffer could put them out of order.
import pathlib
import subprocess

from helpers import ml, one_red_body_summary

UNKNOWN = "Unknown color. The colors are black, blue, gray, green, red, silver, white.\n"

ran = subprocess.run(
    '"$PROGRAM" > all.log 2>&1', shell=True, input=b"red sedan\n\npink van\nblue van\n", timeout=60
)
log = pathlib.Path("all.log").read_text()
assert ran.returncode == 1, ran
assert f"\n{UNKNOWN}canister: line 3: {UNKNOWN}body>\n" in log, log
assert log.endswith(
    "\ncanister: the input ended while the blue van was waiting.\n"
    "The blue van was not painted.\n"
    "body>\n" + one_red_body_summary(ml(1300, 1100, 400))
), log
