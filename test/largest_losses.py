#!/usr/bin/env python3
# Pipes 200,000 of the largest losses through the built program, and checks their totals.
from helpers import run_piped

PLANT = """canister 1000000 1000000 1000000
purge 1 1 1
color lost
model van 1 1 1
"""

# Each block's one body leaves 999998 mL of everything, and its losses take it all.
ran = run_piped(PLANT, "lost van\n\nlost 999997 1 0\nlost 1 999997 999998\n" * 100_000)
assert (ran.returncode, ran.stderr) == (0, "")
assert ran.stdout.splitlines()[-3:] == [
    "Paint used: base coat 200000 mL, clear coat 200000 mL, hardener 200000 mL.",
    "Of that, purged: base coat 100000 mL, clear coat 100000 mL, hardener 100000 mL.",
    "Lost besides: base coat 99999800000 mL, clear coat 99999800000 mL, hardener 99999800000 mL.",
]
