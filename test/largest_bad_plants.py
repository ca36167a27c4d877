#!/usr/bin/env python3
# Gives the built program the largest plant files that it has to refuse.
from helpers import LARGEST_PLANT, run_piped


def check_one_color_too_many():
    ran = run_piped(LARGEST_PLANT + "color pink\n", "")
    last_line = len(LARGEST_PLANT.splitlines()) + 1
    reason = f"canister: plant.txt: line {last_line}: a plant has at most 60 colors.\n"
    assert (ran.returncode, ran.stdout, ran.stderr) == (2, "", reason), ran


def check_most_bad_lines():
    ran = run_piped("x\n" * 500_000, "")
    assert (ran.returncode, ran.stdout) == (2, "")
    numbers = [reason.split(": ")[2] for reason in ran.stderr.splitlines()]
    assert numbers == [f"line {n + 1}" for n in range(500_000)]


check_one_color_too_many()
check_most_bad_lines()
