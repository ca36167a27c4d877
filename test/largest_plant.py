#!/usr/bin/env python3
# Times the built program on the largest plant, in a pipe and at a real terminal.
import time

from helpers import COLORS, LARGEST_PLANT, MODELS, Console, run_piped


def check_long_shift():
    typed = "".join(f"{COLORS[n // 2 % 60]} {MODELS[n % 30]}\n\n" for n in range(100_000))
    began = time.monotonic()
    ran = run_piped(LARGEST_PLANT, typed)
    assert time.monotonic() - began < 10
    assert (ran.returncode, ran.stderr) == (0, "")
    assert ran.stdout.splitlines()[-5:] == [
        "Bodies: 100000",
        "Blocks: 100000",
        "Purges: 100000",
        "Paint used: base coat 99999900001 mL, clear coat 99999000001 mL, hardener 700001 mL.",
        "Of that, purged: base coat 9999900001 mL, clear coat 99999000001 mL, hardener 1 mL.",
    ]


def check_long_messages():
    ran = run_piped(LARGEST_PLANT, "pink van\nhelp\n")
    assert ran.stderr == f"canister: line 1: Unknown color. The colors are {', '.join(COLORS)}.\n"
    assert ran.stdout.count(" 900000 mL") == 60 * 30 and ran.stdout.count(" 100000 mL") == 61 * 60


def seconds_until(console, keys, reply):
    began = time.monotonic()
    console.press(keys, reply)
    return time.monotonic() - began


def time_terminal():
    """Returns how long the first prompt takes, and then 23 keys that lead to a rare suggestion."""
    with Console(plant=LARGEST_PLANT, redirection="") as console:
        to_prompt = seconds_until(console, "", "body>")
        return to_prompt, seconds_until(console, f"{COLORS[-1][:-1].upper()} z9m", "m" * 17)


def check_terminal():
    # The best of a few runs leaves out the time that other scripts take from this one.
    to_prompt, to_suggestion = map(min, zip(*(time_terminal() for _ in range(3))))
    assert to_prompt < 1, to_prompt
    assert to_suggestion < 23 * 0.05, to_suggestion


check_long_shift()
check_long_messages()
check_terminal()
