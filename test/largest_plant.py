#!/usr/bin/env python3
# Times the built program, $PROGRAM, on the largest plant, in a pipe and at a real terminal.
import os
import pathlib
import pty
import select
import signal
import subprocess
import time

# Names that differ early have the most short forms, and so the most suggestions.
COLORS = [f"{letter}{n}".ljust(20, "c") for letter in "abcdef" for n in range(10)]
MODELS = [f"{letter}{n}".ljust(20, "m") for letter in "xyz" for n in range(10)]
COMMAND = [os.environ["PROGRAM"], "--plant", "plant.txt"]
LINES = (
    ["canister 1000000 1000000 1000000", "purge 1 1 1"]
    + [f"color {color}" for color in COLORS]
    + [f"model {model} 1 1 1" for model in MODELS]
    + [f"needs {color} {model} 900000 0 7" for color in COLORS for model in MODELS]
    + [f"change {old} {new} 100000 1000000 0" for old in COLORS + ["*"] for new in COLORS]
)


def write_plant(lines):
    pathlib.Path("plant.txt").write_text("".join(f"{line}\n" for line in lines))


def run_piped(typed):
    return subprocess.run(COMMAND, input=typed, capture_output=True, text=True)


def check_long_shift():
    typed = "".join(f"{COLORS[n // 2 % 60]} {MODELS[n % 30]}\n\n" for n in range(100_000))
    began = time.monotonic()
    ran = run_piped(typed)
    assert time.monotonic() - began < 10
    assert (ran.returncode, ran.stderr) == (0, "")
    assert ran.stdout.splitlines()[-5:] == [
        "Bodies: 100000",
        "Blocks: 100000",
        "Purges: 100000",
        "Paint used: base coat 99999900001 mL, clear coat 99999000001 mL, hardener 700001 mL.",
        "Of that, purged: base coat 9999900001 mL, clear coat 99999000001 mL, hardener 1 mL.",
    ]


def check_largest_losses():
    # Each block's one body leaves 999998 mL of everything, and its losses take it all.
    write_plant(LINES[:2] + ["color lost", "model van 1 1 1"])
    ran = run_piped("lost van\n\nlost 999997 1 0\nlost 1 999997 999998\n" * 100_000)
    assert (ran.returncode, ran.stderr) == (0, "")
    assert ran.stdout.splitlines()[-3:] == [
        "Paint used: base coat 200000 mL, clear coat 200000 mL, hardener 200000 mL.",
        "Of that, purged: base coat 100000 mL, clear coat 100000 mL, hardener 100000 mL.",
        "Lost besides: base coat 99999800000 mL, "
        "clear coat 99999800000 mL, hardener 99999800000 mL.",
    ]


def check_long_messages():
    ran = run_piped("pink van\nhelp\n")
    assert ran.stderr == f"canister: line 1: Unknown color. The colors are {', '.join(COLORS)}.\n"
    assert ran.stdout.count(" 900000 mL") == 60 * 30 and ran.stdout.count(" 100000 mL") == 61 * 60


def seconds_until(terminal, expected):
    began, shown = time.monotonic(), b""
    while expected.encode() not in shown:
        assert select.select([terminal], [], [], 20)[0], shown
        shown += os.read(terminal, 65536)
    return time.monotonic() - began


def time_terminal():
    """Returns how long the first prompt takes, and then 23 keys that lead to a rare suggestion."""
    terminal, theirs = pty.openpty()
    console = subprocess.Popen(
        COMMAND, env=dict(os.environ, TERM="xterm"), preexec_fn=lambda: os.login_tty(theirs)
    )
    os.close(theirs)
    try:
        to_prompt = seconds_until(terminal, "body>")
        os.write(terminal, f"{COLORS[-1][:-1].upper()} z9m".encode())
        return to_prompt, seconds_until(terminal, "m" * 17)
    finally:
        console.kill()
        console.wait()
        os.close(terminal)


def check_terminal():
    # The best of a few runs leaves out the time that other scripts take from this one.
    to_prompt, to_suggestion = map(min, zip(*(time_terminal() for _ in range(3))))
    assert to_prompt < 1, to_prompt
    assert to_suggestion < 23 * 0.05, to_suggestion


def check_one_color_too_many():
    write_plant(LINES + ["color pink"])
    ran = run_piped("")
    reason = f"canister: plant.txt: line {len(LINES) + 1}: a plant has at most 60 colors.\n"
    assert (ran.returncode, ran.stdout, ran.stderr) == (2, "", reason), ran


def check_most_bad_lines():
    write_plant(["x"] * 500_000)
    ran = run_piped("")
    assert (ran.returncode, ran.stdout) == (2, "")
    numbers = [reason.split(": ")[2] for reason in ran.stderr.splitlines()]
    assert numbers == [f"line {n + 1}" for n in range(500_000)]


signal.alarm(120)

write_plant(LINES)
check_long_shift()
check_long_messages()
check_terminal()
check_largest_losses()
check_one_color_too_many()
check_most_bad_lines()
