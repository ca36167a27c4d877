#!/usr/bin/env python3
# Sends a signal while the screen is behind, and expects the summary all the same.
import itertools
import os
import signal
import time

from helpers import CTRL_C, CTRL_D, CTRL_S, CTRL_Z, LARGE_PLANT, TERMS, UNREAD
from helpers import Console, after_painting, ml, run_all, wait_until

SIGNALS = [signal.SIGHUP, signal.SIGINT, signal.SIGTERM]


def check_paused_screen(number):
    with after_painting("red van", "dumb") as console:
        console.press(f"{CTRL_S}red van\r")
        time.sleep(0.5)
        console.process.send_signal(number)
        console.expect_ending(-number, 1, ml(2200, 1500, 550))


def check_unread_help():
    with after_painting("a0 x0", plant=LARGE_PLANT) as console:
        console.speed = UNREAD
        console.press("help\r")
        time.sleep(1)
        console.process.terminate()
        console.expect_ending(-signal.SIGTERM, 1, ml(1200, 1000, 107))


# Each kind of thing that the console says: the keys that lead up to it, their reply, and its own keys.
REMARKS = [
    ("", "", "help\r"),
    ("", "", "summary\r"),
    ("", "", "pink van\r"),
    ("", "", "lost 0 0 0\r"),
    ("", "", "red van\r"),
    ("red van\r", "]>", "cancel\r"),
    ("red van\r", "]>", "new\r"),
    ("blue van\r", "]>", "extend\r"),
    ("red van\rnew\r", "[y/N]", "maybe\r"),
]
EDITOR_REMARKS = [("", "", keys) for keys in ["r", "\t", "end\r", CTRL_C, CTRL_D, CTRL_Z]]


def check_stalled_remark(term, remark, number):
    lead_up, reply, keys = remark
    with after_painting("red van", term) as console:
        console.press(lead_up, reply)
        console.stall()
        console.press(keys)
        time.sleep(0.3)
        console.process.send_signal(number)
        console.expect_ending(-number, 1, ml(2200, 1500, 550))


def check_stalled_from_the_start(term, number):
    console = Console(term)
    console.stall()
    with console:
        time.sleep(2)
        console.process.send_signal(number)
        console.expect_ending(-number, 0, ml(0, 0, 0))


def check_piped_mistakes(errors, number):
    console = Console(redirection=f"< bodies > shift.log 2> {errors}", speed=UNREAD)
    (console.path / "bodies").write_text("red van\n\n" + "pink van\n" * 20_000)
    os.mkfifo(console.path / "pipe")
    with open(console.path / "pipe", "r+b", buffering=0), console:
        log = console.path / "shift.log"
        wait_until(lambda: log.exists() and "Unknown color." in console.log(), console.log)
        time.sleep(1)
        console.process.send_signal(number)
        assert console.process.wait(30) == -number
        assert console.log().count("Shift summary") == 1
        assert console.log().endswith(f"Of that, purged: {ml(300, 200, 100)}.\n")


def check_summary_on_slow_screen(term):
    # The whole help would take 20 seconds.
    with Console(term, LARGE_PLANT, redirection="", speed=20_000) as console:
        console.press("", "body>")
        console.press("help\r", "Except for")
        console.process.terminate()
        assert console.process.wait(30) == -signal.SIGTERM
        console.press("", "\nShift summary\r\nBodies: 0\r\n", "Of that, purged:")


places = (
    [(check_stalled_remark, term, remark) for term in TERMS for remark in REMARKS]
    + [(check_stalled_remark, "xterm", remark) for remark in EDITOR_REMARKS]
    + [(check_stalled_from_the_start, term) for term in TERMS]
    + [(check_piped_mistakes, errors) for errors in ["/dev/tty", "pipe"]]
)
run_all(
    [(check_paused_screen, number) for number in SIGNALS]
    + [(check_unread_help,)]
    + [(*place, number) for place, number in zip(places, itertools.cycle(SIGNALS))]
    + [(check_summary_on_slow_screen, term) for term in TERMS]
)
