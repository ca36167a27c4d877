#!/usr/bin/env python3
# Types at the line editor while the screen is behind.
import re
import termios
import time

from helpers import CTRL_C, CTRL_U, CTRL_Z, FAST, LARGE_PLANT, SLOW, UNREAD
from helpers import Console, after_painting, ml, run_all, wait_until

BACKSPACE, CTRL_BACKSLASH, ESC = "\x7f\x1c\x1b"


def check_interrupted_help():
    with after_painting("a0 x0", plant=LARGE_PLANT, speed=SLOW) as console:
        console.press("help\r", "Except for")
        for key in [CTRL_C, CTRL_C, CTRL_BACKSLASH]:
            time.sleep(0.5)
            console.press(key)
        time.sleep(0.5)
        assert (console.process.poll(), console.log()) == (None, "")

        console.press("", "body>")
        console.accept("a0 x0", "as body 2 of block 1.", ml(5900, 5200, 2386))
        console.press("end\r")
        console.expect_ending(0, 2, ml(2100, 1800, 114))


def check_corrected_loss():
    with after_painting("a0 x0", plant=LARGE_PLANT, speed=SLOW) as console:
        console.press("help\rlost 2000")
        time.sleep(1)
        console.press(f"{BACKSPACE} 0 50\r", "Canister:")
        console.press("", "body>")
        assert f"Canister: {ml(6600, 6000, 2343)}." in console.shown, console.shown[-900:]

        console.press("help\rlost 2000")
        time.sleep(1)
        console.press(f"{CTRL_U}end\r")
        console.expect_ending(0, 1, ml(1200, 1000, 107), lost=ml(200, 0, 50))


def is_marking_pastes(console):
    return console.shown.rfind(f"{ESC}[?2004h") > console.shown.rfind(f"{ESC}[?2004l")


def type_or_paste(console, text):
    """Pastes a text that has a line break, as a terminal would, and types any other."""
    is_marked = "\r" in text[1:] and is_marking_pastes(console)
    console.press(f"{ESC}[200~{text}{ESC}[201~" if is_marked else text)


def replies_to(keys, redirection, is_behind):
    """Puts each key in the middle of a loss, and returns what the console made of those lines."""
    with after_painting("a0 x0", plant=LARGE_PLANT, redirection=redirection) as console:
        console.speed = SLOW if is_behind else FAST
        console.press("help\r", "Except for")
        if is_behind:
            console.speed = UNREAD
        else:
            console.press("", "body>")

        for key in keys:
            console.press("lost 12")
            type_or_paste(console, key)
            time.sleep(0.4)
            console.press(f"3 0 0\r{CTRL_C}")

        console.press("end\r")
        console.speed = FAST
        exit_code = console.finish()
        return exit_code, re.findall(r"(?:Lost|Type [al]|Unknown)[^\r]*", console.shown)


def check_same_meaning(keys, redirection="> shift.log"):
    usual = replies_to(keys, redirection, is_behind=False)
    assert usual[0] == 0 and len(usual[1]) >= len(keys), usual
    behind = replies_to(keys, redirection, is_behind=True)
    assert behind == usual, (behind, usual)


def check_drummed_key(key):
    """Presses the key every millisecond, so that some presses come between two prompts."""
    with after_painting("red van") as console:
        for _ in range(20):
            console.press("help\r")
            for _ in range(20):
                time.sleep(0.001)
                console.press(key)
        console.press("end\r")
        console.expect_ending(0, 1, ml(2200, 1500, 550))


def check_key_after_ctrl_z(key):
    """With no shell to go back to, Ctrl-Z can't suspend the console."""
    with after_painting("red van") as console:
        console.press(CTRL_Z)
        time.sleep(0.7)
        console.press(key)
        console.press("end\r")
        console.expect_ending(0, 1, ml(2200, 1500, 550))


def check_suspension(resumption, keys, exit_code):
    script = f"set -m; {{}}; echo suspended; read line; {resumption}"
    with after_painting("red van", script=script) as console:
        console.press(CTRL_Z, "suspended")
        assert not is_marking_pastes(console)
        time.sleep(0.2)
        console.press("\r")
        if keys:
            console.press("", "body>")
            console.press(keys)
        console.expect_ending(exit_code, 1, ml(2200, 1500, 550))


def check_terminal_is_given_back(redirection):
    console = Console(redirection=redirection)
    modes = termios.tcgetattr(console.theirs)
    with console:
        console.press("", "body>")
        console.press("end\r")
        assert console.process.wait(30) == 0
        assert termios.tcgetattr(console.theirs) == modes
        wait_until(lambda: not is_marking_pastes(console), lambda: console.shown)


CONTROL_KEYS = [chr(code) for code in [*range(32), 127] if chr(code) not in [CTRL_Z, ESC]]
ESCAPES = [ESC + rest for rest in ["", "[", "O", "b", "[D", "[H", "[3~", BACKSPACE]]
PASTE = " 0 0\rlost 4"
REDIRECTIONS = ["> shift.log", "", "2> errors"]

run_all(
    [(check_interrupted_help,), (check_corrected_loss,)]
    + [(check_same_meaning, CONTROL_KEYS[first::4]) for first in range(4)]
    + [(check_same_meaning, ESCAPES)]
    + [(check_same_meaning, [PASTE, BACKSPACE], redirection) for redirection in REDIRECTIONS]
    + [(check_drummed_key, key) for key in [CTRL_C, CTRL_BACKSLASH]]
    + [(check_key_after_ctrl_z, key) for key in [CTRL_C, CTRL_BACKSLASH]]
    + [(check_suspension, "fg", f"help\r{CTRL_C}end\r", 0)]
    + [(check_suspension, "kill %1; bg; wait %1", "", 143)]
    + [(check_terminal_is_given_back, redirection) for redirection in REDIRECTIONS]
)
