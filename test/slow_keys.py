#!/usr/bin/env python3
# Types at the line editor while the screen is behind.
import time

from slow_terminal import CTRL_C, CTRL_U, LARGE_PLANT, SLOW, Console, ml, run_all

BACKSPACE, CTRL_BACKSLASH = "\x7f\x1c"


def check_interrupted_help():
    with Console(plant=LARGE_PLANT, speed=SLOW) as console:
        console.press("", "body>")
        console.accept("a0 x0")
        console.press("help\r", "Except for")
        for key in [CTRL_C, CTRL_C, CTRL_BACKSLASH]:
            time.sleep(0.5)
            console.press(key)
        time.sleep(0.5)
        assert (console.process.poll(), console.log()) == (None, "")

        console.press("", "body>")
        console.accept("a0 x0", "as body 2 of block 1.", ml(5900, 5200, 2386))
        console.press("end\r")
        console.expect_ending(0, 2, ml(2100, 1800, 114))


def check_corrected_loss():
    with Console(plant=LARGE_PLANT, speed=SLOW) as console:
        console.press("", "body>")
        console.accept("a0 x0")
        console.press("help\rlost 2000")
        time.sleep(1)
        console.press(f"{BACKSPACE} 0 50\r", "Canister:")
        console.press("", "body>")
        assert f"Canister: {ml(6600, 6000, 2343)}." in console.shown, console.shown[-900:]

        console.press("help\rlost 2000")
        time.sleep(1)
        console.press(f"{CTRL_U}end\r")
        console.expect_ending(0, 1, ml(1200, 1000, 107), lost=ml(200, 0, 50))


run_all([(check_interrupted_help,), (check_corrected_loss,)])
