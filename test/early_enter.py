#!/usr/bin/env python3
# Presses Enter before and after the terminal has taken the advice and its question.
import time

from helpers import CTRL_Q, CTRL_S, CTRL_U, SLOW, TERMS, UNREAD, after_painting, ml, run_all


def expect_van_waiting(console):
    """Expects the van's question to appear, and the van to be painted only by a later Enter."""
    console.press("", "[extend]>")
    time.sleep(1)
    assert "Painted the red van" not in console.shown, "the van was painted"
    console.press("\r", "Painted the red van", ml(4800, 4600, 1650))


def check_paused_screen():
    with after_painting("red sedan", "dumb") as console:
        console.press(f"{CTRL_S}red van\r")
        time.sleep(0.5)
        console.press("\r")
        console.press(CTRL_Q, "Advice for the red van")
        expect_van_waiting(console)


def check_stalled_advice(term, keys):
    with after_painting("red sedan", term) as console:
        console.stall()
        console.press("red van\r")
        time.sleep(0.5)
        console.press(f"{keys}\r")
        time.sleep(0.5)
        console.resume()
        expect_van_waiting(console)


def check_early_enter_behind_slow_keys():
    """The editor takes far more than a tenth of a second to draw its way to this Enter."""
    with after_painting("red sedan", speed=SLOW) as console:
        console.stall()
        console.press("red van\r" + "x\x7f" * 1000 + "\r")
        time.sleep(0.5)
        console.resume()
        console.press("cancel\rend\r")
        console.expect_ending(0, 1, ml(1300, 1100, 400))


def check_stalled_question(keys):
    """Stalls the screen in the moment between the advice and its question."""
    for _ in range(10):
        with after_painting("red sedan") as console:
            console.press("red van\r", "Advice for the red van")
            console.stall()
            time.sleep(0.5)
            if "[extend]>" in console.shown:
                continue  # The stall came too late.

            console.press(f"{keys}\r")
            time.sleep(0.5)
            console.resume()
            return expect_van_waiting(console)
    raise AssertionError("the screen was never stalled in time")


def check_taken_but_not_drawn(term):
    """This is the rule's limit: the console can't tell that nobody has seen the advice."""
    with after_painting("red sedan", term) as console:
        console.speed = UNREAD
        console.press("red van\r")
        time.sleep(1)
        console.press("\rend\r")
        console.expect_ending(0, 2, ml(3200, 2400, 850))


IDLE_KEYS = ["", " ", "\r", "x\x7f", f"x{CTRL_U}"]
run_all(
    [(check_paused_screen,), (check_early_enter_behind_slow_keys,)]
    + [(check_stalled_advice, term, keys) for term in TERMS for keys in IDLE_KEYS]
    + [(check_stalled_question, keys) for keys in IDLE_KEYS]
    + [(check_taken_but_not_drawn, term) for term in TERMS]
)
