#!/usr/bin/env python3
# Sends a signal while the screen is behind, and expects the summary all the same.
import signal
import time

from slow_terminal import CTRL_S, LARGE_PLANT, UNREAD, Console, ml, run_all

SIGNALS = [signal.SIGHUP, signal.SIGINT, signal.SIGTERM]


def check_paused_screen(number):
    with Console("dumb") as console:
        console.press("", "body>")
        console.accept("red van")
        console.press(f"{CTRL_S}red van\r")
        time.sleep(0.5)
        console.process.send_signal(number)
        console.expect_ending(-number, 1, ml(2200, 1500, 550))


def check_unread_help():
    with Console(plant=LARGE_PLANT) as console:
        console.press("", "body>")
        console.accept("a0 x0")
        console.speed = UNREAD
        console.press("help\r")
        time.sleep(1)
        console.process.terminate()
        console.expect_ending(-signal.SIGTERM, 1, ml(1200, 1000, 107))


run_all([(check_paused_screen, number) for number in SIGNALS] + [(check_unread_help,)])
