#!/usr/bin/env python3
# Runs the built program, $PROGRAM, at a real terminal, for what the scenario tests' fake one
# can't show.
import os
import pathlib
import pty
import select
import signal
import subprocess
import time

ONE_SEDAN = """Shift summary
Block  Color  Bodies
    1  red         1
Bodies: 1
Blocks: 1
Purges: 1
Paint used: base coat 1300 mL, clear coat 1100 mL, hardener 400 mL.
Of that, purged: base coat 300 mL, clear coat 200 mL, hardener 100 mL.
"""
CTRL_D = "\x04"
LOG = pathlib.Path("shift.log")


class Console:
    """A shell command at a terminal of its own."""

    def __init__(self, command, term="xterm"):
        self.terminal, theirs = pty.openpty()
        self.shown = ""
        self.process = subprocess.Popen(
            ["sh", "-c", command],
            env=dict(os.environ, TERM=term),
            preexec_fn=lambda: os.login_tty(theirs),
        )
        os.close(theirs)

    def read(self):
        """Waits for more output, and returns False if there will be none."""
        assert select.select([self.terminal], [], [], 20)[0], self.shown
        try:
            self.shown += os.read(self.terminal, 65536).decode()
        except OSError:
            return False
        return True

    def press(self, keys, *replies):
        """Types the keys, and waits for each reply in turn."""
        at = len(self.shown)
        os.write(self.terminal, keys.encode())
        for reply in replies:
            while reply not in self.shown[at:]:
                assert self.read(), self.shown
            at = self.shown.index(reply, at)

    def paint(self, body, advice, levels):
        self.press(f"{body}\r", advice, "]>")
        time.sleep(0.5)  # An Enter that comes sooner doesn't count.
        self.press("\r", levels, "body>")

    def paint_red_sedan(self):
        self.press("", "body>")
        self.paint(
            "red sedan",
            "Advice for the red sedan: start a NEW block, as no block is open.",
            "Canister: base coat 6700 mL, clear coat 5900 mL, hardener 2100 mL.",
        )

    def finish(self):
        while self.read():
            pass
        os.close(self.terminal)
        return self.process.wait(20)


def check_redirected_output(redirection, term, summaries_shown):
    console = Console(f'"$PROGRAM" {redirection}', term)
    console.paint_red_sedan()
    console.press("red vna\r", "Unknown model.", "body>")
    console.press("summary\r", "Paint used:", "body>")
    console.press("end\r")
    assert console.finish() == 0
    assert LOG.read_text() == ONE_SEDAN
    assert console.shown.count("Shift summary") == summaries_shown, console.shown

    # A line is askew if the one before it didn't return to the margin.
    assert console.shown.count("\n") == console.shown.count("\r\n"), console.shown


def check_loss():
    console = Console('"$PROGRAM" > shift.log')
    console.paint_red_sedan()
    console.press(
        "lo\t200 0 50\r",
        "Lost: base coat 200 mL, clear coat 0 mL, hardener 50 mL.",
        "Canister: base coat 6500 mL, clear coat 5900 mL, hardener 2050 mL.",
        "body>",
    )
    console.press("end\r")
    assert console.finish() == 0
    assert LOG.read_text() == (
        ONE_SEDAN + "Lost besides: base coat 200 mL, clear coat 0 mL, hardener 50 mL.\n"
    )


def check_no_screen(term):
    assert Console('"$PROGRAM" > shift.log 2>&1', term).finish() == 2
    assert LOG.read_text() == (
        "canister: the advice can't be shown, "
        "as neither standard output nor standard error is a terminal.\n"
    )


def check_closed_terminal(trap, asks_to_end, exit_code):
    console = Console(f'{trap} exec "$PROGRAM" > shift.log')
    console.paint_red_sedan()
    if asks_to_end:
        console.press(CTRL_D, "End the shift? [y/N]")
    os.close(console.terminal)
    assert console.process.wait(20) == exit_code
    assert LOG.read_text() == ONE_SEDAN


signal.alarm(120)

# The console would inherit a signal that this script's parent ignores.
signal.signal(signal.SIGHUP, signal.SIG_DFL)

for term in ["xterm", "dumb"]:
    check_redirected_output("> shift.log", term, summaries_shown=1)
    check_redirected_output("| tee shift.log", term, summaries_shown=2)
    check_no_screen(term)

check_loss()

for asks_to_end in [False, True]:
    check_closed_terminal("", asks_to_end, -signal.SIGHUP)
    # With no SIGHUP, only its input tells the console that nobody is left to ask.
    check_closed_terminal("trap '' HUP;", asks_to_end, 0)
