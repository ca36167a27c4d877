#!/usr/bin/env python3
# Redirects the built program's output and cuts its shift short at a real terminal, for what the
# scenes' fake one can't show.
import signal
import termios

from helpers import CTRL_C, CTRL_D, TERMS
from helpers import Console, after_painting, ml, one_red_body_summary, run_all

ONE_SEDAN = one_red_body_summary(ml(1300, 1100, 400))
ONE_VAN = one_red_body_summary(ml(2200, 1500, 550))


def check_redirected_output(redirection, term, summaries_shown):
    with Console(term, redirection=redirection) as console:
        console.press("", "body>")
        console.accept(
            "red sedan",
            f"Canister: {ml(6700, 5900, 2100)}.",
            advice="Advice for the red sedan: start a NEW block, as no block is open.",
        )
        console.press("red vna\r", "Unknown model.", "body>")
        console.press("summary\r", "Paint used:", "body>")
        console.press("end\r")
        assert console.finish() == 0
        assert console.log() == ONE_SEDAN
        assert console.shown.count("Shift summary") == summaries_shown, console.shown

        # A line is askew if the one before it didn't return to the margin.
        assert console.shown.count("\n") == console.shown.count("\r\n"), console.shown


def check_loss():
    with after_painting("red sedan") as console:
        console.press(
            "lo\t200 0 50\r",
            f"Lost: {ml(200, 0, 50)}.",
            f"Canister: {ml(6500, 5900, 2050)}.",
            "body>",
        )
        console.press("end\r")
        assert console.finish() == 0
        assert console.log() == f"{ONE_SEDAN}Lost besides: {ml(200, 0, 50)}.\n"


def check_no_screen(term):
    with Console(term, redirection="> shift.log 2>&1") as console:
        assert console.finish() == 2
        assert console.log() == (
            "canister: the advice can't be shown, "
            "as neither standard output nor standard error is a terminal.\n"
        )


def check_closed_terminal(script, asks_to_end, exit_code):
    with after_painting("red sedan", script=script) as console:
        if asks_to_end:
            console.press(CTRL_D, "End the shift? [y/N]")
        console.close_terminal()
        assert console.process.wait(20) == exit_code
        assert console.log() == ONE_SEDAN


def check_signal_in_editor(number):
    console = Console()
    modes = termios.tcgetattr(console.theirs)
    with console:
        console.press("", "body>")
        console.accept("red van")
        console.press("red suv\r", "[extend]>")
        console.process.send_signal(number)
        assert console.finish() == -number
        assert console.log() == ONE_VAN
        assert termios.tcgetattr(console.theirs) == modes


def check_ctrl_d_on_plain_lines():
    with after_painting("red van", "dumb") as console:
        console.press("red suv\r", "[extend]>")
        console.press(CTRL_D, "The red suv was not painted.")
        assert console.finish() == 0
        assert "[y/N]" not in console.shown, console.shown
        assert console.log() == ONE_VAN


def check_ctrl_c_on_plain_lines():
    with after_painting("red van", "dumb") as console:
        console.press("red suv\r", "[extend]>")
        console.press("new\r", "Override the advice? [y/N]")
        console.press(CTRL_C)
        assert console.finish() == -signal.SIGINT
        assert console.log() == ONE_VAN


run_all(
    [(check_redirected_output, "> shift.log", term, 1) for term in TERMS]
    + [(check_redirected_output, "| tee shift.log", term, 2) for term in TERMS]
    + [(check_no_screen, term) for term in TERMS]
    + [(check_loss,)]
    + [(check_closed_terminal, "exec {}", asks, -signal.SIGHUP) for asks in [False, True]]
    # With no SIGHUP, only its input tells the console that nobody is left to ask.
    + [(check_closed_terminal, "trap '' HUP; exec {}", asks, 0) for asks in [False, True]]
    + [(check_signal_in_editor, number) for number in [signal.SIGQUIT, signal.SIGTERM]]
    + [(check_ctrl_d_on_plain_lines,), (check_ctrl_c_on_plain_lines,)]
)
