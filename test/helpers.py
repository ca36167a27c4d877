"""What the scripts here share. It isn't a test itself.

Console runs the built program, $PROGRAM, at a real terminal, whose screen can be slow or stalled.
The scenes' fake terminal takes all output at once, so it can't show that.
"""
import concurrent.futures
import contextlib
import os
import pathlib
import pty
import select
import signal
import subprocess
import tempfile
import termios
import threading
import time

TERMS = ["xterm", "dumb"]  # The first gets the line editor, and the second plain lines.
FAST, SLOW, UNREAD = 100_000_000, 100_000, 0  # Bytes a second.
CTRL_C, CTRL_D, CTRL_Q, CTRL_S, CTRL_U, CTRL_Z = "\x03\x04\x11\x13\x15\x1a"

# As many names as a plant may have, and as long. Names that differ early have the most short forms,
# and so the most suggestions.
COLORS = [f"{letter}{n}".ljust(20, "c") for letter in "abcdef" for n in range(10)]
MODELS = [f"{letter}{n}".ljust(20, "m") for letter in "xyz" for n in range(10)]

# Its help has about 400 KB.
LARGE_PLANT = "\n".join(
    ["canister 8000 7000 2500", "purge 300 200 100"]
    + [f"color {color}" for color in COLORS]
    + [f"model {model} 1000 900 300" for model in MODELS]
    + [f"needs {color} {model} 900 800 7" for color in COLORS for model in MODELS]
    + [f"change {old} {new} 100 100 0" for old in COLORS for new in COLORS]
)

# This one has every figure that can be set, and the largest amounts.
LARGEST_PLANT = "\n".join(
    ["canister 1000000 1000000 1000000", "purge 1 1 1"]
    + [f"color {color}" for color in COLORS]
    + [f"model {model} 1 1 1" for model in MODELS]
    + [f"needs {color} {model} 900000 0 7" for color in COLORS for model in MODELS]
    + [f"change {old} {new} 100000 1000000 0" for old in COLORS + ["*"] for new in COLORS]
    + [""]
)


def ml(base, clear, hardener):
    return f"base coat {base} mL, clear coat {clear} mL, hardener {hardener} mL"


def one_red_body_summary(used):
    return f"""Shift summary
Block  Color  Bodies
    1  red         1
Bodies: 1
Blocks: 1
Purges: 1
Paint used: {used}.
Of that, purged: {ml(300, 200, 100)}.
"""


def wait_until(is_done, describe):
    deadline = time.monotonic() + 30
    while not is_done():
        assert time.monotonic() < deadline, describe()
        time.sleep(0.01)


def run_piped(plant, typed):
    """Pipes the text to the console, with the plant in plant.txt, and returns how it ended."""
    pathlib.Path("plant.txt").write_text(plant)
    command = [os.environ["PROGRAM"], "--plant", "plant.txt"]
    return subprocess.run(command, input=typed, capture_output=True, text=True, timeout=120)


class Console:
    """The console at a terminal and in a folder of its own.

    Its screen is read at `speed`, which may be changed. A shell runs `script`, in which {} is the
    console's command.
    """

    def __init__(
        self, term="xterm", plant=None, redirection="> shift.log", speed=FAST, script="exec {}"
    ):
        self.folder = tempfile.TemporaryDirectory(dir=".")
        self.path = pathlib.Path(self.folder.name)
        self.terminal, self.theirs = pty.openpty()
        self.term, self.speed = term, speed
        self.shown, self.seen, self.is_open = "", 0, True
        options = "--plant plant.txt" if plant else ""
        self.script = script.format(f'"$PROGRAM" {options} {redirection}')
        (self.path / "plant.txt").write_text(plant or "")

    def __enter__(self):
        # A new session takes the first terminal that it opens as its own.
        command = f"exec <> {os.ttyname(self.theirs)} >&0 2>&0; {self.script}"
        self.process = subprocess.Popen(
            ["sh", "-c", command],
            cwd=self.path,
            env=dict(os.environ, TERM=self.term),
            start_new_session=True,
        )
        self.screen = threading.Thread(target=self.read_screen)
        self.screen.start()
        return self

    def __exit__(self, *_):
        self.process.kill()
        self.process.wait()
        self.close_terminal()
        os.close(self.theirs)
        self.folder.cleanup()

    def close_terminal(self):
        if self.is_open:
            self.is_open = False
            self.screen.join()
            os.close(self.terminal)

    def read_screen(self):
        while self.is_open:
            speed = self.speed
            if speed == UNREAD:
                time.sleep(0.01)
            elif select.select([self.terminal], [], [], 0.01)[0]:
                text = os.read(self.terminal, min(speed // 50, 65536)).decode()
                self.shown += text
                time.sleep(len(text) / speed)

    def stall(self):
        """Makes the terminal take no more output, in whatever mode it is."""
        termios.tcflow(self.theirs, termios.TCOOFF)

    def resume(self):
        termios.tcflow(self.theirs, termios.TCOON)

    def press(self, keys, *replies):
        """Types the keys, and waits for each reply in turn, after the last one that was seen."""
        os.write(self.terminal, keys.encode())
        for reply in replies:
            wait_until(lambda: reply in self.shown[self.seen :], lambda: (reply, self.shown[-900:]))
            self.seen = self.shown.index(reply, self.seen) + len(reply)

    def accept(self, body, *replies, advice="Advice for"):
        self.press(f"{body}\r", advice, "]>")
        time.sleep(0.5)  # An Enter that comes sooner doesn't count.
        self.press("\r", "Painted", *replies, "body>")

    def finish(self):
        """Waits until the console has ended and all its text is shown. Returns its exit code."""
        exit_code = self.process.wait(30)
        os.write(self.theirs, b"(ended)")
        self.press("", "(ended)")
        return exit_code

    def log(self):
        return (self.path / "shift.log").read_text()

    def expect_ending(self, exit_code, bodies, used, lost=None):
        """Waits for the console to end, and expects shift.log to have just one whole summary."""
        assert self.process.wait(30) == exit_code, self.process.returncode
        log = self.log()
        assert log.startswith("Shift summary\n") and log.count("Shift summary") == 1, log
        assert f"\nBodies: {bodies}\n" in log and f"\nPaint used: {used}.\n" in log, log
        last_line = log.splitlines(keepends=True)[-1]
        if lost:
            assert last_line == f"Lost besides: {lost}.\n", log
        else:
            assert last_line.startswith("Of that, purged:") and last_line.endswith(".\n"), log


@contextlib.contextmanager
def after_painting(body, *arguments, **options):
    """Gives a Console that has painted one body, and is asking for the next."""
    with Console(*arguments, **options) as console:
        console.press("", "body>")
        console.accept(body)
        yield console


def run_all(checks):
    """Runs each (function, *arguments), a few at a time, since they mostly wait."""
    # The console would inherit a signal that this script's parent ignores.
    for number in [signal.SIGHUP, signal.SIGINT, signal.SIGQUIT]:
        signal.signal(number, signal.SIG_DFL)

    with concurrent.futures.ThreadPoolExecutor(6) as pool:
        runs = [(check, pool.submit(*check)) for check in checks]
    failures = [
        f"{function.__name__}{tuple(arguments)}: {run.exception()!r}"
        for (function, *arguments), run in runs
        if run.exception()
    ]
    assert not failures, "\n".join([f"{len(failures)} of {len(runs)} failed", *failures])
