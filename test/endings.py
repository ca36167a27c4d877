#!/usr/bin/env python3
# Cuts a shift of the built program, $PROGRAM, short with real signals and a real failed read,
# while a body is waiting. The scenes' fakes wouldn't show a summary left in a buffer.
import os
import signal
import socket
import subprocess

from helpers import ml, one_red_body_summary

SUMMARY = one_red_body_summary(ml(2200, 1500, 550)).encode()
SIGNALS = [signal.SIGHUP, signal.SIGINT, signal.SIGTERM]


def start_with_waiting_body():
    ours, theirs = socket.socketpair()
    # On Linux, closing a socket with this byte unread makes the next read at the other end fail.
    theirs.send(b"x")
    console = subprocess.Popen(
        [os.environ["PROGRAM"]], stdin=theirs, stdout=subprocess.PIPE, stderr=subprocess.PIPE
    )
    theirs.close()
    ours.sendall(b"red van\n\nred van\n")
    for line in console.stdout:
        if line == b"extend, new or cancel [extend]>\n":
            return console, ours
    raise AssertionError("the second body was never asked about")


def expect_ending(console, exit_code, errors):
    ending = (console.stdout.read(), console.stderr.read(), console.wait())
    assert ending == (SUMMARY, errors, exit_code), ending


signal.alarm(60)

# The console would inherit a signal that this script's parent ignores.
for number in SIGNALS:
    signal.signal(number, signal.SIG_DFL)

for number in SIGNALS:
    console, keyboard = start_with_waiting_body()
    console.send_signal(number)
    expect_ending(console, -number, b"")
    keyboard.close()

console, keyboard = start_with_waiting_body()
keyboard.close()
expect_ending(console, 1, b'canister: "standard input": the system reported an error\n')
