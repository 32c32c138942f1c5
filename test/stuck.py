#!/usr/bin/env python3
"""Checks that a second signal ends a real lane whose outputs are stuck."""
import contextlib
import fcntl
import os
import socket
import subprocess
import termios
import time
from signal import SIGHUP, SIGTERM

from lanes import Lane, TerminalLane, assert_outlives_sigterm, command, fill, headline

kept_open = []


def full_pipe():
    _, writer = os.pipe()
    fill(writer)
    return writer


def full_socket():
    kept_open.append(socket.socketpair())
    writer = kept_open[-1][0].fileno()
    fill(writer)
    return writer


def paused_terminal():
    _, inside = os.openpty()
    termios.tcflow(inside, termios.TCOOFF)
    return inside


def closed_pipe():
    reader, writer = os.pipe()
    os.close(reader)
    return writer


def log_file():
    """Returns a file that has a line in it already."""
    descriptor = os.open(f"log{len(lanes)}", os.O_WRONLY | os.O_CREAT)
    os.write(descriptor, b"earlier\n")
    return descriptor


STUCK = full_pipe, full_socket, paused_terminal
lanes = []


def start(make_output, make_errors, line=b"cancel\n"):
    """Starts a lane that has something to print. With no `make_errors`, it has one output."""
    output = make_output()
    errors = make_errors() if make_errors else output
    process = subprocess.Popen(command(1), stdin=subprocess.PIPE, stdout=output, stderr=errors)
    process.stdin.write(line)
    process.stdin.flush()
    lanes.append((make_output, make_errors, process))
    return process


def assert_second_signal_ends(lane, within=3):
    try:
        assert_outlives_sigterm(lane)
        lane.process.send_signal(SIGTERM)
        assert lane.process.wait(within) == 1
    finally:
        lane.process.kill()


# A gate is open, and the display stops reading in the middle of a flood.
lane = Lane(2)
fcntl.fcntl(lane.process.stdout, fcntl.F_SETPIPE_SZ, 4096)
assert lane.ask("10\n" * 1000) == "OPEN"
assert_second_signal_ends(lane, within=20)

# A gate is open, and both outputs are one terminal, after Ctrl-S.
lane = TerminalLane(3)
assert lane.ask(11) == "OPEN"
lane.terminal.write(b"\x13")
time.sleep(0.2)
assert_second_signal_ends(lane)

# A gate is open, and both outputs are one pipe that's full.
lane = Lane(4, stderr=subprocess.STDOUT)
lane.send(12)
assert headline(lane.process.stdout.readline()) == ("OPEN", 12)
lane.stall_display()
assert_second_signal_ends(lane)

# Every pairing of outputs that are stuck, closed or working.
try:
    for make_output in STUCK:
        for make_errors in None, *STUCK, closed_pipe, log_file:
            start(make_output, make_errors)

    # These can't print their CLOSE, and are then stuck on their last message.
    for number, make_errors in enumerate(STUCK):
        process = start(lambda: subprocess.PIPE, make_errors, b"%d\n" % number)
        assert b"OPEN" in process.stdout.readline()
        process.stdout.close()

    time.sleep(3)
    for index, (_, _, process) in enumerate(lanes):
        process.send_signal(SIGHUP if index % 2 else SIGTERM)
    time.sleep(3)
    for *outputs, process in lanes:
        assert process.poll() is None, outputs
        process.send_signal(SIGTERM)

    signaled = time.monotonic()
    for index, (make_output, make_errors, process) in enumerate(lanes):
        with contextlib.suppress(subprocess.TimeoutExpired):
            process.wait(signaled + 3 - time.monotonic())
        assert process.returncode == 1, (make_output, make_errors, process.returncode)
        if make_errors is log_file:
            with open(f"log{index}") as log:
                assert log.read() == 'earlier\nliftgate: "standard output": it was stopped\n'
finally:
    for *_, process in lanes:
        process.kill()
