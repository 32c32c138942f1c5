#!/usr/bin/env python3
"""Runs real lanes on terminals that are closed or paused."""
import fcntl
import os
import subprocess
import termios
import time
from signal import SIGHUP, SIGTERM

from lanes import Lane, assert_all_refused, command, lock_first_bucket, signal_of


def start_on_terminal(number):
    """Returns a lane whose three streams are a new terminal, and that terminal's other end."""
    outside, inside = os.openpty()
    modes = termios.tcgetattr(inside)
    modes[3] &= ~termios.ECHO
    termios.tcsetattr(inside, termios.TCSANOW, modes)
    process = subprocess.Popen(command(number, lock_wait="10ms"), stdin=inside, stdout=inside,
                               stderr=inside, start_new_session=True,
                               preexec_fn=lambda: fcntl.ioctl(0, termios.TIOCSCTTY, 0))
    os.close(inside)
    return process, open(outside, "r+b", buffering=0)


def ask(terminal, line):
    terminal.write(f"{line}\n".encode())
    return signal_of(terminal.readline().decode())[0]


def assert_second_signal_ends(process):
    try:
        process.send_signal(SIGTERM)
        time.sleep(0.5)
        assert process.poll() is None
        process.send_signal(SIGTERM)
        assert process.wait(3) == 1
    finally:
        process.kill()


# A postponed turn outlives the lane's terminal.
process, terminal = start_on_terminal(1)
assert ask(terminal, 7) == "OPEN"
with lock_first_bucket():
    assert ask(terminal, "turned 7") == "NOTE"
    terminal.close()
    time.sleep(1)
    assert process.poll() is None
assert process.wait(20) == 1
assert_all_refused([7])

# Under nohup, a hangup is ignored.
lane = Lane(2, prefix=["nohup"])
assert (lane.ask(8), lane.ask("turned")) == ("OPEN", "PASSED")
lane.process.send_signal(SIGHUP)
time.sleep(0.5)
assert lane.ask(9) == "OPEN"
lane.finish()

# A second signal ends a lane whose two outputs are one terminal, after Ctrl-S.
process, terminal = start_on_terminal(3)
assert ask(terminal, 10) == "OPEN"
terminal.write(b"\x13")
time.sleep(0.2)
assert_second_signal_ends(process)

# And one whose two outputs are a pipe that's full.
lane = Lane(4, stderr=subprocess.STDOUT)
lane.send(11)
assert signal_of(lane.process.stdout.readline()) == ("OPEN", 11)
lane.stall_display()
assert_second_signal_ends(lane.process)
