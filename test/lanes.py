"""Helpers for the scripts that run the built program as real processes."""
import contextlib
import fcntl
import os
import subprocess
import termios
import time
from signal import SIGTERM

PROGRAM = os.environ["PROGRAM"]


def command(number, turnstile="1h", lock_wait="1h", half_lap="1h"):
    return [PROGRAM, "lane", "memory", "--number", str(number), "--ride", half_lap,
            "--descent", half_lap, "--turnstile", turnstile, "--lock-wait", lock_wait]


def headline(line):
    """Turns a line of output into a pair such as ("OPEN", 7)."""
    _, _, _, keyword, number = line.split(": ")[0].split()
    return keyword, int(number)


class Lane:
    """A lane that's spoken to through pipes. It ends by itself when this script does."""

    def __init__(self, number, prefix=(), stderr=None, **options):
        self.process = subprocess.Popen([*prefix, *command(number, **options)], text=True,
                                        stdin=subprocess.PIPE, stdout=subprocess.PIPE,
                                        stderr=stderr, bufsize=1)

    def send(self, line):
        self.process.stdin.write(f"{line}\n")

    def hear(self):
        return headline(self.process.stdout.readline())[0]

    def ask(self, line):
        self.send(line)
        return self.hear()

    def stall_display(self):
        """Fills the lane's output pipe, and returns how many bytes have to be read to clear it."""
        with open(f"/proc/self/fd/{self.process.stdout.fileno()}", "wb") as writer:
            return fill(writer.fileno())

    def finish(self):
        self.process.stdin.close()
        assert self.process.wait() == 0


class TerminalLane:
    """A lane whose three streams are a new terminal, of which `terminal` is the other end."""

    def __init__(self, number):
        outside, inside = os.openpty()
        modes = termios.tcgetattr(inside)
        modes[3] &= ~termios.ECHO
        termios.tcsetattr(inside, termios.TCSANOW, modes)
        self.process = subprocess.Popen(command(number, lock_wait="10ms"), start_new_session=True,
                                        stdin=inside, stdout=inside, stderr=inside,
                                        preexec_fn=lambda: fcntl.ioctl(0, termios.TIOCSCTTY, 0))
        os.close(inside)
        self.terminal = open(outside, "r+b", buffering=0)

    def ask(self, line):
        self.terminal.write(f"{line}\n".encode())
        return headline(self.terminal.readline().decode())[0]


def assert_outlives_sigterm(lane):
    lane.process.send_signal(SIGTERM)
    time.sleep(1)
    assert lane.process.poll() is None


def lock_first_bucket():
    file = open("memory", "r+b")
    fcntl.lockf(file, fcntl.LOCK_EX, 4095, 4096)
    return file


def fill(descriptor):
    """Writes until there's no room, even after the kernel has had time to move things along.

    Returns how many bytes that took.
    """
    size = 0
    os.set_blocking(descriptor, False)
    for _ in range(3):
        with contextlib.suppress(BlockingIOError):
            while True:
                size += os.write(descriptor, b"\n")
        time.sleep(0.01)
    os.set_blocking(descriptor, True)
    return size


def sleep_until(deadline):
    time.sleep(max(0, deadline - time.monotonic()))


def start_batch(number, passes, after="turned"):
    """Starts a lane that's shown each of the passes. Its output goes to a file."""
    with open(f"in{number}", "w") as file:
        file.writelines(f"{each}\n{after}\n" for each in passes)
    with open(f"in{number}") as source, open(f"out{number}", "w") as sink:
        return subprocess.Popen(command(number), stdin=source, stdout=sink)


def printed(number, keyword):
    """Lists the passes for which a batch printed the keyword. A kill may cut its last line."""
    with open(f"out{number}") as file:
        return [headline(line)[1] for line in file if f" {keyword} " in line and line[-1] == "\n"]


def assert_all_refused(passes):
    assert start_batch(99, passes, after="").wait() == 0
    assert printed(99, "STOP") == list(passes)


def try_staff(verb, *passes):
    return subprocess.run([PROGRAM, verb, "memory", *map(str, passes)], capture_output=True,
                          text=True)


def staff(verb, *passes):
    """Runs a command that has to succeed, and returns the lines that it printed."""
    ran = try_staff(verb, *passes)
    assert (ran.returncode, ran.stderr) == (0, ""), ran
    return ran.stdout.splitlines()


def check():
    """Returns the summary of a memory that has to be sound."""
    return staff("check")[0]
