"""Helpers for the scripts that run the built program as real processes."""
import fcntl
import os
import subprocess
import time

PROGRAM = os.environ["PROGRAM"]


def command(number, turnstile="1h", lock_wait="1h", half_lap="1h"):
    return [PROGRAM, "lane", "memory", "--number", str(number), "--ride", half_lap,
            "--descent", half_lap, "--turnstile", turnstile, "--lock-wait", lock_wait]


def signal_of(line):
    """Turns a line of output into a pair such as ("OPEN", 7)."""
    _, _, _, signal, number = line.split(": ")[0].split()
    return signal, int(number)


class Lane:
    """A lane that's spoken to through pipes. It ends by itself when this script does."""

    def __init__(self, number, prefix=(), **options):
        self.process = subprocess.Popen([*prefix, *command(number, **options)], text=True,
                                        stdin=subprocess.PIPE, stdout=subprocess.PIPE, bufsize=1)

    def send(self, line):
        self.process.stdin.write(f"{line}\n")

    def hear(self):
        return signal_of(self.process.stdout.readline())[0]

    def ask(self, line):
        self.send(line)
        return self.hear()

    def finish(self):
        self.process.stdin.close()
        assert self.process.wait() == 0


def lock_first_bucket():
    file = open("memory", "r+b")
    fcntl.lockf(file, fcntl.LOCK_EX, 4095, 4096)
    return file


def fill(pipe):
    """Leaves no room in a pipe, as if its reader had stalled. Returns how many bytes that took."""
    size = 0
    with open(f"/proc/self/fd/{pipe.fileno()}", "wb", buffering=0) as writer:
        os.set_blocking(writer.fileno(), False)
        while written := writer.write(b"\n" * 4096):
            size += written
    return size


def sleep_until(deadline):
    time.sleep(max(0, deadline - time.monotonic()))


def start_batch(number, passes, after="turned"):
    """Starts a lane that's shown each of the passes. Its output goes to a file."""
    with open(f"in{number}", "w") as file:
        file.writelines(f"{each}\n{after}\n" for each in passes)
    with open(f"in{number}") as source, open(f"out{number}", "w") as sink:
        return subprocess.Popen(command(number), stdin=source, stdout=sink)


def printed(number, signal):
    """Lists the passes for which a batch printed the signal. A kill may cut its last line."""
    with open(f"out{number}") as file:
        return [signal_of(line)[1] for line in file if f" {signal} " in line and line[-1] == "\n"]


def assert_all_refused(passes):
    assert start_batch(99, passes, after="").wait() == 0
    assert printed(99, "STOP") == list(passes)


def check():
    return subprocess.run([PROGRAM, "check", "memory"], check=True, capture_output=True,
                          text=True).stdout.strip()
