#!/usr/bin/env python3
"""Feeds real lanes files that aren't in the kernel's cache."""
import fcntl
import os
import random
import subprocess
from signal import SIGTERM

from lanes import command, headline

PASSES = range(10_000, 11_000)


def start_on_uncached(text, mode="r", skipped=0, **options):
    """Starts a lane on a new memory. It can't get far ahead of whoever reads its output."""
    if os.path.exists("memory"):
        os.remove("memory")
    with open("in", "w") as file:
        file.write("?" * skipped + text)
        file.flush()
        os.fsync(file.fileno())
    reader, writer = os.pipe()
    fcntl.fcntl(writer, fcntl.F_SETPIPE_SZ, 4096)
    with open("in", mode) as source, open(writer) as sink:
        os.lseek(source.fileno(), skipped, os.SEEK_SET)
        os.posix_fadvise(source.fileno(), 0, 0, os.POSIX_FADV_DONTNEED)
        os.posix_fadvise(source.fileno(), 0, 0, os.POSIX_FADV_RANDOM)  # Nothing is read ahead.
        process = subprocess.Popen(command(1, **options), stdin=source, stdout=sink)
    return process, (headline(line) for line in open(reader))


def rides(padding=0):
    return "".join(f"{each}\n{' ' * padding}turned {each}\n" for each in PASSES)


def assert_shutdown_misses_nothing(text, last_heard, **opening):
    """Sends SIGTERM once a pass has its OPEN. The lane may have let in a few more by then."""
    process, lines = start_on_uncached(text, **opening)
    printed = []
    for line in lines:
        printed.append(line)
        if line == ("OPEN", last_heard):
            process.send_signal(SIGTERM)
    admitted = {each for keyword, each in printed if keyword == "OPEN"}
    assert last_heard in admitted and len(admitted) < len(PASSES)
    assert printed == [
        (keyword, each) for each in PASSES
        for keyword in (("OPEN", "PASSED") if each in admitted else ("WAIT", "NOTE"))]
    assert process.wait() == 0


def assert_timeout_misses_nothing(text, **opening):
    process, lines = start_on_uncached(text, turnstile="1us", **opening)
    assert list(lines) == [(keyword, each) for each in PASSES for keyword in ("OPEN", "PASSED")]
    assert process.wait() == 0


# The turn of 10215 straddles the end of the first 4 KB.
for _ in range(20):
    assert_shutdown_misses_nothing(rides(), 10_215)
assert_timeout_misses_nothing(rides(padding=4000))

# Every line is answered, wherever the file's pieces end and whenever the stop comes. The runtime
# reads a file in another way if it's open for writing, or has been partly read.
rng = random.Random(4)
for opening in {}, {"mode": "r+"}, {"skipped": 100}:
    for _ in range(8):
        text = rides(padding=rng.randrange(rng.choice([10, 400, 4000])))
        assert_shutdown_misses_nothing(text, rng.choice(PASSES[:300]), **opening)
    assert_timeout_misses_nothing(text, **opening)
