#!/usr/bin/env python3
"""Shuts real lanes down by real signals. Those whose outputs are stuck are in stuck.py."""
import fcntl
import subprocess
import time
from signal import SIGCONT, SIGHUP, SIGINT, SIGSTOP, SIGTERM

from lanes import Lane, assert_all_refused, assert_outlives_sigterm, lock_first_bucket


def ending(lane):
    """Returns the keywords that the lane prints from here on, and its exit code."""
    return [line.split()[3] for line in lane.process.stdout], lane.process.wait()


# The gate closes, and the next lane admits the pass at once.
for request in SIGTERM, SIGINT, SIGHUP:
    lane = Lane(1)
    assert lane.ask(7) == "OPEN"
    lane.process.send_signal(request)
    assert ending(lane) == (["CLOSE", "FREE"], 0)

# A frozen lane wakes to a signal, and to a turn that's the last of 100,000 lines.
lane = Lane(2)
fcntl.fcntl(lane.process.stdin, fcntl.F_SETPIPE_SZ, 1 << 18)
assert lane.ask(7) == "OPEN"
lane.process.send_signal(SIGSTOP)
try:
    lane.send("8\n" * 99_999 + "turned")
    lane.process.send_signal(SIGTERM)
finally:
    lane.process.send_signal(SIGCONT)
assert ending(lane) == (["WAIT"] * 99_999 + ["PASSED"], 0)

# A reader that never stops talking doesn't hold up a stop.
lane = Lane(3)
assert lane.ask(8) == "OPEN"
flood = subprocess.Popen(["timeout", "30", "yes", ""], stdout=lane.process.stdin)
time.sleep(0.2)
lane.process.send_signal(SIGTERM)
assert ending(lane) == (["CLOSE", "FREE"], 0)
assert flood.wait() != 124, "the flood ran out first"

# A postponed turn is waited for.
lane = Lane(4, lock_wait="10ms")
assert lane.ask(8) == "OPEN"
with lock_first_bucket():
    assert lane.ask("turned 8") == "NOTE"
    assert_outlives_sigterm(lane)
assert ending(lane) == (["PASSED"], 0)
assert_all_refused([7, 8])

# The kernel hands over a waiting SIGHUP first, even if it was sent last. It's still no second signal.
for each, unread in (20, ""), (21, "turned 5\n"):
    lane = Lane(4, lock_wait="10ms")
    assert lane.ask(each) == "OPEN"
    with lock_first_bucket():
        assert lane.ask("turned") == "NOTE"
        lane.process.send_signal(SIGSTOP)
        lane.process.stdin.write(unread)
        for request in SIGTERM, SIGHUP, SIGCONT:
            lane.process.send_signal(request)
        time.sleep(1)
        assert lane.process.poll() is None
    assert ending(lane) == (["NOTE", "PASSED"] if unread else ["PASSED"], 0)

# A second signal gives up that wait.
lane = Lane(5, lock_wait="10ms")
assert lane.ask(9) == "OPEN"
with lock_first_bucket():
    assert lane.ask("turned 9") == "NOTE"
    assert_outlives_sigterm(lane)
    lane.process.send_signal(SIGTERM)
    assert ending(lane) == (["FAULT"], 1)
