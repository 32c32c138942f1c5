#!/usr/bin/env python3
"""Gives real lanes pipes that misbehave."""
import fcntl
import subprocess
import time

from lanes import Lane, assert_all_refused

# The display falls behind, so the turn is still unread when the gate's time is up.
lane = Lane(1, turnstile="1s")
fcntl.fcntl(lane.process.stdout, fcntl.F_SETPIPE_SZ, 4096)
assert lane.ask("7\n" + "8\n" * 300 + "turned") == "OPEN"
time.sleep(1.2)
for _ in range(300):
    assert lane.hear() == "WAIT"
    time.sleep(0.002)
assert lane.hear() == "PASSED"
lane.finish()
assert_all_refused([7])

# A reader that never stops talking doesn't keep a gate open.
lane = Lane(2, turnstile="100ms")
assert lane.ask(8) == "OPEN"
flood = subprocess.Popen(["timeout", "30", "yes", ""], stdout=lane.process.stdin)
assert (lane.hear(), lane.hear(), flood.poll()) == ("CLOSE", "FREE", None)
flood.terminate()
flood.wait()
lane.finish()
