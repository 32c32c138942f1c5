#!/usr/bin/env python3
"""Hangs up on real lanes, as closing their terminal does."""
import time
from signal import SIGHUP

from lanes import Lane, TerminalLane, assert_all_refused, lock_first_bucket

# A postponed turn outlives the lane's terminal.
lane = TerminalLane(1)
assert lane.ask(7) == "OPEN"
with lock_first_bucket():
    assert lane.ask("turned 7") == "NOTE"
    lane.terminal.close()
    time.sleep(1)
    assert lane.process.poll() is None
assert lane.process.wait(20) == 1
assert_all_refused([7])

# Under nohup, a hangup is ignored.
lane = Lane(2, prefix=["nohup"])
assert (lane.ask(8), lane.ask("turned")) == ("OPEN", "PASSED")
lane.process.send_signal(SIGHUP)
time.sleep(0.5)
assert lane.ask(9) == "OPEN"
lane.finish()
