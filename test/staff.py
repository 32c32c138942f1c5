#!/usr/bin/env python3
"""Runs the staff's commands while real lanes split the same buckets, and are killed."""
import time

from lanes import (Lane, assert_all_refused, check, lock_first_bucket, printed, staff, start_batch,
                   try_staff)

# A bucket that stays locked is given up on.
assert start_batch(1, []).wait() == 0
with lock_first_bucket():
    began = time.monotonic()
    ran = try_staff("block", 1)
    assert (ran.returncode, ran.stdout) == (1, "") and time.monotonic() - began >= 2

cheats = range(60)
assert start_batch(1, cheats).wait() == 0
assert_all_refused(cheats)

# These cards' laps are over, and each keeps a strike until it's forgotten.
returned = range(1000, 1060)
lanes = Lane(1, half_lap="3s"), Lane(2)
for each in returned:
    assert (lanes[0].ask(each), lanes[0].ask("turned"), lanes[1].ask(each)) == (
        "OPEN", "PASSED", "STOP")
for lane in lanes:
    lane.finish()
time.sleep(6)

# Each cheat is blocked, excused or left with a strike.
lines = {each: f"{each}: 1 strike" for each in [*cheats, *returned]}
batches = [start_batch(lane, range(lane * 100_000, (lane + 1) * 100_000)) for lane in (2, 3, 4)]
try:
    for each in cheats:
        assert staff("block", each) == [f"{each} is blocked"]
        if each % 3 == 0:
            lines[each] += ", blocked"
        else:
            assert staff("unblock", each) == [f"{each} is not blocked"]
        if each % 3 == 1:
            assert staff("excuse", each) == [f"{each} is excused"]
            del lines[each]
        else:
            ran = try_staff("forget", each)
            assert (ran.returncode, ran.stdout) == (1, "") and "can't forget" in ran.stderr
        assert staff("forget", returned[each]) == [f"{returned[each]} is forgotten"]
        del lines[returned[each]]
        assert staff("suspects") == list(lines.values())
finally:
    for batch in batches:
        batch.kill()
        batch.wait()

assert start_batch(5, cheats, after="cancel").wait() == 0
for first, keyword in enumerate(["BLOCKED", "OPEN", "STOP"]):
    assert printed(5, keyword) == list(cheats[first::3])
assert staff("suspects") == list(lines.values())
print(check())
