#!/usr/bin/env python3
"""Runs a day's skiers through eight lanes at full speed, checking the file as it grows."""
import os
import random
import sys
import time

from lanes import assert_all_refused, check, printed, start_batch

skiers = int(sys.argv[1]) if len(sys.argv) > 1 else 20_000
passes = random.Random(2).sample(range(10**12), skiers)
began = time.monotonic()

# Two lanes are shown each pass, in the same order, so they keep racing for it.
batches = [start_batch(1 + lane, passes[lane // 2::4]) for lane in range(8)]
while any(batch.poll() is None for batch in batches):
    time.sleep(0.5)
    if os.path.exists("memory"):
        check()
took = time.monotonic() - began

assert all(batch.returncode == 0 for batch in batches)
for keyword in "OPEN", "PASSED":
    answered = [each for lane in range(8) for each in printed(1 + lane, keyword)]
    assert sorted(answered) == sorted(passes)
assert_all_refused(passes)
assert check().startswith(f"{skiers:,} passes")
print(f"{check()}; {os.path.getsize('memory') / 1e6:.1f} MB; {took:.1f} s")
