#!/usr/bin/env python3
"""Kills real lanes while they split buckets, and checks that no recorded passage is hidden."""
import os
import random
import time

from lanes import assert_all_refused, check, printed, start_batch

rng = random.Random(1)
recorded = []
for round_number in range(1, 41):
    # A lane's passes agree in their lowest 40 bits, so its 32nd takes some 40 splits in a row.
    batches = {}
    for number in range(1, 4):
        low_bits = rng.getrandbits(40)
        batches[number] = start_batch(number, [index << 40 | low_bits for index in range(200)])

    size = os.path.getsize("memory") if os.path.exists("memory") else 0
    goal = size + 8192 * rng.randrange(2, 60)
    while any(batch.poll() is None for batch in batches.values()):
        if os.path.exists("memory") and os.path.getsize("memory") >= goal:
            break
        time.sleep(0.0005)

    for number, batch in batches.items():
        batch.kill()
        batch.wait()
        recorded += printed(number, "PASSED")
    check()

assert len(recorded) > 100
assert_all_refused(recorded)
print(len(recorded), "recorded;", check())
