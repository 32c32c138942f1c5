#!/usr/bin/env python3
"""Cuts a real memory short, and checks that its lost passages open no gate once it has grown."""
import os

from lanes import printed, start_batch

PAGE_SIZE = 4096

assert start_batch(1, [7, 8, *range(100, 140)]).wait() == 0

# The odd passes' bucket is cut off, and then the even passes' split takes its page.
os.truncate("memory", 3 * PAGE_SIZE)
assert start_batch(1, range(200, 261, 2)).wait() == 0
assert os.path.getsize("memory") > 4 * PAGE_SIZE

assert start_batch(2, [7, 8], after="").wait() == 1
assert [printed(2, each) for each in ("FAULT", "STOP", "OPEN")] == [[7], [8], []]
