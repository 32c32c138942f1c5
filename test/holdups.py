#!/usr/bin/env python3
"""Keeps real lanes from their input, by a display that stalls and by a freeze."""
import time
from signal import SIGCONT, SIGSTOP

from lanes import Lane, sleep_until, staff

# A lap runs from the OPEN if its turn had to wait for the lane.
stalled, frozen, other = Lane(1, half_lap="5s"), Lane(3, half_lap="5s"), Lane(2)
assert (stalled.ask(7), frozen.ask(8)) == ("OPEN", "OPEN")
opened = time.monotonic()
filling = stalled.stall_display()
frozen.process.send_signal(SIGSTOP)
try:
    stalled.send("7\nturned 7")
    frozen.send("8\nturned 8")
    sleep_until(opened + 8)
finally:
    frozen.process.send_signal(SIGCONT)
stalled.process.stdout.read(filling)
for lane in stalled, frozen:
    assert (lane.hear(), lane.hear()) == ("WAIT", "PASSED")
for each in 7, 8:
    assert staff("show", each)[0].startswith(f"{each} can't ride")
sleep_until(opened + 11)
for each in 7, 8:
    assert other.ask(each) == "OPEN"
    assert other.ask("turned") == "PASSED"
assert staff("suspects") == []

# A skier gives up on both lanes, and goes through a third.
filling = stalled.stall_display()
frozen.process.send_signal(SIGSTOP)
try:
    stalled.send("turned 7\n9")
    frozen.send(9)
    assert (other.ask(9), other.ask("turned")) == ("OPEN", "PASSED")
    time.sleep(3)
finally:
    frozen.process.send_signal(SIGCONT)
stalled.process.stdout.read(filling)
assert (stalled.hear(), stalled.hear(), frozen.hear()) == ("NOTE", "STOP", "STOP")
assert staff("suspects") == []

# Once a lane has caught up, it gives strikes again.
time.sleep(3)
assert frozen.ask(9) == "STOP"
assert staff("suspects") == ["9: 1 strike"]

for lane in stalled, frozen, other:
    lane.finish()
