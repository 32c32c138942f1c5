#!/usr/bin/env python3
"""Shows each pass at four real lanes together, and then freezes and kills lanes."""
import signal
import time

from lanes import Lane, assert_all_refused, check

lanes = [Lane(number) for number in range(1, 5)]


def show_everywhere(number):
    for lane in lanes:
        lane.send(number)
    answers = [lane.hear() for lane in lanes]
    assert sorted(answers) == ["OPEN", "WAIT", "WAIT", "WAIT"], answers
    return lanes[answers.index("OPEN")]


for number in range(500):
    winner = show_everywhere(number)
    if number % 3 == 0:
        assert (winner.ask("cancel"), winner.hear()) == ("CLOSE", "FREE")
        winner = show_everywhere(number)
    assert winner.ask("turned") == "PASSED"
assert_all_refused(range(500))

# A frozen lane's gate is still open, long after its time, and the turn counts when it wakes.
hasty = Lane(5, turnstile="2s")
assert hasty.ask(1000) == "OPEN"
hasty.process.send_signal(signal.SIGSTOP)
try:
    hasty.send("turned")
    time.sleep(2.2)
    assert lanes[0].ask(1000) == "WAIT"
finally:
    hasty.process.send_signal(signal.SIGCONT)
assert hasty.hear() == "PASSED"

# A turnstile that never moves costs the skier nothing.
assert (hasty.ask(1001), hasty.hear(), hasty.hear()) == ("OPEN", "CLOSE", "FREE")
assert (lanes[0].ask(1001), lanes[0].ask("turned")) == ("OPEN", "PASSED")

# Nor does a lane that dies, once its gate's time is up.
assert hasty.ask(1002) == "OPEN"
hasty.process.kill()
hasty.process.wait()
time.sleep(2.2)
assert (lanes[0].ask(1002), lanes[0].ask("turned")) == ("OPEN", "PASSED")

for lane in lanes:
    lane.finish()
assert check().startswith("503 passes")
