// Keeps real lanes from their input, so that they fall behind.
import server/scenarios { HostProcess, start_command, wait }
import ./scenes {
  at_the_resort, feed, freeze_on, rides, send, signals, staff, start_lane, stop_count,
}

with scenarios

const odd_passes_page = 3

fn split_odds_from_evens() { _ = feed(9, rides(List.filled_by(32, index => 100 + index))) }

fn start_lift(half_lap: Duration, options: Str = "") -> HostProcess {
  start_command("lane memory --number 1 --ride {half_lap} --descent {half_lap} {options}")
}

fn wait_until(time: Moment) { wait(time - Clock.now()) }

// Shows the pass, and returns a time just before the decision that opened its gate.
fn open_for(lane: HostProcess, pass: Int) -> Moment {
  shown = Clock.now()
  expect send(lane, "{pass}") == ["OPEN {pass}"]
  shown
}

fn freeze_with_unread(lane: HostProcess, input: Str, length: Duration) {
  lane.signal(:stop)
  lane.type_text(input)
  wait(length)
  lane.signal(:cont)
  wait(100ms)
}

test "a skier who went through a frozen lane is good again a lap after the OPEN" {
  at_the_resort(() => {
    lane = start_lift(5s)
    opened = open_for(lane, 7)
    freeze_with_unread(lane, "7\nturned 7\n", 8s)
    expect signals(lane.stdout()) == ["OPEN 7", "WAIT 7", "PASSED 7"]
    wait_until(opened + 9s)
    expect staff("show memory 7")[0].starts_with("7 can't ride")
    wait_until(opened + 11s)
    expect feed(2, "7\n")[0] == "OPEN 7"
    expect staff("suspects memory").is_empty()
  })
}

test "a frozen lane prints PASSED for a lap that's over, but a slow skier's lap runs from the turn" {
  at_the_resort(() => {
    lane = start_lift(1s)
    _ = open_for(lane, 9)
    if each(false, true) {
      freeze_with_unread(lane, "turned\n", 3s)
      expect signals(lane.stdout()) == ["OPEN 9", "PASSED 9"]
      expect feed(2, "9\n")[0] == "OPEN 9"
    } else {
      wait(3s)
      expect send(lane, "turned") == ["PASSED 9"]
      expect stop_count(start_lane(2), 9) == "1 strike"
    }
  })
}

test "a late turn that's behind a locked bucket has its lap from the OPEN" {
  at_the_resort(() => {
    split_odds_from_evens()
    lane = start_lift(5s)
    _odds = freeze_on(odd_passes_page)
    opened = Clock.now()
    lane.type_text("8\ncancel\n7\n9\n11\nturned 8\n")
    wait_until(opened + 8s)
    expect signals(lane.stdout()).join(", ")
      == "OPEN 8, CLOSE 8, FREE 8, WAIT 7, WAIT 9, WAIT 11, PASSED 8"
    expect staff("show memory 8")[0].starts_with("8 can't ride")
    wait_until(opened + 11s)
    expect feed(2, "8\n")[0] == "OPEN 8"
  })
}
