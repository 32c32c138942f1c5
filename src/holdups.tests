// Keeps real lanes from their input, so that they fall behind.
import server/scenarios { HostProcess, main_host, wait }
import ./memory
import ./scenes {
  admit_and_cancel, at_the_resort, feed, headlines, lock_bucket_of, rides, send,
  split_odds_from_evens, staff, start_lane, start_lift, stop_count,
}

with scenarios

fn wait_until(time: Moment) { wait(time - Clock.now()) }

// Shows the pass, and returns a time just before the decision that opened its gate.
fn open_for(lane: HostProcess, pass: Int) -> Moment {
  shown = Clock.now()
  expect send(lane, "{pass}") == ["OPEN {pass}"]
  shown
}

fn freeze_with_unread(lane: HostProcess, input: Str, length: Duration) {
  lane.signal(:stop)
  lane.type_text(input)
  wait(length)
  lane.signal(:cont)
  wait(100ms)
}

test "a turn that came while the lane was frozen still counts" {
  at_the_resort(() => {
    lane = start_lane(1)
    expect send(lane, "7") == ["OPEN 7"]
    main_host().pause(1m)
    lane.type_text("8\nturned\n")
    wait(2m)
    expect headlines(lane.stdout()) == ["OPEN 7", "WAIT 8", "PASSED 7"]
  })
}

test "a turn that comes before CLOSE counts, whenever the lane freezes and whatever precedes it" {
  at_the_resort(() => {
    lane = start_lane(1)
    expect send(lane, "7") == ["OPEN 7"]
    wait(9s + 20ms * each(0..60))  // The gate's time runs out in this range.
    is_closed = headlines(lane.stdout()).has("CLOSE 7")
    main_host().pause(1m)
    lane.type_text(each("", "\n", "ski\n", "ski\n\nski\nski\n") + "turned\n")
    wait(2m)
    expect feed(2, "7\n")[0] == if is_closed { "OPEN 7" } else { "STOP 7" }
  })
}

test "a skier who went through a frozen lane is good again a lap after the OPEN" {
  at_the_resort(() => {
    lane = start_lift(5s)
    opened = open_for(lane, 7)
    freeze_with_unread(lane, "7\nturned 7\n", 8s)
    expect headlines(lane.stdout()) == ["OPEN 7", "WAIT 7", "PASSED 7"]
    wait_until(opened + 9s)
    expect staff("show memory 7")[0].starts_with("7 can't ride")
    wait_until(opened + 11s)
    expect feed(2, "7\n")[0] == "OPEN 7"
    expect staff("suspects memory").is_empty()
  })
}

test "a frozen lane prints PASSED for a lap that's over, but a slow skier's lap runs from the turn" {
  at_the_resort(() => {
    lane = start_lift(1s)
    _ = open_for(lane, 9)
    if each(false, true) {
      freeze_with_unread(lane, "turned\n", 3s)
      expect headlines(lane.stdout()) == ["OPEN 9", "PASSED 9"]
      expect feed(2, "9\n")[0] == "OPEN 9"
    } else {
      wait(3s)
      expect send(lane, "turned") == ["PASSED 9"]
      expect stop_count(start_lane(2), 9) == "1 strike"
    }
  })
}

test "a turn belongs to the lane's latest OPEN for its pass, even if the lane is behind" {
  at_the_resort(() => {
    lane = start_lift(5s)
    _ = open_for(lane, 7)
    woke = Clock.now() + 4s
    freeze_with_unread(lane, "cancel\n7\nturned 7\n", 4s)
    expect headlines(lane.stdout())[1..] == ["CLOSE 7", "FREE 7", "OPEN 7", "PASSED 7"]
    wait_until(woke + 9s)
    expect staff("show memory 7")[0].starts_with("7 can't ride")
    wait_until(woke + 11s)
    expect staff("show memory 7")[0].starts_with("7 can ride")
  })
}

test "a late turn that had to wait for a locked bucket has its lap from the OPEN" {
  at_the_resort(() => {
    split_odds_from_evens()
    lane = start_lift(5s)
    _odds = lock_bucket_of(7)
    opened = Clock.now()
    lane.type_text("8\ncancel\n7\n9\n11\nturned 8\n")
    wait_until(opened + 8s)
    expect headlines(lane.stdout()).join(", ")
      == "OPEN 8, CLOSE 8, FREE 8, WAIT 7, WAIT 9, WAIT 11, PASSED 8"
    expect staff("show memory 8")[0].starts_with("8 can't ride")
    wait_until(opened + 11s)
    expect feed(2, "8\n")[0] == "OPEN 8"
  })
}

// A paused machine is a freeze that no signal announces.
type Cause = frozen | paused | locked_bucket | stalled_disk

type Tenths = Int where 0 <= it <= 40
type Chatter = Int where 0 <= it <= 3

// The lane's input comes after the first part of the hold-up, and after some lines of noise.
data HoldUp { cause: Cause, before_input: Tenths, after_input: Tenths, chatter: Chatter }

// Holds the lane up, and returns whether that has to put it behind. That's none for a short freeze,
// which may count or not, and for a hold-up that's too close to a second to tell. For a bucket or
// the disk to be in its way, the lane is first sent `errand`, a line that needs an odd pass's
// record.
fn HoldUp.play(self, lane: HostProcess, errand: Str, input: Str) -> Bool? {
  (first_part, second_part) = (10ms + 100ms * @before_input, 100ms * @after_input)
  (began, printed) = (Clock.now(), lane.stdout().size)
  is_freeze = @cause is :frozen | :paused
  odds = if @cause == :locked_bucket { lock_bucket_of(7) } else { none }
  if @cause == :frozen { lane.signal(:stop) }
  if @cause == :paused { main_host().pause(first_part + second_part) }
  if @cause == :stalled_disk { expect main_host().edit_disk(disk => disk.stall("memory")) }
  if not is_freeze { lane.type_text("{errand}\n") }

  wait(first_part)
  lane.type_text("ski\n".repeat(@chatter) + input)
  wait(second_part)

  if odds is some(held) { held.unlock() }
  if @cause == :frozen { lane.signal(:cont) }
  if @cause == :stalled_disk { _ = main_host().edit_disk(disk => disk.stall(none)) }

  // The simulated disk takes a while to come back.
  while not is_freeze and lane.stdout().size == printed { wait(10ms) }
  length = Clock.now() - began
  if length > 1050ms { true } else if length < 950ms and not is_freeze { false } else { none }
}

fn start_lane_with_long_waits() -> HostProcess { start_lift(5m, "--turnstile 1m --lock-wait 1m") }

// Both moments are to within the time that a lane takes over a few lines.
fn is_about(actual: Moment, expected: Moment) -> Bool { (actual - expected).abs() < 100ms }

type Turn = bare | named | late

test "whatever holds a lane up, a lap runs from the OPEN just if its turn is read behind" (
  hold_up: HoldUp,
  turn: Turn,
  idle: Tenths,
  is_sent_afterward: Bool,
) {
  at_the_resort(() => {
    split_odds_from_evens()
    lane = start_lane_with_long_waits()
    admit_and_cancel(lane, 7)
    opened = open_for(lane, 8)
    if turn == :late { expect send(lane, "cancel", 2) == ["CLOSE 8", "FREE 8"] }
    wait(100ms * idle)

    line = if turn == :bare { "turned\n" } else { "turned 8\n" }
    errand = if turn == :late { "9" } else { "turned 7" }
    puts_behind = hold_up.play(lane, errand, if is_sent_afterward { "" } else { line })
    if is_sent_afterward {
      wait(200ms)
      lane.type_text(line)
    }

    read = Clock.now()
    wait(1s)
    expect headlines(lane.stdout()).last() == "PASSED 8"
    lap = memory.look_up("memory", 8, Clock.monotonic()).record.passage else panic("8 has PASSED")
    expect lap.length == 10m
    expect match if is_sent_afterward { false } else { puts_behind } {
      some(is_behind) => is_about(lap.since, if is_behind { opened } else { read })
      none => is_about(lap.since, opened) or is_about(lap.since, read)
    }
  })
}

test "a skier who gave up on a lane that was waiting for a bucket gets no strike" {
  at_the_resort(() => {
    split_odds_from_evens()
    lane = start_lane(1)
    odds = lock_bucket_of(7)
    lane.type_text("7\n7\n8\n")
    wait(2500ms)
    expect feed(2, rides([8])) == ["OPEN 8", "PASSED 8"]
    wait(2s)
    expect headlines(lane.stdout()) == ["WAIT 7", "WAIT 7", "STOP 8"]
    expect not lane.stdout().contains("strike")
    odds.unlock()
    expect staff("suspects memory").is_empty()
    wait(3s)
    expect stop_count(lane, 8) == "1 strike"
  })
}

test "a skier who gave up on a frozen lane gets no strike" {
  at_the_resort(() => {
    lane = start_lane(1)
    wait(1s)
    lane.signal(:stop)
    lane.type_text("8\n")
    expect feed(2, rides([8])) == ["OPEN 8", "PASSED 8"]
    wait(3s)
    lane.signal(:cont)
    wait(100ms)
    expect headlines(lane.stdout()) == ["STOP 8"] and not lane.stdout().contains("strike")
  })
}

test "a double read that a locked bucket delayed earns no strike, but another lane's STOP does" {
  at_the_resort(() => {
    split_odds_from_evens()
    lane = start_lane(1)
    _ = open_for(lane, 8)
    _odds = lock_bucket_of(7)
    expect send(lane, "turned 8\n7\n8", 3) == ["PASSED 8", "WAIT 7", "STOP 8"]
    expect not lane.stdout().contains("strike")
    expect stop_count(start_lane(2), 8) == "1 strike"
  })
}

test "short hold-ups don't add up, so a STOP after three of them earns its strike" {
  at_the_resort(() => {
    split_odds_from_evens()
    expect feed(2, rides([8])) == ["OPEN 8", "PASSED 8"]
    _odds = lock_bucket_of(7)
    lane = start_lane(1, "--lock-wait 600ms")
    expect send(lane, "7\n9\n11\n8", 4) == ["WAIT 7", "WAIT 9", "WAIT 11", "STOP 8"]
    expect lane.stdout().ends_with(" (1 strike)\n")
  })
}

test "a double read just after a freeze earns no strike" {
  at_the_resort(() => {
    lane = start_lane(1)
    _ = open_for(lane, 8)
    freeze_with_unread(lane, "turned 8\n", 3s)
    expect headlines(lane.stdout()) == ["OPEN 8", "PASSED 8"]
    wait(400ms)
    expect stop_count(lane, 8) is none
  })
}

// When the lane is shown the pass. It's held up over the pass's own record, or has the line
// waiting, or gets it some time after the hold-up.
type Showing = as_the_errand | meanwhile | afterward(Tenths)

test "whatever holds a lane up, a STOP has no strike just if it's behind or was 2 seconds ago" (
  hold_up: HoldUp,
  shown: Showing,
  is_own_passage: Bool,
) {
  at_the_resort(() => {
    split_odds_from_evens()
    _ = feed(if is_own_passage { 1 } else { 2 }, rides([7, 9]))
    lane = start_lane_with_long_waits()
    wait(3s)
    expect stop_count(lane, 9) == "1 strike"

    // A pass that's sent to a frozen lane is just waiting.
    is_errand = shown == :as_the_errand and hold_up.cause is :locked_bucket | :stalled_disk
    is_waiting = not is_errand and shown is not :afterward(_)
    puts_behind =
      hold_up.play(lane, if is_errand { "7" } else { "9" }, if is_waiting { "7\n" } else { "" })
    delay = if shown is :afterward(tenths) { 50ms + 100ms * tenths } else { 0s }
    wait(delay)
    if shown is :afterward(_) { lane.type_text("7\n") }
    wait(100ms)

    expect headlines(lane.stdout()).has("STOP 7")
    has_strike = staff("suspects memory").has("7: 1 strike")
    expect lane.stdout().lines().any(line => line.contains("STOP 7") and line.ends_with("strike)"))
      == has_strike
    if delay > 2s or puts_behind == false {
      expect has_strike
    } else if puts_behind == true {
      expect not has_strike
    }

    // The passage's strike can still be earned, and the pass's count is still given.
    expect stop_count(lane, 9) == "1 strike"
    wait(3s)
    expect stop_count(lane, 7) == "1 strike"
  })
}
