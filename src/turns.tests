// Real lanes whose turnstiles name their passes, sometimes after the gate has closed.
import server/scenarios { set_disk_fault, wait }
import ./scenes {
  admit_and_cancel, at_the_resort, feed, headlines, lock_bucket_of, send, split_odds_from_evens,
  start_lane, start_lift,
}

with scenarios

test "a turn that crosses its CLOSE is charged to its own pass, and not to the next skier" {
  at_the_resort(() => {
    expect feed(1, "7\ncancel\n8\nturned 7\ncancel\n7\n8\nturned 008\n").join(", ")
      == "OPEN 7, CLOSE 7, FREE 7, OPEN 8, PASSED 7, CLOSE 8, FREE 8, STOP 7, OPEN 8, PASSED 8"
  })
}

test "a turn that names some other pass changes nothing" {
  at_the_resort(() => {
    expect feed(1, "7\nturned 9\nturned x\nturned 7\nturned 7\n9\nturned\n")
      == ["OPEN 7", "NOTE 9", "WAIT", "PASSED 7", "NOTE 7", "OPEN 9", "PASSED 9"]
  })
}

test "a late turn counts once, and only within the turnstile's time after CLOSE" {
  at_the_resort(() => {
    lane = start_lane(1, "--turnstile 1s")
    expect send(lane, "7", 3) == ["OPEN 7", "CLOSE 7", "FREE 7"]
    if each(false, true) {
      wait(each(0s, 700ms))
      expect send(lane, "turned 7\nturned 7", 2) == ["PASSED 7", "NOTE 7"]
    } else {
      wait(each(1100ms, 2s))
      expect send(lane, "turned 7\n7", 2) == ["NOTE 7", "OPEN 7"]
    }
  })
}

test "only a turn that names the pass of this lane's latest CLOSE can be late" {
  at_the_resort(() => {
    lane = start_lane(1)
    for pass in [7, 8] { admit_and_cancel(lane, pass) }
    expect feed(2, "turned 8\n") == ["NOTE 8"]
    expect send(lane, "turned 7\nturned\n9\nturned\nturned 8", 5)
      == ["NOTE 7", "NOTE", "OPEN 9", "PASSED 9", "PASSED 8"]
  })
}

test "a pass that the lane has opened for again has no late turn" {
  at_the_resort(() => {
    lane = start_lane(1)
    admit_and_cancel(lane, 7)
    expect send(lane, "7\nturned 7\nturned 7", 3) == ["OPEN 7", "PASSED 7", "NOTE 7"]
  })
}

test "a cancel at another lane doesn't erase a late turn" {
  at_the_resort(() => {
    (first, second) = (start_lane(1), start_lane(2))
    admit_and_cancel(first, 7)
    expect send(second, "7") == ["OPEN 7"]
    expect send(first, "turned 7") == ["PASSED 7"]
    expect send(second, "cancel", 2) == ["CLOSE 7", "FREE 7"]
    expect send(each(first, second), "7") == ["STOP 7"]
  })
}

test "a late turn doesn't shorten the lap of a passage at another lane" {
  at_the_resort(() => {
    lane = start_lift(1s)
    admit_and_cancel(lane, 7)
    expect feed(2, "7\nturned\n") == ["OPEN 7", "PASSED 7"]
    expect send(lane, "turned 7") == ["PASSED 7"]
    wait(3s)
    expect send(lane, "7") == ["STOP 7"]
    expect lane.stdout().contains("STOP 7: went through lane 2")
  })
}

test "a late turn doesn't free a pass whose gate may be open at a dead lane" {
  at_the_resort(() => {
    (first, second) = (start_lift(1s), start_lane(2))
    admit_and_cancel(first, 7)
    expect send(second, "7") == ["OPEN 7"]
    second.signal(:kill)
    expect send(first, "turned 7") == ["PASSED 7"]
    wait(3s)
    expect send(first, "7") == ["WAIT 7"]
  })
}

test "a late turn is retried after a locked bucket or a fault, and its lap runs from its reading" {
  at_the_resort(() => {
    lane = start_lane(1)
    admit_and_cancel(lane, 7)
    is_locked = each(false, true)
    lock = if is_locked { lock_bucket_of(7) } else { none }
    if not is_locked { set_disk_fault(:full) }
    expect send(lane, "turned 7") == [if is_locked { "NOTE 7" } else { "FAULT 7" }]
    lane.close_input()
    wait(1m)
    if lock is some(held) { held.unlock() } else { set_disk_fault(:ok) }

    expect lane.wait_for_exit(1s) == if is_locked { 0 } else { 1 }
    expect headlines(lane.stdout())[4..] == ["PASSED 7"]
    expect feed(2, "7\n") == ["STOP 7"]
    wait(9m)
    expect feed(2, "7\nturned\n") == ["OPEN 7", "PASSED 7"]
  })
}

test "a late turn whose bucket is locked doesn't keep the next skier's gate open past its time" {
  at_the_resort(() => {
    split_odds_from_evens()
    lane = start_lane(1, "--lock-wait 1m")
    admit_and_cancel(lane, 7)
    expect send(lane, "8") == ["OPEN 8"]
    odds = lock_bucket_of(7)
    lane.type_text("turned 7\n")
    wait(11s)
    expect headlines(lane.stdout())[4..] == ["NOTE 7", "CLOSE 8", "FREE 8"]
    odds.unlock()
    wait(1s)
    expect headlines(lane.stdout())[7..] == ["PASSED 7"]
  })
}
