// The staff end laps early, while real lanes work.
import server/scenarios {
  check_all_or_nothing, check_concurrent, move_clock, read_file_bytes, run_command, set_disk_fault,
  wait,
}
import ./scenes {
  admit_and_cancel, at_the_resort, feed, hand_back, patient_command, rides, send, staff, start_lane,
  start_lift, stop_count,
}

with scenarios

fn excuse() { expect staff("excuse memory 7") == ["7 is excused"] }

test "an excuse takes back its lap's strike, and leaves the earlier ones and a block" {
  at_the_resort(() => {
    expect hand_back(7) == "1 strike"
    wait(11m)
    expect hand_back(7) == "2 strikes"
    _ = staff("block memory 7")
    excuse()
    expect staff("excuse memory 7") == ["7 has no lap to excuse"]
    expect staff("suspects memory") == ["7: 1 strike, blocked"]
    expect feed(1, "7\n") == ["BLOCKED 7"]
    _ = staff("unblock memory 7")
    expect hand_back(7) == "2 strikes"
  })
}

test "an excused pass's earlier strikes lapse a day after the excuse" {
  at_the_resort(() => {
    _ = hand_back(7)
    wait(11m)
    _ = hand_back(7)
    excuse()
    wait(24h - 1s, jumps: 4)
    expect staff("suspects memory") == ["7: 1 strike"]
    wait(1s)
    expect staff("suspects memory").is_empty()
  })
}

test "a late turn after an excuse counts in full, however short its lap" {
  at_the_resort(() => {
    first = start_lift(1s)
    second = start_lane(2)
    admit_and_cancel(first, 7)
    expect send(second, "7\nturned", 2) == ["OPEN 7", "PASSED 7"]
    excuse()
    expect send(first, "turned 7") == ["PASSED 7"]
    expect stop_count(second, 7) == "1 strike"
    expect second.stdout().contains("STOP 7: went through lane 1")
    wait(3s)
    expect send(second, "7") == ["OPEN 7"]
  })
}

test "an excuse leaves an admission alone, and a turn that's read before it but saved after" {
  at_the_resort(() => {
    (first, second) = (start_lane(1), start_lane(2))
    admit_and_cancel(first, 7)
    expect send(second, "7") == ["OPEN 7"]
    expect send(first, "turned 7") == ["PASSED 7"]
    set_disk_fault(:full)
    expect send(second, "turned") == ["FAULT 7"]
    dies = each(false, true)
    second.signal(if dies { :kill } else { :stop })
    set_disk_fault(:ok)
    excuse()
    expect send(first, "7") == ["WAIT 7"]
    if not dies { second.signal(:cont) }
    wait(10s)
    expect send(first, "7") == [if dies { "OPEN 7" } else { "STOP 7" }]
  })
}

test "an excuse frees only its own pass, even if the clock was set back" {
  at_the_resort(() => {
    _ = feed(1, rides([6, 7, 8]))
    move_clock(each(0s, -1m))
    excuse()
    expect feed(2, "6\n8\n7\nturned\n7\n") == ["STOP 6", "STOP 8", "OPEN 7", "PASSED 7", "STOP 7"]
  })
}

test "an excuse changes nothing if no lap is running, even in a full bucket" {
  at_the_resort(() => {
    _ = feed(1, rides(List.filled_by(31, index => index)))
    expect feed(2, "7\n") == ["STOP 7"]
    wait(10m)
    before = read_file_bytes("memory")
    for pass in [7, 77] {
      expect staff("excuse memory {pass}") == ["{pass} has no lap to excuse"]
    }

    expect read_file_bytes("memory") == before
  })
}

fn strike_a_long_lap() {
  _ = run_command(patient_command(1), input: rides([7]))
  expect feed(2, "7\n") == ["STOP 7"]
}

test "whatever fails, an excuse is whole, and lasts once it or a second try has answered" {
  at_the_resort(() => {
    strike_a_long_lap()
    check_all_or_nothing("excuse memory 7", reads: ["suspects memory"])
  })
}

test "an excuse and a block at the same time both count" {
  at_the_resort(() => {
    strike_a_long_lap()
    (first, second) = each(("excuse", "block"), ("block", "excuse"))
    check_concurrent("{first} memory 7", "{second} memory 7", reads: ["suspects memory"], busy: [
      "locked",
    ])
  })
}
