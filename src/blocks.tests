// The staff block and unblock passes, while real lanes work.
import server/scenarios { check_all_or_nothing, power_loss, read_file_bytes, run_command, wait }
import ./scenes {
  at_the_resort, feed, fill_bucket_with_blocks, lane_command, lock_bucket_of, make_memory, rides,
  send, showings, staff, start_lane, stop_count,
}

with scenarios

const reason = "this pass is blocked. Please go to the ticket office"

test "a pass that was never seen can be blocked twice, and one unblock frees it" {
  at_the_resort(() => {
    make_memory()
    expect staff("unblock memory 7") == ["7 is not blocked"]
    for _ in 0..2 { expect staff("block memory 007") == ["7 is blocked"] }
    lane = run_command(lane_command(1), input: "7\n")
    expect lane.stdout.cut(' ').1 == "lane 1 BLOCKED 7: {reason}\n" and lane.exit_code == 0
    expect staff("show memory 7") == ["7 can't ride: {reason}"]
    expect staff("unblock memory 7") == ["7 is not blocked"]
    expect feed(1, rides([7])) == ["OPEN 7", "PASSED 7"]
  })
}

test "a block outlasts a power cut, three days and 5,000 other skiers" {
  set_time_limit(120s)
  at_the_resort(() => {
    make_memory()
    _ = staff("block memory 7")
    power_loss()
    wait(72h, jumps: 4)
    for first in 100..5100 by 100 {
      crowd = feed(1, rides(List.filled_by(100, index => first + index)))
      expect crowd.count(line => line.starts_with("PASSED")) == 100
    }

    expect feed(1, "7\n") == ["BLOCKED 7"]
    _ = staff("unblock memory 7")
    expect staff("suspects memory").is_empty()
    expect feed(1, rides([7])) == ["OPEN 7", "PASSED 7"]
  })
}

test "an admission runs its course after a block, and doesn't lift it" {
  at_the_resort(() => {
    (first, second) = (start_lane(1), start_lane(2))
    expect send(first, "7") == ["OPEN 7"]
    _ = staff("block memory 7")
    expect send(first, "7") == ["WAIT 7"]
    expect send(second, "7") == ["BLOCKED 7"]
    if each(false, true) { expect send(first, "cancel", 2) == ["CLOSE 7", "FREE 7"] }
    expect send(first, "turned 7") == ["PASSED 7"]
    expect send(second, "7") == ["BLOCKED 7"]
    expect staff("suspects memory") == ["7: 0 strikes, blocked"]
    _ = staff("unblock memory 7")
    expect stop_count(second, 7) == "1 strike"
  })
}

test "a block outranks a dead lane's gate, but not a locked bucket" {
  at_the_resort(() => {
    lane = start_lane(1)
    expect send(lane, "7") == ["OPEN 7"]
    lane.signal(:kill)
    _ = staff("block memory 7")
    expect feed(2, "7\n") == ["BLOCKED 7"]
    _lock = lock_bucket_of(7)
    expect feed(2, "7\n") == ["WAIT 7"]
  })
}

test "a kill or a power cut lifts no block, even if the bucket is being split" {
  set_time_limit(120s)
  at_the_resort(() => {
    fill_bucket_with_blocks()
    reads = [77, 7, 8].map(pass => "show memory {pass}")
    check_all_or_nothing("block memory 77", reads: reads, except: [:error])
  })
}

// As in faults.tests, the power cut comes last. The general check would object to the lost pages of
// a split whose sync failed, though nothing leads to them.
test "a disk error during a split lifts no block, and a block that's tried again lasts" {
  set_time_limit(120s)
  at_the_resort(() => {
    fill_bucket_with_blocks()
    ran = simulate(except: [:power_loss], () => run_command("block memory 77"))
    if ran.stdout == "" { _ = staff("block memory 77") }
    power_loss()
    blocked = List.filled_by(31, index => index) + [77]
    expect feed(1, showings(blocked)) == blocked.map(pass => "BLOCKED {pass}")
  })
}

test "a block lasts even if the memory's maker was killed before it had finished" {
  at_the_resort(() => {
    _ = simulate(only: [:crash], () => run_command(lane_command(1)))
    if read_file_bytes("memory") is none { return }
    _ = staff("block memory 7")
    power_loss()
    expect feed(1, "7\n") == ["BLOCKED 7"]
  })
}

test "whatever fails, an unblock is whole, and lasts once it's reported" {
  at_the_resort(() => {
    make_memory()
    _ = staff("block memory 7")
    check_all_or_nothing("unblock memory 7", reads: ["show memory 7"])
  })
}
