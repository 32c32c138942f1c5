// The ticket office forgets returned cards, while real lanes work.
import sim
import tasks
import server/scenarios {
  CommandResult, check_all_or_nothing, check_concurrent, move_clock, power_loss, read_file_bytes,
  run_command, wait,
}
import ./scenes {
  admit_and_cancel, at_the_resort, feed, hand_back, headlines, lane_command, lock_bucket_of, rides,
  send, staff, start_lane, stop_count, wait_for_start,
}

with scenarios

// Pass 7 has two strikes, and its latest lap ended an hour ago. It's then just after 10:20.
fn with_returned_card(scene: fn()) {
  at_the_resort(() => {
    for _ in 0..2 {
      _ = hand_back(7)
      move_clock(10m)
    }

    move_clock(1h)
    expect staff("suspects memory") == ["7: 2 strikes"]
    scene()
  })
}

fn forget(pass: Int) {
  expect staff("forget memory {pass}") == ["{pass} is forgotten"]
}

fn expect_forgotten() {
  expect staff("show memory 7") == ["7 can ride: no recent passage"]
}

fn expect_kept(why: Str) {
  before = read_file_bytes("memory")
  expect run_command("forget memory 7")
    == CommandResult { exit_code: 1, stderr: "liftgate: can't forget 7: {why}\n" }
  expect read_file_bytes("memory") == before
}

test "a forgotten pass is like one that was never seen" {
  with_returned_card(() => {
    expect staff("forget memory 007") == ["7 is forgotten"]
    expect staff("suspects memory").is_empty()
    expect_forgotten()
    expect staff("check memory")[0].starts_with("0 passes with a passage")
  })
}

test "running lanes know nothing of a forgotten pass, and its next strike is its first" {
  with_returned_card(() => {
    (first, second) = (start_lane(1), start_lane(2))
    for lane in [first, second] { wait_for_start(lane) }
    forget(7)
    expect send(first, "7\nturned", 2) == ["OPEN 7", "PASSED 7"]
    expect first.stdout().contains("OPEN 7: no recent passage\n")
    expect stop_count(second, 7) == "1 strike"
    expect staff("suspects memory") == ["7: 1 strike"]
  })
}

test "forget gives its usual answer for a pass that was never seen, or is already forgotten" {
  with_returned_card(() => {
    forget(12)
    expect staff("suspects memory") == ["7: 2 strikes"]
    for _ in 0..2 { forget(7) }
  })
}

test "forgetting a pass leaves another's passage and strike" {
  with_returned_card(() => {
    _ = hand_back(8)
    move_clock(11m)
    forget(7)
    expect staff("suspects memory") == ["8: 1 strike"]
    expect staff("show memory 8") == ["8 can ride: last went through lane 1, 11m ago (1 strike)"]
    expect staff("check memory")[0].starts_with("1 pass with a passage")
  })
}

test "forget leaves a pass its strikes if its bucket stays locked" {
  with_returned_card(() => {
    lock = lock_bucket_of(7)
    ran = run_command("forget memory 7")
    expect ran.exit_code == 1 and ran.stdout == ""
    lock.unlock()
    expect staff("suspects memory") == ["7: 2 strikes"]
  })
}

test "a blocked pass is only forgotten once it's unblocked" {
  with_returned_card(() => {
    _ = staff("block memory 7")
    expect_kept("it's blocked. Unblock it first")
    expect feed(1, "7\n") == ["BLOCKED 7"]
    _ = staff("unblock memory 7")
    forget(7)
    expect_forgotten()
  })
}

test "a pass is only forgotten once its lap is over or excused" {
  with_returned_card(() => {
    _ = hand_back(7)
    wait(10m - 2s)
    expect_kept("its lap is still running. Excuse it first, or try again at 10:30:01")
    expect feed(2, "7\n") == ["STOP 7"]
    if each(false, true) { _ = staff("excuse memory 7") } else { wait(2s) }
    forget(7)
    expect_forgotten()
  })
}

test "a pass is only forgotten once its gate has closed, even if the lane is frozen" {
  with_returned_card(() => {
    lane = start_lane(1)
    expect send(lane, "7") == ["OPEN 7"]
    lane.signal(:stop)
    wait(each(1s, 1m))
    expect_kept("a gate has just opened for it. Try again once that lane has finished")
    lane.signal(:cont)
    wait(10s)
    forget(7)
    expect_forgotten()
  })
}

test "a pass is only forgotten once a dead lane's gate has had its time" {
  with_returned_card(() => {
    lane = start_lane(1)
    expect send(lane, "7") == ["OPEN 7"]
    lane.signal(:kill)
    expect_kept("lane 1's gate may be open for it. Try again at 10:20:11")
    wait(10s)
    forget(7)
    expect_forgotten()
  })
}

test "a late turn that's saved after its pass is forgotten counts, and brings back no strikes" {
  with_returned_card(() => {
    lane = start_lane(1)
    admit_and_cancel(lane, 7)
    lock = lock_bucket_of(7)
    expect send(lane, "turned 7") == ["NOTE 7"]
    lane.signal(:stop)
    lock.unlock()
    forget(7)
    lane.signal(:cont)
    wait(1s)
    expect headlines(lane.stdout()).last() == "PASSED 7"
    expect stop_count(start_lane(2), 7) == "1 strike"
  })
}

test "a pass that's forgotten among 5,000 skiers stays so after a power cut" {
  set_time_limit(120s)
  with_returned_card(() => {
    for first in 100..5100 by 100 {
      (crowd, _) = tasks.all(
        () => feed(1, rides(List.filled_by(100, index => first + index))),
        () => {
          if first == 2600 { forget(7) }
        },
      )
      expect crowd.count(line => line.starts_with("PASSED")) == 100
    }

    power_loss()
    expect staff("suspects memory").is_empty()
    expect staff("check memory")[0].starts_with("5,000 passes with a passage")
    expect run_command(lane_command(1), input: "7\n").stdout.contains("OPEN 7: no recent passage\n")
  })
}

test "whatever fails, forgetting is whole, and lasts once it or a second try has answered" {
  with_returned_card(() => {
    _ = hand_back(8)
    check_all_or_nothing("forget memory 7", reads: ["suspects memory", "check memory"])
  })
}

// The next new pass has to split the first bucket.
fn fill_bucket() { _ = feed(1, rides(List.filled_by(30, index => 100 + index))) }

test "a split brings back no forgotten pass, however they overlap or are cut off" {
  set_time_limit(120s)
  with_returned_card(() => {
    fill_bucket()
    (printed, ran) = simulate(
      only: [:slow, :crash, :power_loss],
      () => tasks.all(() => feed(1, rides([77])), () => run_command("forget memory 7")),
    )
    power_loss()
    if ran.stdout != "" { expect_forgotten() }
    if printed.has("PASSED 77") { expect staff("show memory 77")[0].contains("went through") }
  })
}

test "a block that's given while its pass is being forgotten isn't lost" {
  with_returned_card(() => {
    (first, second) = each(("forget", "block"), ("block", "forget"))
    check_concurrent("{first} memory 7", "{second} memory 7", reads: ["suspects memory"], busy: [
      "keeping",
    ])
  })
}

test "a passage that's saved while its pass is being forgotten isn't lost" {
  with_returned_card(() => {
    sim.set_max_delay(100ms)  // A lane rightly gives up on a bucket that's locked for 2 seconds.
    (printed, ran) = simulate(
      only: [],
      () => tasks.all(() => feed(1, rides([7])), () => run_command("forget memory 7")),
    )
    expect printed == ["OPEN 7", "PASSED 7"]
    expect stop_count(start_lane(2), 7) == if ran.exit_code == 0 { "1 strike" } else { "3 strikes" }
  })
}
