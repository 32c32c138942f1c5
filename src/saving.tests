// Real lanes whose turns and cancels meet a locked bucket, a failing disk or a removed file.
import server/scenarios { HostProcess, main_host, power_loss, remove_file, set_disk_fault, wait }
import ./scenes {
  admit_and_cancel, at_the_resort, feed, full_lines, headlines, lock_bucket_of, make_memory, send,
  split_odds_from_evens, start_lane, start_lift,
}

with scenarios

test "a lane whose skier's bucket is locked serves others, and records the turn later" {
  at_the_resort(() => {
    split_odds_from_evens()
    lane = start_lane(1)
    expect send(lane, "8") == ["OPEN 8"]
    lock = lock_bucket_of(8)
    expect send(lane, "turned") == ["NOTE 8"]
    expect send(lane, "7\nturned", 2) == ["OPEN 7", "PASSED 7"]
    expect send(lane, "10") == ["WAIT 10"]
    if each(false, true) { lane.close_input() }
    wait(1m)
    lock.unlock()

    wait(1s)
    expect headlines(lane.stdout()).last() == "PASSED 8"
    expect feed(2, "8\n") == ["STOP 8"]
  })
}

test "a lane that owes two outcomes records each as soon as its own bucket is free" {
  at_the_resort(() => {
    split_odds_from_evens()
    lane = start_lane(1)
    expect send(lane, "8") == ["OPEN 8"]
    evens = lock_bucket_of(8)
    expect send(lane, "turned\n7", 2) == ["NOTE 8", "OPEN 7"]
    odds = lock_bucket_of(7)
    is_canceled = each(false, true)
    if is_canceled {
      expect send(lane, "cancel", 2) == ["CLOSE 7", "NOTE 7"]
    } else {
      expect send(lane, "turned") == ["NOTE 7"]
    }

    is_ending = each(false, true)
    if is_ending { lane.close_input() }
    for pass in each([7, 8], [8, 7]) {
      wait(1m)
      if pass == 8 { evens.unlock() } else { odds.unlock() }
      wait(1s)
      (word, next) = if pass == 7 and is_canceled { ("FREE", "OPEN") } else { ("PASSED", "STOP") }
      expect headlines(lane.stdout()).last() == "{word} {pass}"
      expect feed(2, "{pass}\n")[0] == "{next} {pass}"
    }

    expect lane.exit_code() == if is_ending { 0 } else { none }
  })
}

test "a lane reports a failing disk, and works again once it's mended" {
  at_the_resort(() => {
    lane = start_lane(1)
    expect send(lane, "7") == ["OPEN 7"]
    set_disk_fault(:full)
    expect send(lane, "turned") == ["FAULT 7"]
    expect send(lane, "8") == ["FAULT 8"]
    set_disk_fault(:ok)
    wait(1s)
    expect headlines(lane.stdout())[3..] == ["PASSED 7"]
    expect send(lane, "9\nturned", 2) == ["OPEN 9", "PASSED 9"]
    lane.close_input()
    expect lane.wait_for_exit(1s) == 1
  })
}

// Lets this many calls to the disk through, and fails the next.
fn fail_one_call(skipped: Int) {
  main_host().edit_disk(disk => { disk.failing_calls = [skipped] })
}

test "a turn counts, whichever of its calls to the disk fails" {
  at_the_resort(() => {
    lane = start_lane(1)
    expect send(lane, "7") == ["OPEN 7"]
    fail_one_call(each(0..7))  // It opens, reads twice, locks, reads, writes and syncs.
    lane.type_text("turned\n")
    wait(1m)
    expect headlines(lane.stdout()) == ["OPEN 7", "FAULT 7", "PASSED 7"]
    power_loss()
    expect feed(2, "7\n") == ["STOP 7"]
  })
}

// Returns a lane whose writes have been failing since pass 7 turned its turnstile.
fn lane_with_unsaved_turn() -> HostProcess {
  lane = start_lane(1)
  expect send(lane, "7") == ["OPEN 7"]
  set_disk_fault(:full)
  expect send(lane, "turned") == ["FAULT 7"]
  lane
}

test "a turn that can't be saved holds its pass, but not its bucket, until the disk is mended" {
  at_the_resort(() => {
    lane = lane_with_unsaved_turn()
    if each(false, true) { lane.close_input() }
    wait(1m)
    lane.signal(:stop)
    set_disk_fault(:ok)
    expect feed(2, "7\n8\nturned\n") == ["WAIT 7", "OPEN 8", "PASSED 8"]
    lane.signal(:cont)
    wait(1s)
    expect headlines(lane.stdout()) == ["OPEN 7", "FAULT 7", "PASSED 7"]
    expect feed(2, "7\n") == ["STOP 7"]
    wait(9m)  // The lap began at the turn, and not when that was saved.
    expect feed(2, "7\nturned\n") == ["OPEN 7", "PASSED 7"]
  })
}

test "a turn that's never saved holds its pass for the whole lap, and no longer" {
  at_the_resort(() => {
    lane = lane_with_unsaved_turn()
    lane.close_input()
    wait(9m + 58s)
    expect feed(2, "7\n") == ["WAIT 7"]
    expect lane.wait_for_exit(3s) == 1
    expect headlines(lane.stdout()) == ["OPEN 7", "FAULT 7", "FAULT 7"]
    set_disk_fault(:ok)
    expect feed(2, "7\nturned\n") == ["OPEN 7", "PASSED 7"]
  })
}

test "a cancel that can't be saved holds its pass only until its gate's time is up" {
  at_the_resort(() => {
    lane = start_lane(1)
    expect send(lane, "7") == ["OPEN 7"]
    set_disk_fault(:full)
    expect send(lane, "cancel", 2) == ["CLOSE 7", "FAULT 7"]
    set_disk_fault(:ok)
    expect feed(2, "7\n") == ["WAIT 7"]
    wait(10s)
    expect feed(2, "7\nturned\n") == ["OPEN 7", "PASSED 7"]
  })
}

test "a turn isn't saved to a file that has been removed, but to the next one" {
  at_the_resort(() => {
    lane = start_lane(1)
    expect send(lane, "7") == ["OPEN 7"]
    remove_file("memory")
    expect send(lane, "turned") == ["FAULT 7"]
    make_memory()
    wait(1s)
    expect headlines(lane.stdout()).last() == "PASSED 7"
    expect feed(2, "7\n") == ["STOP 7"]
  })
}

test "a turn's FAULT says whether its pass is held, and another follows when its lap is over" {
  at_the_resort(() => {
    lane = start_lift(1s)
    is_late = each(false, true)
    if is_late { admit_and_cancel(lane, 7) } else { expect send(lane, "7") == ["OPEN 7"] }
    earlier = lane.stdout().lines().size
    remove_file("memory")
    lane.type_text("turned 7\n")
    lane.close_input()
    for pause in [100ms, 1800ms] {
      wait(pause)
      expect headlines(lane.stdout())[earlier..] == ["FAULT 7"]
    }

    expect lane.wait_for_exit(300ms) == 1

    effect = if is_late { "but may be admitted" } else { "and is held" }
    help = "Call for help: \"memory\": no such file or folder"
    expect full_lines(lane.stdout())[earlier..] == [
      "FAULT 7: went through, {effect} until that's recorded. {help}",
      "FAULT 7: its lap is over, and may never have been recorded. {help}",
    ]
  })
}

test "a running lane doesn't quietly start afresh when the file is removed" {
  at_the_resort(() => {
    lane = start_lane(1)
    expect send(lane, "7\nturned", 2) == ["OPEN 7", "PASSED 7"]
    remove_file("memory")
    expect send(lane, "7") == ["FAULT 7"]
    make_memory()
    expect send(lane, "7") == ["OPEN 7"]
  })
}
