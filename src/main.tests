import server/scenarios {
  CommandResult, HostProcess, main_host, move_clock, power_loss, remove_file, run_command,
  set_disk_fault, wait, write_file,
}
import ./scenes {
  at_the_resort, even_passes_page, feed, lane_command, lock_bucket_of, make_memory, send, signals,
  split_odds_from_evens, start_lane,
}

with scenarios

test "a lane prints each decision with its reason" {
  at_the_resort(() => {
    expect run_command(lane_command(1), input: "7\nturned\n7\n8\ncancel\n") == CommandResult {
      stdout: """
        09:00:00 lane 1 OPEN 7: no recent passage
        09:00:00 lane 1 PASSED 7: the turnstile turned. Good again at 09:10:01
        09:00:00 lane 1 STOP 7: went through lane 1, under a second ago, but the ride and descent take 10m. Handed back? Good again at 09:10:01
        09:00:00 lane 1 OPEN 8: no recent passage
        09:00:00 lane 1 CLOSE 8: canceled before the turnstile moved
        09:00:00 lane 1 FREE 8: that admission doesn't count

        """,
    }
  })
}

test "a pass that's handed back is caught at another lane" {
  at_the_resort(() => {
    (first, second) = (start_lane(1), start_lane(2))
    expect send(first, "7") == ["OPEN 7"]
    expect send(second, "7") == ["WAIT 7"]
    expect send(first, "turned") == ["PASSED 7"]
    expect send(second, "007") == ["STOP 7"]
    wait(10m)
    expect send(second, "7") == ["OPEN 7"]
  })
}

test "the lap that counts is that of the lift that was ridden" {
  at_the_resort(() => {
    _ = run_command("lane memory --number 9 --ride 1m --descent 1m", input: "7\nturned\n")
    wait(2m)
    expect feed(1, "7\nturned\n") == ["OPEN 7", "PASSED 7"]
  })
}

test "an open gate takes no second pass, and is closed when the input ends" {
  at_the_resort(() => {
    expect feed(1, "7\n8\n7\n") == ["OPEN 7", "WAIT 8", "WAIT 7", "CLOSE 7", "FREE 7"]
    expect feed(2, "7\nturned") == ["OPEN 7", "PASSED 7"]
  })
}

test "a lane carries on after input that makes no sense" {
  at_the_resort(() => {
    expect feed(
      1,
      "turned\ncancel\n\n-7\nski\n1000000000000000000\n 999999999999999999\r\nturned\n",
    )
      == [
        "NOTE",
        "NOTE",
        "WAIT",
        "WAIT",
        "WAIT",
        "OPEN 999999999999999999",
        "PASSED 999999999999999999",
      ]
  })
}

test "a lane doesn't start on a wrong file or option" {
  at_the_resort(() => {
    write_file("memory", "season tickets")
    expect run_command(lane_command(1))
      == CommandResult { exit_code: 1, stderr: "liftgate: that file isn't a liftgate memory\n" }
    expect run_command("lane other --number 1 --ride 0s --descent 4m").exit_code == 2
    expect run_command("lane other --number 0 --ride 6m --descent 4m").exit_code == 2
  })
}

test "a gate whose turnstile never moves closes by itself, and the skier loses nothing" {
  at_the_resort(() => {
    (first, second) = (start_lane(1), start_lane(2))
    expect send(first, "7") == ["OPEN 7"]
    wait(9s)
    expect send(first, "7") == ["WAIT 7"]  // This doesn't extend the gate's time.
    wait(2s)
    expect signals(first.stdout())[2..] == ["CLOSE 7", "FREE 7"]
    expect send(first, "turned") == ["NOTE"]
    expect send(second, "7") == ["OPEN 7"]
  })
}

test "a line that's half read when the gate closes isn't lost" {
  at_the_resort(() => {
    lane = start_lane(1)
    expect send(lane, "7") == ["OPEN 7"]
    lane.type_text("12")
    wait(11s)
    expect send(lane, "34") == ["OPEN 1234"]
  })
}

test "a turn that came while the lane was frozen still counts" {
  at_the_resort(() => {
    lane = start_lane(1)
    expect send(lane, "7") == ["OPEN 7"]
    main_host().pause(1m)
    lane.type_text("8\nturned\n")
    wait(2m)
    expect signals(lane.stdout()) == ["OPEN 7", "WAIT 8", "PASSED 7"]
  })
}

test "a jump of the clock doesn't close a gate, or open a second" {
  at_the_resort(() => {
    (first, second) = (start_lane(1), start_lane(2))
    expect send(first, "7") == ["OPEN 7"]
    move_clock(each(1h, -1h))
    expect send(second, "7") == ["WAIT 7"]
    expect send(first, "turned") == ["PASSED 7"]
  })
}

test "a lane that's killed holds its pass only until its gate's time is up" {
  at_the_resort(() => {
    (first, second) = (start_lane(1), start_lane(2))
    expect send(first, "7") == ["OPEN 7"]
    first.signal(:kill)
    expect send(second, "7") == ["WAIT 7"]
    wait(10s)
    expect send(second, "7") == ["OPEN 7"]
  })
}

test "a lane whose skier's bucket is locked serves others, and records the turn later" {
  at_the_resort(() => {
    split_odds_from_evens()
    lane = start_lane(1)
    expect send(lane, "8") == ["OPEN 8"]
    lock = lock_bucket_of(8)
    expect send(lane, "turned") == ["NOTE 8"]
    expect send(lane, "7\nturned", 2) == ["OPEN 7", "PASSED 7"]
    expect send(lane, "10") == ["WAIT 10"]
    if each(false, true) { lane.close_input() }
    wait(1m)
    lock.unlock()

    wait(1s)
    expect signals(lane.stdout()).last() == "PASSED 8"
    expect feed(2, "8\n") == ["STOP 8"]
  })
}

test "a lane that owes two outcomes records each as soon as its own bucket is free" {
  at_the_resort(() => {
    split_odds_from_evens()
    lane = start_lane(1)
    expect send(lane, "8") == ["OPEN 8"]
    evens = lock_bucket_of(8)
    expect send(lane, "turned\n7", 2) == ["NOTE 8", "OPEN 7"]
    odds = lock_bucket_of(7)
    is_canceled = each(false, true)
    if is_canceled {
      expect send(lane, "cancel", 2) == ["CLOSE 7", "NOTE 7"]
    } else {
      expect send(lane, "turned") == ["NOTE 7"]
    }

    is_ending = each(false, true)
    if is_ending { lane.close_input() }
    for pass in each([7, 8], [8, 7]) {
      wait(1m)
      if pass == 8 { evens.unlock() } else { odds.unlock() }
      wait(1s)
      (word, next) = if pass == 7 and is_canceled { ("FREE", "OPEN") } else { ("PASSED", "STOP") }
      expect signals(lane.stdout()).last() == "{word} {pass}"
      expect feed(2, "{pass}\n")[0] == "{next} {pass}"
    }

    expect lane.exit_code() == if is_ending { 0 } else { none }
  })
}

test "a lane whose gate has stopped listening frees its pass, and exits" {
  at_the_resort(() => {
    lane = start_lane(1)
    lane.close_output()
    lane.type_text("7\n")
    expect lane.wait_for_exit(1s) == 1
    expect feed(2, "7\nturned\n") == ["OPEN 7", "PASSED 7"]
  })
}

test "a lane reports a failing disk, and works again once it's mended" {
  at_the_resort(() => {
    lane = start_lane(1)
    expect send(lane, "7") == ["OPEN 7"]
    set_disk_fault(:full)
    expect send(lane, "turned") == ["FAULT 7"]
    expect send(lane, "8") == ["FAULT 8"]
    set_disk_fault(:ok)
    wait(1s)
    expect signals(lane.stdout())[3..] == ["PASSED 7"]
    expect send(lane, "9\nturned", 2) == ["OPEN 9", "PASSED 9"]
    lane.close_input()
    expect lane.wait_for_exit(1s) == 1
  })
}

// Lets this many calls to the disk through, and fails the next.
fn fail_one_call(skipped: Int) {
  main_host().edit_disk(disk => { disk.failing_calls = [skipped] })
}

test "a turn counts, whichever of its calls to the disk fails" {
  at_the_resort(() => {
    lane = start_lane(1)
    expect send(lane, "7") == ["OPEN 7"]
    fail_one_call(each(0..7))  // It opens, reads twice, locks, reads, writes and syncs.
    lane.type_text("turned\n")
    wait(1m)
    expect signals(lane.stdout()) == ["OPEN 7", "FAULT 7", "PASSED 7"]
    power_loss()
    expect feed(2, "7\n") == ["STOP 7"]
  })
}

// Returns a lane whose writes have been failing since pass 7 turned its turnstile.
fn lane_with_unsaved_turn() -> HostProcess {
  lane = start_lane(1)
  expect send(lane, "7") == ["OPEN 7"]
  set_disk_fault(:full)
  expect send(lane, "turned") == ["FAULT 7"]
  lane
}

test "a turn that can't be saved holds its pass, but not its bucket, until the disk is mended" {
  at_the_resort(() => {
    lane = lane_with_unsaved_turn()
    if each(false, true) { lane.close_input() }
    wait(1m)
    lane.signal(:stop)
    set_disk_fault(:ok)
    expect feed(2, "7\n8\nturned\n") == ["WAIT 7", "OPEN 8", "PASSED 8"]
    lane.signal(:cont)
    wait(1s)
    expect signals(lane.stdout()) == ["OPEN 7", "FAULT 7", "PASSED 7"]
    expect feed(2, "7\n") == ["STOP 7"]
    wait(9m)  // The lap began at the turn, and not when that was saved.
    expect feed(2, "7\nturned\n") == ["OPEN 7", "PASSED 7"]
  })
}

test "a turn that's never saved holds its pass for the whole lap, and no longer" {
  at_the_resort(() => {
    lane = lane_with_unsaved_turn()
    lane.close_input()
    wait(9m + 58s)
    expect feed(2, "7\n") == ["WAIT 7"]
    expect lane.wait_for_exit(3s) == 1
    expect signals(lane.stdout()) == ["OPEN 7", "FAULT 7", "FAULT 7"]
    set_disk_fault(:ok)
    expect feed(2, "7\nturned\n") == ["OPEN 7", "PASSED 7"]
  })
}

test "a cancel that can't be saved holds its pass only until its gate's time is up" {
  at_the_resort(() => {
    lane = start_lane(1)
    expect send(lane, "7") == ["OPEN 7"]
    set_disk_fault(:full)
    expect send(lane, "cancel", 2) == ["CLOSE 7", "FAULT 7"]
    set_disk_fault(:ok)
    expect feed(2, "7\n") == ["WAIT 7"]
    wait(10s)
    expect feed(2, "7\nturned\n") == ["OPEN 7", "PASSED 7"]
  })
}

test "a turn isn't saved to a file that has been removed, but to the next one" {
  at_the_resort(() => {
    lane = start_lane(1)
    expect send(lane, "7") == ["OPEN 7"]
    remove_file("memory")
    expect send(lane, "turned") == ["FAULT 7"]
    make_memory()
    wait(1s)
    expect signals(lane.stdout()).last() == "PASSED 7"
    expect feed(2, "7\n") == ["STOP 7"]
  })
}

test "a running lane doesn't quietly start afresh when the file is removed" {
  at_the_resort(() => {
    lane = start_lane(1)
    expect send(lane, "7\nturned", 2) == ["OPEN 7", "PASSED 7"]
    remove_file("memory")
    expect send(lane, "7") == ["FAULT 7"]
    make_memory()
    expect send(lane, "7") == ["OPEN 7"]
  })
}

test "check names a bucket that stays locked, and counts the others" {
  at_the_resort(() => {
    split_odds_from_evens()
    _lock = lock_bucket_of(8)
    expect run_command("check memory").stdout.lines() == [
      "16 passes with a passage, in 1 bucket, at most 1 split deep",
      "page {even_passes_page} is locked, so it wasn't checked",
    ]
  })
}

test "show gives up on a bucket that stays locked" {
  at_the_resort(() => {
    make_memory()
    _lock = lock_bucket_of(7)
    expect run_command("show memory 7") == CommandResult {
      exit_code: 1,
      stderr: "liftgate: a lane is keeping part of the memory locked\n",
    }
  })
}
