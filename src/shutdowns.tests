// Asks real lanes to shut down, by SIGTERM, Ctrl-C and SIGHUP.
import unix { SignalKind }
import server/scenarios { set_disk_fault, wait }
import ./scenes {
  admit_and_cancel, at_the_resort, feed, full_lines, headlines, lock_bucket_of, send,
  split_odds_from_evens, start_lane, wait_for_start,
}

with scenarios

test "a lane that's shut down closes its gate, and frees the pass" {
  at_the_resort(() => {
    lane = start_lane(1)
    expect send(lane, "7") == ["OPEN 7"]
    lane.signal(each(:term, :int))
    code = lane.wait_for_exit(1s)
    expect headlines(lane.stdout()) == ["OPEN 7", "CLOSE 7", "FREE 7"] and code == 0
    expect feed(2, "7\nturned\n") == ["OPEN 7", "PASSED 7"]
  })
}

test "a lane that's shut down saves a postponed turn, however long that takes" {
  at_the_resort(() => {
    lane = start_lane(1)
    expect send(lane, "7") == ["OPEN 7"]
    lock = lock_bucket_of(7)
    expect send(lane, "turned") == ["NOTE 7"]
    if each(false, true) { lane.close_input() }
    wait(1s)
    lane.signal(:term)
    expect lane.wait_for_exit(1m) is none
    lock.unlock()
    expect lane.wait_for_exit(1s) == 0
    expect headlines(lane.stdout()) == ["OPEN 7", "NOTE 7", "PASSED 7"]
    expect feed(2, "7\n") == ["STOP 7"]
  })
}

test "a lane that's shut down counts a turn that's waiting, and admits nobody else" {
  at_the_resort(() => {
    lane = start_lane(1)
    expect send(lane, "7") == ["OPEN 7"]
    (input, answers) = each(
      ("turned\n", "PASSED 7"),
      ("8\nturned 7\n7\n8\nturned\n", "WAIT 8, PASSED 7, WAIT 7, WAIT 8, NOTE"),
      ("cancel\n8\nturned 7\n", "CLOSE 7, FREE 7, WAIT 8, PASSED 7"),
    )
    lane.signal(:stop)
    lane.type_text(input)
    lane.signal(:term)
    wait(each(1s, 1m))
    lane.signal(:cont)
    expect lane.wait_for_exit(1s) == 0
    expect headlines(lane.stdout())[1..].join(", ") == answers
    expect feed(2, "7\n8\nturned\n") == ["STOP 7", "OPEN 8", "PASSED 8"]
  })
}

test "a pass that's waiting for its bucket when the lane is shut down gets WAIT, and loses nothing" {
  at_the_resort(() => {
    lane = start_lane(1, "--lock-wait 1h")
    wait_for_start(lane)
    lock = lock_bucket_of(7)
    lane.type_text("7\nturned\n")
    wait(1s + 30ms * each(0..4))
    lane.signal(:term)
    if each(false, true) { lock.unlock() }
    expect lane.wait_for_exit(1s) == 0
    lock.unlock()
    expect headlines(lane.stdout())[1..] == ["WAIT 7", "NOTE"]
    expect feed(2, "7\nturned\n") == ["OPEN 7", "PASSED 7"]
  })
}

test "a lane that's shutting down sends a skier elsewhere, and hears no turn after its CLOSE" {
  at_the_resort(() => {
    split_odds_from_evens()
    (first, third) = (start_lane(1), start_lane(3))
    expect send(first, "7") == ["OPEN 7"]
    lock = lock_bucket_of(7)
    third.type_text("9\n")
    wait(1s)
    third.signal(:term)
    expect third.wait_for_exit(1s) == 0
    expect full_lines(third.stdout()) == ["WAIT 9: this lane is shutting down. Use another lane"]

    first.signal(:term)
    wait(500ms)
    first.type_text("turned 7\n")
    wait(500ms)
    expect headlines(first.stdout()) == ["OPEN 7", "CLOSE 7"]
    lock.unlock()
    expect first.wait_for_exit(1s) == 0
    expect headlines(first.stdout())[2..] == ["FREE 7"]
    expect feed(2, "7\n")[0] == "OPEN 7"
  })
}

test "a lane that's shut down outwaits a failing disk" {
  at_the_resort(() => {
    lane = start_lane(1)
    expect send(lane, "7") == ["OPEN 7"]
    set_disk_fault(:full)
    expect send(lane, "turned") == ["FAULT 7"]
    lane.signal(:term)
    expect lane.wait_for_exit(1m) is none
    set_disk_fault(:ok)
    expect lane.wait_for_exit(1s) == 1
    expect feed(2, "7\n") == ["STOP 7"]
  })
}

test "a lane that's shut down, and can't tell its gate, leaves the pass held" {
  at_the_resort(() => {
    lane = start_lane(1)
    expect send(lane, "7") == ["OPEN 7"]
    lane.close_output()
    lane.signal(:int)
    expect lane.wait_for_exit(1s) == 1
    expect feed(2, "7\n") == ["WAIT 7"]
  })
}

test "a second signal gives up, with one FAULT for each pass that's owed anything" {
  at_the_resort(() => {
    lane = start_lane(1)
    admit_and_cancel(lane, 6)
    expect send(lane, "7") == ["OPEN 7"]
    _lock = lock_bucket_of(7)
    (input, answers) = each(
      ("turned\n", "NOTE 7, FAULT 7"),
      ("", "CLOSE 7, NOTE 7, FAULT 7"),
      ("cancel\nturned 7\n", "CLOSE 7, NOTE 7, NOTE 7, FAULT 7"),
      ("turned 6\nturned 7\n", "NOTE 6, NOTE 7, FAULT 6, FAULT 7"),
    )
    lane.type_text(input)
    wait(5s)
    lane.signal(each(:term, :int))
    expect lane.wait_for_exit(10s) is none
    lane.signal(each(:term, :int))
    expect lane.wait_for_exit(1s) == 1
    expect headlines(lane.stdout())[4..].join(", ") == answers
  })
}

test "a second signal's FAULT says whether it's a turn or a cancel that may be lost" {
  at_the_resort(() => {
    split_odds_from_evens()
    lane = start_lane(1)
    expect send(lane, "7") == ["OPEN 7"]
    _lock = lock_bucket_of(7)
    has_turned = each(false, true)
    lane.type_text(if has_turned { "turned\n9\n" } else { "cancel\n" })
    wait(5s)
    lane.signal(:term)
    wait(1s)
    lane.signal(:term)
    expect lane.wait_for_exit(1s) == 1

    printed = full_lines(lane.stdout())
    help = "Call for help: a second signal stopped the lane"
    if has_turned {
      expect printed[1..] == [
        "NOTE 7: another lane is holding up this pass's record, which will be written later",
        "WAIT 9: another lane is holding up this pass's record. Show the pass again",
        "FAULT 7: went through, but that may not be recorded. {help}",
      ]
    } else {
      expect printed.last() == "FAULT 7: the pass may be held until this gate's time is up. {help}"
    }
  })
}

test "a second signal doesn't sit out --lock-wait, but the gate still closes" {
  at_the_resort(() => {
    lane = start_lane(1, "--lock-wait 1h")
    admit_and_cancel(lane, 6)
    expect send(lane, "7") == ["OPEN 7"]
    _lock = lock_bucket_of(7)
    lane.type_text("turned 6\n")
    wait(1s)
    lane.signal(:term)
    wait(each(60ms, 5s))
    lane.signal(:term)
    expect lane.wait_for_exit(1s) == 1
    expect headlines(lane.stdout())[4..] == ["CLOSE 7", "FAULT 6", "FAULT 7"]
  })
}

test "a second signal changes nothing for a lane that has nothing to wait for" {
  at_the_resort(() => {
    lane = start_lane(1)
    expect send(lane, "7") == ["OPEN 7"]
    lane.signal(:stop)
    lane.type_text("turned\n")
    lane.signal(:term)
    lane.signal(:int)
    lane.signal(:cont)
    expect lane.wait_for_exit(1s) == 0
    expect headlines(lane.stdout()) == ["OPEN 7", "PASSED 7"]
  })
}

test "a lane that's hung up on twice closes its gate, and waits to save a postponed turn" {
  at_the_resort(() => {
    split_odds_from_evens()
    lane = start_lane(1)
    expect send(lane, "7") == ["OPEN 7"]
    odds = lock_bucket_of(7)
    expect send(lane, "turned\n8", 2) == ["NOTE 7", "OPEN 8"]
    for _ in 0..2 {
      lane.signal(:hup)
      expect lane.wait_for_exit(1s) is none
    }

    expect headlines(lane.stdout())[3..] == ["CLOSE 8", "FREE 8"]
    odds.unlock()
    expect lane.wait_for_exit(1s) == 0
    expect headlines(lane.stdout())[5..] == ["PASSED 7"]
    expect feed(2, "7\n") == ["STOP 7"]
  })
}

table Request | signal: SignalKind {
  term        | :term
  ctrl_c      | :int
  hangup      | :hup
}

type Requests = List<Request> where it.size <= 4

test "only a SIGTERM or Ctrl-C after an earlier signal makes a lane give up a turn" (
  first: Request,
  later: Requests,
  has_input_ended: Bool,
) {
  at_the_resort(() => {
    lane = start_lane(1)
    expect send(lane, "7") == ["OPEN 7"]
    lock = lock_bucket_of(7)
    expect send(lane, "turned") == ["NOTE 7"]
    if has_input_ended { lane.close_input() }
    lane.signal(first.signal)
    expect lane.wait_for_exit(1s) is none
    for request in later {
      lane.signal(request.signal)
      expect lane.wait_for_exit(1s) == if request == :hangup { none } else { 1 }
      if request != :hangup {
        expect headlines(lane.stdout())[2..] == ["FAULT 7"]
        return
      }
    }

    lock.unlock()
    expect lane.wait_for_exit(1s) == 0
    expect feed(2, "7\n") == ["STOP 7"]
  })
}

type Skier = Int where 0 <= it < 3
type Line = show(Skier) | turned | named_turn(Skier) | cancel
type Lines = List<Line> where it.size <= 30

fn typed(line: Line) -> Text {
  match line {
    :show(pass) => "{pass}\n"
    :turned => "turned\n"
    :named_turn(pass) => "turned {pass}\n"
    :cancel => "cancel\n"
  }
}

// Returns who went through, at a lane that would only open its gate so many times.
fn riders(lines: [Line], openings: Int) -> Set<Int> {
  var gone = Set<Int>(), left = openings
  var open: Int? = none, closed: Int? = none
  for line in lines {
    match line {
      :show(pass) => if open is none and left > 0 and not gone.has(pass) {
        (open, left) = (pass, left - 1)
      }
      :turned => if open.take() is some(pass) { gone.add(pass) }
      :named_turn(pass) => {
        if open == pass or closed == pass { gone.add(pass) }
        if open == pass { open = none }
      }
      :cancel => closed = open.take() else closed
    }
  }

  gone
}

test "whenever a lane is shut down, it leaves no gate open and no turn unsaved" (
  lines: Lines,
  delay_ms: u8,
  is_locked: Bool,
  is_signal_late: Bool,
  request: Request,
  is_then_hung_up: Bool,
) {
  at_the_resort(() => {
    lane = start_lane(1)
    expect send(lane, "0") == ["OPEN 0"]
    lock = if is_locked { lock_bucket_of(0) } else { none }
    lane.type_text(lines.map(typed).join(""))
    wait(1ms * Int(delay_ms) + if is_signal_late { 2s } else { 0s })
    under_way = lane.stdout().lines().size  // This line may be on its way out already.
    lane.signal(request.signal)
    if is_then_hung_up { lane.signal(:hup) }
    wait(1s)
    if lock is some(held) { held.unlock() }
    expect lane.wait_for_exit(5s) == 0

    printed = headlines(lane.stdout())
    var openings = 0
    for index, line in printed {
      pass = line.strip_prefix("OPEN ") else continue
      openings += 1
      expect index <= under_way
      expect printed[index..].has("PASSED {pass}") or printed[index..].has("CLOSE {pass}")
    }

    gone = riders([Line.show(0)] + lines, openings)
    for pass in 0..3 {
      expect feed(2, "{pass}\n")[0] == if gone.has(pass) { "STOP {pass}" } else { "OPEN {pass}" }
    }
  })
}
