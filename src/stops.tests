// Asks real lanes to stop, by SIGTERM and Ctrl-C.
import server/scenarios { wait }
import ./scenes { at_the_resort, feed, freeze_on, send, signals, start_lane }

with scenarios

test "a lane that's stopped closes its gate, and frees the pass" {
  at_the_resort(() => {
    lane = start_lane(1)
    expect send(lane, "7") == ["OPEN 7"]
    lane.signal(each(:term, :int))
    code = lane.wait_for_exit(1s)
    expect signals(lane.stdout()) == ["OPEN 7", "CLOSE 7", "FREE 7"] and code == 0
    expect feed(2, "7\nturned\n") == ["OPEN 7", "PASSED 7"]
  })
}

test "a lane that's stopped saves a postponed turn, however long that takes" {
  at_the_resort(() => {
    lane = start_lane(1)
    expect send(lane, "7") == ["OPEN 7"]
    frozen = freeze_on(1)
    expect send(lane, "turned") == ["NOTE 7"]
    if each(false, true) { lane.close_input() }
    wait(1s)
    lane.signal(:term)
    expect lane.wait_for_exit(1m) is none
    frozen.unlock(1)
    expect lane.wait_for_exit(1s) == 0
    expect signals(lane.stdout()) == ["OPEN 7", "NOTE 7", "PASSED 7"]
    expect feed(2, "7\n") == ["STOP 7"]
  })
}

type Skier = Int where 0 <= it < 3
type Line = show(Skier) | turned | named_turn(Skier) | cancel
type Lines = List<Line> where it.size <= 30

fn typed(line: Line) -> Text {
  match line {
    :show(pass) => "{pass}\n"
    :turned => "turned\n"
    :named_turn(pass) => "turned {pass}\n"
    :cancel => "cancel\n"
  }
}

// Returns who went through, at a lane that would only open its gate so many times.
fn riders(lines: [Line], openings: Int) -> Set<Int> {
  var gone = Set<Int>(), left = openings
  var open: Int? = none, closed: Int? = none
  for line in lines {
    match line {
      :show(pass) => if open is none and left > 0 and not gone.has(pass) {
        (open, left) = (pass, left - 1)
      }
      :turned => if open.take() is some(pass) { gone.add(pass) }
      :named_turn(pass) => {
        if open == pass or closed == pass { gone.add(pass) }
        if open == pass { open = none }
      }
      :cancel => closed = open.take() else closed
    }
  }

  gone
}

test "whenever a lane is stopped, it leaves no gate open and no turn unsaved" (
  lines: Lines,
  delay_ms: u8,
  is_locked: Bool,
  is_slow_to_stop: Bool,
) {
  at_the_resort(() => {
    lane = start_lane(1)
    expect send(lane, "0") == ["OPEN 0"]
    frozen = if is_locked { freeze_on(1) } else { none }
    lane.type_text(lines.map(typed).join(""))
    wait(1ms * Int(delay_ms) + if is_slow_to_stop { 2s } else { 0s })
    under_way = lane.stdout().lines().size  // This line may be on its way out already.
    lane.signal(:term)
    wait(1s)
    if frozen is some(file) { file.unlock(1) }
    expect lane.wait_for_exit(5s) == 0

    printed = signals(lane.stdout())
    var openings = 0
    for index, line in printed {
      pass = line.strip_prefix("OPEN ") else continue
      openings += 1
      expect index <= under_way
      expect printed[index..].has("PASSED {pass}") or printed[index..].has("CLOSE {pass}")
    }

    gone = riders([Line.show(0)] + lines, openings)
    for pass in 0..3 {
      expect feed(2, "{pass}\n")[0] == if gone.has(pass) { "STOP {pass}" } else { "OPEN {pass}" }
    }
  })
}
