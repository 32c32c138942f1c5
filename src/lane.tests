// What real lanes decide on an ordinary day, and how their gates open and close.
import server/scenarios { CommandResult, move_clock, run_command, wait }
import ./scenes { at_the_resort, feed, full_lines, headlines, lane_command, send, start_lane }

with scenarios

test "a lane prints each decision with its reason" {
  at_the_resort(() => {
    expect run_command(lane_command(1), input: "7\nturned\n7\n8\ncancel\n") == CommandResult {
      stdout: """
        09:00:00 lane 1 OPEN 7: no recent passage
        09:00:00 lane 1 PASSED 7: the turnstile turned. Good again at 09:10:01
        09:00:00 lane 1 STOP 7: went through lane 1, under a second ago, but the ride and descent take 10m. Handed back? Good again at 09:10:01
        09:00:00 lane 1 OPEN 8: no recent passage
        09:00:00 lane 1 CLOSE 8: canceled before the turnstile moved
        09:00:00 lane 1 FREE 8: that admission doesn't count

        """,
    }
  })
}

test "a pass that's handed back is caught at another lane" {
  at_the_resort(() => {
    (first, second) = (start_lane(1), start_lane(2))
    expect send(first, "7") == ["OPEN 7"]
    expect send(second, "7") == ["WAIT 7"]
    expect send(first, "turned") == ["PASSED 7"]
    expect send(second, "007") == ["STOP 7"]
    wait(10m)
    expect send(second, "7") == ["OPEN 7"]
  })
}

test "the lap that counts is that of the lift that was ridden" {
  at_the_resort(() => {
    _ = run_command("lane memory --number 9 --ride 1m --descent 1m", input: "7\nturned\n")
    wait(2m)
    expect feed(1, "7\nturned\n") == ["OPEN 7", "PASSED 7"]
  })
}

test "an open gate takes no second pass, and is closed when the input ends" {
  at_the_resort(() => {
    expect feed(1, "7\n8\n7\n") == ["OPEN 7", "WAIT 8", "WAIT 7", "CLOSE 7", "FREE 7"]
    expect feed(2, "7\nturned") == ["OPEN 7", "PASSED 7"]
  })
}

test "a gate whose turnstile never moves closes by itself, and the skier loses nothing" {
  at_the_resort(() => {
    (first, second) = (start_lane(1), start_lane(2))
    expect send(first, "7") == ["OPEN 7"]
    wait(9s)
    expect send(first, "7") == ["WAIT 7"]  // This doesn't extend the gate's time.
    wait(2s)
    expect headlines(first.stdout())[2..] == ["CLOSE 7", "FREE 7"]
    expect full_lines(first.stdout())[2] == "CLOSE 7: the turnstile never moved"
    expect send(first, "turned") == ["NOTE"]
    expect send(second, "7") == ["OPEN 7"]
  })
}

test "a jump of the clock doesn't close a gate, or open a second" {
  at_the_resort(() => {
    (first, second) = (start_lane(1), start_lane(2))
    expect send(first, "7") == ["OPEN 7"]
    move_clock(each(1h, -1h))
    expect send(second, "7") == ["WAIT 7"]
    expect send(first, "turned") == ["PASSED 7"]
  })
}

test "a lane that's killed holds its pass only until its gate's time is up" {
  at_the_resort(() => {
    (first, second) = (start_lane(1), start_lane(2))
    expect send(first, "7") == ["OPEN 7"]
    first.signal(:kill)
    expect send(second, "7") == ["WAIT 7"]
    wait(10s)
    expect send(second, "7") == ["OPEN 7"]
  })
}

test "a lane says why a line opens no gate, and why it closes one at the end of its input" {
  at_the_resort(() => {
    ran = run_command(lane_command(1), input: "turned\ncancel\nski\nturned 9\n7\n8\n")
    expect full_lines(ran.stdout) == [
      "NOTE: the turnstile moved, but no pass was admitted",
      "NOTE: nothing to cancel",
      "WAIT: that isn't a pass number. Show the pass again",
      "NOTE 9: the turnstile moved, but this lane wasn't expecting a turn for that pass",
      "OPEN 7: no recent passage",
      "WAIT 8: this gate is still open for pass 7",
      "CLOSE 7: the lane is shutting down",
      "FREE 7: that admission doesn't count",
    ]
  })
}

test "two lanes may have the same number, and still open only one gate for a pass" {
  at_the_resort(() => {
    (first, second) = (start_lane(9999), start_lane(9999))
    expect send(first, "7") == ["OPEN 7"]
    _ = send(second, "7")
    expect full_lines(second.stdout()) == ["WAIT 7: lane 9999 has just opened for this pass"]
  })
}
