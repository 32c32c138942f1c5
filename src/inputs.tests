// Gives real lanes input that is odd, long or cut off.
import server/scenarios { run_command, wait }
import ./scenes { at_the_resort, feed, headlines, lane_command, send, start_lane }

with scenarios

test "a lane carries on after input that makes no sense" {
  at_the_resort(() => {
    expect feed(
      1,
      "turned\ncancel\n\n-7\nski\n1000000000000000000\n 999999999999999999\r\nturned\n",
    )
      == [
        "NOTE",
        "NOTE",
        "WAIT",
        "WAIT",
        "WAIT",
        "OPEN 999999999999999999",
        "PASSED 999999999999999999",
      ]
  })
}

test "a line that's half read when the gate closes isn't lost" {
  at_the_resort(() => {
    lane = start_lane(1)
    expect send(lane, "7") == ["OPEN 7"]
    lane.type_text("12")
    wait(11s)
    expect send(lane, "34") == ["OPEN 1234"]
  })
}

test "noise that never ends its line is answered, and not stored up" {
  at_the_resort(() => {
    lane = start_lane(1)
    lane.type_text("?".repeat(100_000))
    wait(5s)
    expect headlines(lane.stdout()) == ["WAIT"]
  })
}

test "a line of any length gets one answer, and no part of it is taken for a pass" {
  at_the_resort(() => {
    size = each(4096, 8192, 100_000) + each(-2..=2)  // This includes the line's ending.
    ending = each("7\n", "7\r\n")
    answers = feed(1, "1\n" + "0".repeat(size - ending.size) + ending + "turned\n")
    expect answers == ["OPEN 1", if size <= 4096 { "WAIT 7" } else { "WAIT" }, "PASSED 1"]
  })
}

test "the input may end in the middle of a long line" {
  at_the_resort(() => {
    line = each("", "\u{feff}") + "?".repeat(each(4096, 8192) + each(-4..=4))
    lane = run_command(lane_command(1), input: line)
    expect headlines(lane.stdout) == ["WAIT"] and lane.exit_code == 0
  })
}
