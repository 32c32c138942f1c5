// Holds a real lane up, or breaks its streams, while its gate is open.
import server/scenarios { main_host, run_command, wait }
import ./scenes { at_the_resort, feed, lane_command, rides, send, signals, start_lane }

with scenarios

test "a turn that comes before CLOSE counts, whenever the lane freezes and whatever it's behind" {
  at_the_resort(() => {
    lane = start_lane(1)
    expect send(lane, "7") == ["OPEN 7"]
    wait(9s + 20ms * each(0..60))  // The gate's time runs out in this range.
    is_closed = signals(lane.stdout()).has("CLOSE 7")
    main_host().pause(1m)
    lane.type_text(each("", "\n", "ski\n", "ski\n\nski\nski\n") + "turned\n")
    wait(2m)
    expect feed(2, "7\n")[0] == if is_closed { "OPEN 7" } else { "STOP 7" }
  })
}

test "a turn counts even if the gate stopped listening after it opened" {
  at_the_resort(() => {
    lane = start_lane(1)
    expect send(lane, "7") == ["OPEN 7"]
    lane.close_output()
    lane.type_text("8\nturned\n")
    expect lane.wait_for_exit(1s) == 1
    expect feed(2, "7\n") == ["STOP 7"]
  })
}

test "a gate that can't be told to close holds its pass until its time is up, and no longer" {
  at_the_resort(() => {
    lane = start_lane(1)
    expect send(lane, "7") == ["OPEN 7"]
    lane.close_output()
    for _ in 0..2 { lane.type_text(each("", "7\n", "8\n", "ski\n", "cancel\n")) }
    if each(false, true) { lane.close_input() }
    wait(7s)
    expect feed(2, "7\n") == ["WAIT 7"]
    wait(4s)
    expect lane.exit_code() == 1
    expect feed(2, rides([7, 8])) == ["OPEN 7", "PASSED 7", "OPEN 8", "PASSED 8"]
  })
}

test "a turn doesn't count against a pass whose gate never heard OPEN" {
  at_the_resort(() => {
    lane = start_lane(1)
    lane.close_output()
    lane.type_text(rides([7]))
    expect lane.wait_for_exit(1s) == 1
    expect feed(2, rides([7])) == ["OPEN 7", "PASSED 7"]
  })
}

test "noise that never ends its line is answered, and not stored up" {
  at_the_resort(() => {
    lane = start_lane(1)
    lane.type_text("?".repeat(100_000))
    wait(5s)
    expect signals(lane.stdout()) == ["WAIT"]
  })
}

test "a line of any length gets one answer, and no part of it is taken for a pass" {
  at_the_resort(() => {
    size = each(4096, 8192, 100_000) + each(-2..=2)  // This includes the line's ending.
    ending = each("7\n", "7\r\n")
    answers = feed(1, "1\n" + "0".repeat(size - ending.size) + ending + "turned\n")
    expect answers == ["OPEN 1", if size <= 4096 { "WAIT 7" } else { "WAIT" }, "PASSED 1"]
  })
}

test "the input may end in the middle of a long line" {
  at_the_resort(() => {
    line = each("", "\u{feff}") + "?".repeat(each(4096, 8192) + each(-4..=4))
    lane = run_command(lane_command(1), input: line)
    expect signals(lane.stdout) == ["WAIT"] and lane.exit_code == 0
  })
}
