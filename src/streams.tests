// Breaks a real lane's output. Input that fails needs a simulation, and is in faults.tests.
import server/scenarios { wait }
import ./scenes { at_the_resort, feed, rides, send, start_lane }

with scenarios

test "a lane whose gate has stopped listening frees its pass, and exits" {
  at_the_resort(() => {
    lane = start_lane(1)
    lane.close_output()
    lane.type_text("7\n")
    expect lane.wait_for_exit(1s) == 1
    expect feed(2, "7\nturned\n") == ["OPEN 7", "PASSED 7"]
  })
}

test "a turn counts even if the gate stopped listening after it opened" {
  at_the_resort(() => {
    lane = start_lane(1)
    expect send(lane, "7") == ["OPEN 7"]
    lane.close_output()
    lane.type_text("8\nturned\n")
    expect lane.wait_for_exit(1s) == 1
    expect feed(2, "7\n") == ["STOP 7"]
  })
}

test "a gate that can't be told to close holds its pass until its time is up, and no longer" {
  at_the_resort(() => {
    lane = start_lane(1)
    expect send(lane, "7") == ["OPEN 7"]
    lane.close_output()
    for _ in 0..2 { lane.type_text(each("", "7\n", "8\n", "ski\n", "cancel\n")) }
    if each(false, true) { lane.close_input() }
    wait(7s)
    expect feed(2, "7\n") == ["WAIT 7"]
    wait(4s)
    expect lane.exit_code() == 1
    expect feed(2, rides([7, 8])) == ["OPEN 7", "PASSED 7", "OPEN 8", "PASSED 8"]
  })
}

test "a turn doesn't count against a pass whose gate never heard OPEN" {
  at_the_resort(() => {
    lane = start_lane(1)
    lane.close_output()
    lane.type_text(rides([7]))
    expect lane.wait_for_exit(1s) == 1
    expect feed(2, rides([7])) == ["OPEN 7", "PASSED 7"]
  })
}
