// Asks real lanes to stop, by SIGTERM and Ctrl-C.
import server/scenarios { wait }
import ./scenes { at_the_resort, feed, freeze_on, send, signals, start_lane }

with scenarios

test "a lane that's stopped closes its gate, and frees the pass" {
  at_the_resort(() => {
    lane = start_lane(1)
    expect send(lane, "7") == ["OPEN 7"]
    lane.signal(each(:term, :int))
    code = lane.wait_for_exit(1s)
    expect signals(lane.stdout()) == ["OPEN 7", "CLOSE 7", "FREE 7"] and code == 0
    expect feed(2, "7\nturned\n") == ["OPEN 7", "PASSED 7"]
  })
}

test "a lane that's stopped saves a postponed turn, however long that takes" {
  at_the_resort(() => {
    lane = start_lane(1)
    expect send(lane, "7") == ["OPEN 7"]
    frozen = freeze_on(1)
    expect send(lane, "turned") == ["NOTE 7"]
    if each(false, true) { lane.close_input() }
    wait(1s)
    lane.signal(:term)
    expect lane.wait_for_exit(1m) is none
    frozen.unlock(1)
    expect lane.wait_for_exit(1s) == 0
    expect signals(lane.stdout()) == ["OPEN 7", "NOTE 7", "PASSED 7"]
    expect feed(2, "7\n") == ["STOP 7"]
  })
}
