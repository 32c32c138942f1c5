// Real lanes whose turnstiles name their passes, sometimes after the gate has closed.
import server/scenarios
import ./scenes { at_the_resort, feed }

with scenarios

test "a turn that crosses its CLOSE is charged to its own pass, and not to the next skier" {
  at_the_resort(() => {
    expect feed(1, "7\ncancel\n8\nturned 7\ncancel\n7\n8\nturned 008\n").join(", ")
      == "OPEN 7, CLOSE 7, FREE 7, OPEN 8, PASSED 7, CLOSE 8, FREE 8, STOP 7, OPEN 8, PASSED 8"
  })
}
