// Runs real lanes together, with kills, power cuts, disk errors and pauses at their file
// operations.
import sim
import tasks
import server/scenarios { HostProcess, main_host, power_loss, run_command, start_command, wait }
import ./scenes {
  admit_and_cancel, at_the_resort, headlines, make_memory, patient_command, rides, send, showings,
  staff, wait_for_start,
}

with scenarios

fn run_lane(number: Int, input: Str) -> List<Text> {
  headlines(run_command(patient_command(number), input: input).stdout)
}

// A lane that owes a turn doesn't end while the disk is full, which lasts as long as `simulate`.
// So this stops waiting for it, and `printed_by` goes on once the faults are over.
fn end_input(lane: HostProcess, input: Str) {
  lane.type_text(input)
  lane.close_input()
  _ = lane.wait_for_exit(30s)
}

fn let_ride(number: Int, pass: Int) -> HostProcess {
  lane = start_command(patient_command(number))
  end_input(lane, rides([pass]))
  lane
}

fn printed_by(lane: HostProcess) -> List<Text> {
  expect lane.wait_for_exit(1m) is not none
  headlines(lane.stdout())
}

fn expect_refused(passes: [Int]) {
  expect run_lane(9, showings(passes)) == passes.map(pass => "STOP {pass}")
  expect run_command("check memory").exit_code == 0
}

// The first bucket is then full.
fn let_crowd_in() -> List<Int> {
  crowd = List.filled_by(31, index => index)
  _ = run_lane(9, rides(crowd))
  crowd
}

test "of three lanes that start together and are shown one pass, exactly one opens" {
  at_the_resort(() => {
    printed = simulate(only: [], () => tasks.map_index(3, lane => run_lane(1 + lane, rides([7]))))
    expect printed.count(lines => lines.has("OPEN 7")) == 1
    expect_refused([7])
  })
}

// After a disk error, the power cut comes at the end. If `simulate` chooses both, a general check
// rejects the next STOP's strike, as a write after a failed sync, though nothing leads to the lost
// pages. The next test pairs them.
test "whatever fails, one pass doesn't open two gates, even in the middle of a split" {
  set_time_limit(120s)
  at_the_resort(() => {
    crowd = let_crowd_in()
    left_out: sim.FaultKind = each(:error, :power_loss)
    lanes = simulate(except: [left_out], () => tasks.map_index(2, lane => let_ride(1 + lane, 77)))
    expect lanes.count(lane => printed_by(lane).has("OPEN 77")) <= 1

    // A strike that can be read isn't saved again, even if its lane never got it onto the disk.
    may_lose_strike = staff("suspects memory").has("77: 1 strike")
      and not lanes.any(lane => lane.stdout().contains("(1 strike)"))
    is_stopped = run_lane(3, "77\n") == ["STOP 77"]
    if lanes.any(lane => printed_by(lane).has("PASSED 77")) { expect is_stopped }
    power_loss()
    if not may_lose_strike {
      expect staff("suspects memory").has("77: 1 strike") == is_stopped
    }

    expect_refused(crowd)
  })
}

// The test places the error, and `simulate` the cut. There are five writes and syncs in the split,
// two in the admission and two in the turn.
test "one pass doesn't open two gates if a disk error and a power cut both come during a split" {
  set_time_limit(120s)
  at_the_resort(() => {
    var recorded = let_crowd_in()
    lanes = [1, 2].map(number => start_command(patient_command(number)))
    for lane in lanes { wait_for_start(lane) }

    failing = each(0..9)
    main_host().edit_disk(disk => { disk.failing_changes = [failing] })
    simulate(
      only: [:crash, :power_loss],
      () => tasks.each_index(2, index => end_input(lanes[index], rides([77]))),
    )
    main_host().edit_disk(disk => { disk.failing_changes = [] })  // The cut may have come first.

    var printed = lanes.flat_map(lane => printed_by(lane)) + run_lane(3, rides([77]))
    power_loss()
    printed += run_lane(4, rides([77]))
    expect printed.count(line => line == "OPEN 77") <= 1
    if printed.has("PASSED 77") { recorded.push(77) }
    expect_refused(recorded)
  })
}

// Each lane admits a new pass to the full bucket, under every kind of fault but one.
fn expect_split_hides_nothing(lane_count: Size, except: sim.FaultKind) {
  var recorded = let_crowd_in()
  lanes = simulate(
    except: [except],
    () => tasks.map_index(lane_count, index => let_ride(1 + index, 40 + index)),
  )
  for index, lane in lanes {
    if printed_by(lane).has("PASSED {40 + index}") { recorded.push(40 + index) }
  }

  // What's recorded afterward, on both sides of the split, has to last too.
  expect run_lane(3, rides([50, 51])) == ["OPEN 50", "PASSED 50", "OPEN 51", "PASSED 51"]
  power_loss()
  expect_refused(recorded + [50, 51])
}

// The power cut comes at the test's end here. One inside the simulation would bring a general check
// that rejects any use of a file after a failed sync, even though nothing leads to the lost pages.
test "a disk error or a kill during a split hides no recorded passage" {
  set_time_limit(120s)
  at_the_resort(() => expect_split_hides_nothing(1, except: :power_loss))
}

// This leaves disk errors to the test above. On the simulated disk, one lane's failed sync also
// loses another lane's write, while all of that lane's calls succeed, so no program could tell.
// Linux reports such a loss to everyone who has the file open.
test "a kill or a power cut hides no recorded passage when two lanes need the same split" {
  set_time_limit(120s)
  at_the_resort(() => expect_split_hides_nothing(2, except: :error))
}

test "a lookup finds a passage at every moment of a split" {
  set_time_limit(120s)
  at_the_resort(() => {
    _ = let_crowd_in()
    (_, printed) = simulate(
      only: [],
      () => tasks.all(() => run_lane(1, rides([40])), () => run_lane(2, "4\n5\n")),
    )
    expect printed == ["STOP 4", "STOP 5"]
  })
}

test "whatever fails, a skier who didn't go through is never accused" {
  at_the_resort(() => {
    printed = simulate(() => run_lane(1, "7\ncancel\n"))
    next = run_lane(2, "7\n")[0]
    expect next != "STOP 7"
    if printed.has("FREE 7") { expect next == "OPEN 7" }
  })
}

// A lane that's killed between the turn and its record does lose the turn, as NOTES.md says.
test "whatever the disk does, a lane that lives doesn't lose a turn" {
  at_the_resort(() => {
    make_memory()
    lane = simulate(except: [:crash, :power_loss], () => let_ride(1, 7))
    printed = printed_by(lane)
    is_turn_unread =
      lane.stderr() == input_failure and (printed.has("CLOSE 7") or printed == ["OPEN 7"])
    power_loss()
    if printed.has("OPEN 7") and not is_turn_unread { expect_refused([7]) }
  })
}

test "whatever fails, a late turn that got PASSED is on the disk" {
  at_the_resort(() => {
    lane = start_command(patient_command(1))
    admit_and_cancel(lane, 7)
    simulate(except: [:power_loss], () => end_input(lane, "turned 7\n"))
    printed = printed_by(lane)
    power_loss()
    if printed.has("PASSED 7") { expect_refused([7]) }
  })
}

test "a late turn counts, however it overlaps the end of that pass's admission at another lane" {
  at_the_resort(() => {
    first = start_command(patient_command(1))
    second = start_command(patient_command(2, ride: 1h))
    admit_and_cancel(first, 7)
    expect send(second, "7") == ["OPEN 7"]
    (ending, answer) = each(("cancel\n", "FREE 7"), ("turned 7\n", "PASSED 7"))
    _ = simulate(
      only: [],
      () => tasks.all(() => end_input(first, "turned 7\n"), () => end_input(second, ending)),
    )
    expect printed_by(first).last() == "PASSED 7" and printed_by(second).last() == answer
    wait(3h, jumps: 4)
    expect_refused([7])
  })
}

const input_failure = "liftgate: \"standard input\": the system reported an error\n"

test "a lane that can no longer hear its turnstile closes its gate, and says why" {
  at_the_resort(() => {
    faults = "short_reads(stdin, 1), error(Stdin.read_into, 3, failed(other))"
    lane = simulate(replay: faults, () => let_ride(1, 7))
    expect printed_by(lane) == ["OPEN 7", "CLOSE 7", "FREE 7"]
    expect lane.exit_code() == 1 and lane.stderr() == input_failure
  })
}

test "a lane whose input and output both fail leaves the pass held" {
  at_the_resort(() => {
    faults = "short_reads(stdin, 1), error(Stdin.read_into, 3, failed(other)), error(Stdout.write_unbuffered, 2, failed(other))"
    lane = simulate(replay: faults, () => let_ride(1, 7))
    expect printed_by(lane) == ["OPEN 7"]
    expect lane.exit_code() == 1 and lane.stderr() == input_failure
    expect run_lane(2, "7\n") == ["WAIT 7"]
  })
}
