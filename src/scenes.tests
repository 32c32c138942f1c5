// Helpers for tests that run the real main as several processes on a simulated machine. Its clock
// starts just after 09:00.
import server/scenarios { HostProcess, becomes_true, run_command, start_command }
import ./buckets
import ./layout { PageNumber }
import ./main
import ./pages { Pages }

pub fn at_the_resort(scene: fn()) { scenarios.run(main.main, autostart: false, scene) }

pub fn lane_command(number: Int) -> Text { "lane memory --number {number} --ride 6m --descent 4m" }

// Lane 1 of a lift whose ride and descent each take this long.
pub fn lift_command(half_lap: Duration) -> Text {
  "lane memory --number 1 --ride {half_lap} --descent {half_lap}"
}

// No pause or jump of the clock in a simulation is this long.
const ages = 900000h

// A lane none of whose times can rightly run out in a simulation.
pub fn patient_command(number: Int, ride: Duration = ages) -> Text {
  "lane memory --number {number} --ride {ride} --descent 1h --turnstile {ages} --lock-wait {ages}"
}

pub fn start_lane(number: Int, options: Str = "") -> HostProcess {
  start_command("{lane_command(number)} {options}")
}

pub fn start_lift(half_lap: Duration, options: Str = "") -> HostProcess {
  start_command("{lift_command(half_lap)} {options}")
}

// Returns the keyword and the pass of each line that a lane printed, such as "OPEN 7".
pub fn headlines(output: Str) -> List<Text> {
  output.lines().map(line => line.cut_text(": ").0.words().list()[3..].join(" "))
}

// Returns what a lane printed, with its reasons, but without the time and the lane's number.
pub fn full_lines(output: Str) -> List<Text> {
  output.lines().map(line => line.split(' ').list()[3..].join(" "))
}

// Runs a lane on this input to its end, and returns its headlines.
pub fn feed(number: Int, input: Str) -> List<Text> {
  headlines(run_command(lane_command(number), input: input).stdout)
}

// Makes the memory if it's missing, as any lane does when it starts.
pub fn make_memory() { _ = feed(1, "") }

// Sends a running lane a line, and returns its new headlines once it has printed `count` more.
pub fn send(lane: HostProcess, line: Str, count: Int = 1) -> List<Text> {
  before = lane.stdout().lines().size
  lane.type_text("{line}\n")
  expect becomes_true(5s, () => lane.stdout().lines().size >= before + count)
  copy headlines(lane.stdout())[before..]
}

// A lane prints nothing when it starts, so this has it answer a line that changes nothing. That
// NOTE is then the first line of its output.
pub fn wait_for_start(lane: HostProcess) { expect send(lane, "cancel") == ["NOTE"] }

pub fn admit_and_cancel(lane: HostProcess, pass: Int) {
  expect send(lane, "{pass}\ncancel", 3) == ["OPEN {pass}", "CLOSE {pass}", "FREE {pass}"]
}

// Returns the input for skiers who each show a pass, and don't move.
pub fn showings(passes: [Int]) -> Text { passes.map(pass => "{pass}\n").join("") }

// Returns the input for skiers who each show a pass and go through.
pub fn rides(passes: [Int]) -> Text { passes.map(pass => "{pass}\nturned\n").join("") }

// Runs a command that has to succeed, and returns the lines that it printed.
pub fn staff(command: Str) -> List<Text> {
  ran = run_command(command)
  expect ran.exit_code == 0 and ran.stderr == ""
  ran.stdout.lines().map(line => copy line)
}

// Returns what the last line ends with in parentheses, such as "1 strike".
fn last_tally(output: Str) -> Text? {
  line = try output.lines().last()
  copy try (try line.cut_text(" (").1).strip_suffix(")")
}

// Shows a lane a pass that has to get STOP, and returns that STOP's tally.
pub fn stop_count(lane: HostProcess, pass: Int) -> Text? {
  expect send(lane, "{pass}") == ["STOP {pass}"]
  last_tally(lane.stdout())
}

// The pass goes through lane 1, and gets STOP at lane 2. Returns that STOP's tally.
pub fn hand_back(pass: Int) -> Text? {
  expect feed(1, rides([pass])) == ["OPEN {pass}", "PASSED {pass}"]
  output = run_command(lane_command(2), input: showings([pass])).stdout
  expect headlines(output) == ["STOP {pass}"]
  last_tally(output)
}

// Blocks passes 0 to 30 in a new memory, so that the next pass has to split its bucket.
pub fn fill_bucket_with_blocks() {
  make_memory()
  for pass in 0..buckets.slot_count { _ = staff("block memory {pass}") }
}

// After `split_odds_from_evens`, these pages have the two buckets.
pub const even_passes_page = 2
pub const odd_passes_page = 3

// Lets a run of passes through lane 1, which are enough to split a new memory once.
pub fn split_odds_from_evens(first: Int = 100, count: Size = 32) {
  _ = feed(1, rides(List.filled_by(count, index => first + index)))
}

pub type BucketLock { file: Pages, page: PageNumber }

// Locks the pass's bucket, as a lane that froze there would, until it's unlocked or dropped.
pub fn lock_bucket_of(pass: Int) -> BucketLock {
  file = Pages.open("memory", can_write: true)
  var page = layout.first_bucket, branch = buckets.every_pass
  while file.visit(page, branch, Clock.monotonic() + 1s) is :replaced(halves) {
    side = buckets.side_of(pass, branch.depth)
    (page, branch) = (halves.on(side), branch.half(side) else panic("it isn't that deep"))
  }

  BucketLock { file, page }
}

pub fn BucketLock.unlock(self) { @file.unlock(@page) }
