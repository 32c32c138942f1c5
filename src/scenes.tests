// Helpers for tests that run the real main as several processes on a simulated machine. Its clock
// starts just after 09:00.
import server/scenarios { HostProcess, becomes_true, run_command, start_command }
import ./buckets
import ./layout { PageNumber }
import ./main
import ./pages { Pages }

pub fn at_the_resort(scene: fn()) { scenarios.run(main.main, autostart: false, scene) }

pub fn lane_command(number: Int) -> Text { "lane memory --number {number} --ride 6m --descent 4m" }

pub fn start_lane(number: Int) -> HostProcess { start_command(lane_command(number)) }

// Returns what a lane printed, as lines such as "OPEN 7".
pub fn signals(output: Str) -> List<Text> {
  output.lines().map(line => line.cut_text(": ").0.words().list()[3..].join(" "))
}

// Runs a lane on this input to its end.
pub fn feed(number: Int, input: Str) -> List<Text> {
  signals(run_command(lane_command(number), input: input).stdout)
}

// Sends a running lane a line, and returns its signals once it has printed `count` more.
pub fn send(lane: HostProcess, line: Str, count: Int = 1) -> List<Text> {
  before = lane.stdout().lines().size
  lane.type_text("{line}\n")
  expect becomes_true(5s, () => lane.stdout().lines().size >= before + count)
  copy signals(lane.stdout())[before..]
}

// Returns the input for skiers who each show a pass and go through.
pub fn rides(passes: [Int]) -> Text { passes.map(pass => "{pass}\nturned\n").join("") }

// Runs a command that has to succeed, and returns the lines that it printed.
pub fn staff(command: Str) -> List<Text> {
  ran = run_command(command)
  expect ran.exit_code == 0 and ran.stderr == ""
  ran.stdout.lines().map(line => copy line)
}

// Shows a lane a pass that has to get STOP, and returns what that ends with in parentheses.
pub fn stop_count(lane: HostProcess, pass: Int) -> Text? {
  expect send(lane, "{pass}") == ["STOP {pass}"]
  output = lane.stdout()
  line = try output.lines().last()
  copy try (try line.cut_text(" (").1).strip_suffix(")")
}

// After `split_odds_from_evens`, these pages have the two buckets.
pub const even_passes_page = 2
pub const odd_passes_page = 3

// Lets a run of passes through lane 1, which are enough to split a new memory once.
pub fn split_odds_from_evens(first: Int = 100, count: Size = 32) {
  _ = feed(1, rides(List.filled_by(count, index => first + index)))
}

pub type BucketLock { file: Pages, page: PageNumber }

// Locks the pass's bucket, as a lane that froze there would, until it's unlocked or dropped.
pub fn lock_bucket_of(pass: Int) -> BucketLock {
  file = Pages.open("memory", can_write: true)
  var page = layout.first_bucket, branch = buckets.every_pass
  while file.visit(page, branch, Clock.monotonic() + 1s) is :replaced(halves) {
    side = buckets.side_of(pass, branch.depth)
    (page, branch) = (halves.on(side), branch.half(side) else panic("it isn't that deep"))
  }

  BucketLock { file, page }
}

pub fn BucketLock.unlock(self) { @file.unlock(@page) }
