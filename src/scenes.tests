// Helpers for tests that run the real main as several processes on a simulated machine. Its clock
// starts just after 09:00.
import server/scenarios { HostProcess, becomes_true, run_command, start_command }
import ./main
import ./pages { Pages }

pub fn at_the_resort(scene: fn()) { scenarios.run(main.main, autostart: false, scene) }

pub fn lane_command(number: Int) -> Text { "lane memory --number {number} --ride 6m --descent 4m" }

pub fn start_lane(number: Int) -> HostProcess { start_command(lane_command(number)) }

// Returns what a lane printed, as lines such as "OPEN 7".
pub fn signals(output: Str) -> List<Text> {
  output.lines().map(line => line.cut_text(": ").0.words().list()[3..].join(" "))
}

// Runs a lane on this input to its end.
pub fn feed(number: Int, input: Str) -> List<Text> {
  signals(run_command(lane_command(number), input: input).stdout)
}

// Sends a running lane a line, and returns its signals once it has printed `count` more.
pub fn send(lane: HostProcess, line: Str, count: Int = 1) -> List<Text> {
  before = lane.stdout().lines().size
  lane.type_text("{line}\n")
  expect becomes_true(5s, () => lane.stdout().lines().size >= before + count)
  copy signals(lane.stdout())[before..]
}

// Returns the input for skiers who each show a pass and go through.
pub fn rides(passes: [Int]) -> Text { passes.map(pass => "{pass}\nturned\n").join("") }

// Plays a lane that has frozen while it has the page locked. Dropping the result thaws it.
pub fn freeze_on(page: Int) -> Pages {
  frozen = Pages.open("memory", can_write: true)
  frozen.lock(page, Clock.monotonic())
  frozen
}

// Runs a command that has to succeed, and returns the lines that it printed.
pub fn staff(command: Str) -> List<Text> {
  ran = run_command(command)
  expect ran.exit_code == 0 and ran.stderr == ""
  ran.stdout.lines().map(line => copy line)
}

// Shows a lane a pass that has to get STOP, and returns what that ends with in parentheses.
pub fn stop_count(lane: HostProcess, pass: Int) -> Text? {
  expect send(lane, "{pass}") == ["STOP {pass}"]
  output = lane.stdout()
  line = try output.lines().last()
  copy try (try line.cut_text(" (").1).strip_suffix(")")
}
