// liftgate lane MEMORY --number N --ride TIME --descent TIME
// liftgate show MEMORY PASS
// liftgate check|suspects MEMORY
// liftgate block|unblock|excuse|forget MEMORY PASS
//
// Runs one lane of a ski lift, or lets the staff see and change the file MEMORY that the lanes
// share.
import cli
import exec
import io
import net
import sockets
import system
import zone { Zone }
import ./audit
import ./lane { Lane }
import ./memory { Status }
import ./notices
import ./passes { LaneNumber, Pass }
import ./shutdowns { Shutdown }

// Catches a ski pass that's handed back, with one process for each lane and one file for them all.
type Command =
  // read pass numbers, "turned [PASS]" and "cancel", and work the gate
  | lane(memory: cli.File, LaneOptions)
  | show(memory: cli.File, pass: Pass)     // say whether a pass can ride, without admitting it
  | check(memory: cli.File)                // count the buckets and passes, and look for damage
  | suspects(memory: cli.File)             // list the passes that have strikes or a block
  | block(memory: cli.File, pass: Pass)    // bar a pass from every lane, until it's unblocked
  | unblock(memory: cli.File, pass: Pass)  // lift a pass's block
  | excuse(memory: cli.File, pass: Pass)   // end a pass's lap now, and take back that lap's strike
  | forget(memory: cli.File, pass: Pass)   // wipe a returned pass's history, if it's free to ride

data LaneOptions {
  number: LaneNumber,                 // this lane's number
  ride: Time,                         // the shortest ride on this lift, such as 6m
  descent: Time,                      // the shortest descent from its top to any gate
  turnstile: Time = 10s,              // how long the gate stays open
  lock_wait: Time = usual_lock_wait,  // how long the lane waits for a bucket that's locked
}

const usual_lock_wait = 2s

type Time = Duration where it > 0s, "must be more than 0s"

Command is cli.Cli
LaneOptions is cli.Cli

fn main() -> u8 {
  command = cli.read<Command>("liftgate") catch e { return cli.report(e) }
  is_ok = run(command) catch e { return io.report(1, error_line("{e}")) }
  if is_ok { 0 } else { 1 }
}

// Returns false if something was wrong, which has then been printed.
fn run(command: Command) -> Bool {
  match command {
    :lane(file, options) => return run_lane(file.path(), options)
    :check(file) => return check(file.path())
    :suspects(file) => return list_suspects(file.path())
    :forget(file, pass) => return forget(file.path(), pass)
    :show(file, pass) => show(file.path(), pass)
    :block(file, pass) => set_block(file.path(), pass, is_blocked: true)
    :unblock(file, pass) => set_block(file.path(), pass, is_blocked: false)
    :excuse(file, pass) => excuse(file.path(), pass)
  }

  true
}

// Whatever a lane prints passes on what the memory answered, for the same line of input or the same
// try at saving. The claim is in main's file because only here does it cover the whole program, so
// that a print which is added anywhere else fails it too.
claim before Lane.print(_, notice) inside Lane.handle,
  Lane.cancel,
  Lane.save_or_postpone,
  Lane.abandon_postponed { lane.is_backed(notice) }

fn run_lane(path: Path, options: LaneOptions) -> Bool {
  settings = lane.Settings {
    memory: path,
    number: options.number,
    lap: options.ride + options.descent,
    turnstile_wait: options.turnstile,
    lock_wait: options.lock_wait,
  }

  sockets.receive_signals([:term, :int, :hup], signals => {
    var running = Lane(settings, local_zone(), signals)
    running.run() catch e {
      if not running.shutdown.is_requested() { fail e }
      print_last_error(edit running.shutdown, "{e}")
      false
    }
  })
}

// The log would block for as long as standard error is stuck, whatever signals came. So a lane that
// has been asked to shut down writes its own last message, and gives up on that as on any print.
fn print_last_error(edit shutdown: Shutdown, message: LogLine) {
  :ok(errors) = Exec.standard_stream(:error) else return
  _ = shutdown.limit_print(() => Net.write(errors, "{error_line(message)}\n"))
}

fn show(path: Path, pass: Pass) {
  Status { record, refusal, now } = memory.look_up(path, pass, staff_deadline())
  (verdict, reason) = match refusal {
    some(found) => ("can't ride", notices.why_refused(found, now, local_zone()))
    none => ("can ride", notices.why_admitted(record.passage, now))
  }

  Console.print("{pass} {verdict}: {reason}{notices.tally_ending(:counted(record.strikes(now)))}")
}

// Returns false if it found a problem.
fn check(path: Path) -> Bool {
  report = audit.inspect(path, usual_lock_wait)
  Console.print(report.summary())
  for problem in report.problems { Console.print(problem) }
  report.problems.is_empty()
}

// Returns false if a problem may have hidden some.
fn list_suspects(path: Path) -> Bool {
  (suspects, problems) = audit.find_suspects(path, usual_lock_wait)
  for suspect in suspects { Console.print(notices.suspect_line(suspect)) }
  for problem in problems { print_error(problem) }
  problems.is_empty()
}

fn set_block(path: Path, pass: Pass, is_blocked: Bool) {
  claim before Console.print(_) { memory.set_block(path, pass, is_blocked, _) returned _ }

  memory.set_block(path, pass, is_blocked, staff_deadline())
  Console.print(if is_blocked { "{pass} is blocked" } else { "{pass} is not blocked" })
}

fn excuse(path: Path, pass: Pass) {
  claim before Console.print(_) { memory.excuse(path, pass, _) returned _ }

  had_lap = memory.excuse(path, pass, staff_deadline())
  Console.print(if had_lap { "{pass} is excused" } else { "{pass} has no lap to excuse" })
}

// Returns false if the pass can't be forgotten yet.
fn forget(path: Path, pass: Pass) -> Bool {
  claim before Console.print(_) { memory.forget(path, pass, _) returned none }
  claim if succeeds { result == (Console.print called) }

  if memory.forget(path, pass, staff_deadline()) is some(refusal) {
    print_error("can't forget {pass}: {notices.why_kept(refusal, local_zone())}")
    return false
  }

  Console.print("{pass} is forgotten")
  true
}

// When one of the staff's commands gives up on a bucket that's locked.
fn staff_deadline() -> MonotonicTime { Clock.monotonic() + usual_lock_wait }

fn local_zone() -> Zone { zone.local(system.time_zone()) }

fn error_line(message: LogLine) -> LogLine { "liftgate: {message}" }

fn print_error(message: Str) {
  io.print_error("{error_line(system.unquoted_line(message))}")
}
