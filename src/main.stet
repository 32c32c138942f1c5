// liftgate lane MEMORY --number N --ride TIME --descent TIME
// liftgate show MEMORY PASS
// liftgate check|suspects MEMORY
// liftgate block|unblock|excuse|forget MEMORY PASS
//
// Runs one lane of a ski lift, or lets the staff see and change the file MEMORY that the lanes
// share.
import cli
import exec
import io
import net
import sockets
import system
import zone { Zone }
import ./audit
import ./lane
import ./memory
import ./notices
import ./passes { LaneNumber, Pass, Tally }

// Catches a ski pass that's handed back, with one process for each lane and one file for them all.
type Command =
  // read pass numbers, "turned [PASS]" and "cancel", and work the gate
  | lane(memory: cli.File, LaneOptions)
  | show(memory: cli.File, pass: Pass)     // say whether a pass can ride, without admitting it
  | check(memory: cli.File)                // count the buckets and passes, and look for damage
  | suspects(memory: cli.File)             // list the passes that have strikes or a block
  | block(memory: cli.File, pass: Pass)    // bar a pass from every lane, until it's unblocked
  | unblock(memory: cli.File, pass: Pass)  // lift a pass's block
  | excuse(memory: cli.File, pass: Pass)   // end a pass's lap now, and take back that lap's strike
  | forget(memory: cli.File, pass: Pass)   // wipe a returned pass's history, if it's free to ride

data LaneOptions {
  number: LaneNumber,                 // this lane's number
  ride: Time,                         // the shortest ride on this lift, such as 6m
  descent: Time,                      // the shortest descent from its top to any gate
  turnstile: Time = 10s,              // how long the gate stays open
  lock_wait: Time = usual_lock_wait,  // how long the lane waits for a bucket that's locked
}

const usual_lock_wait = 2s

type Time = Duration where it > 0s, "must be more than 0s"

Command is cli.Cli
LaneOptions is cli.Cli

// An answer only backs a notice about the same line of input, or the same try at recording.
claim before lane.Lane.print(_, notice) inside lane.Lane.handle,
    lane.Lane.cancel,
    lane.Lane.save_or_postpone,
    lane.Lane.abandon_postponed {
  lane.is_backed(notice)
}

fn local_zone() -> Zone { zone.local(system.time_zone()) }

fn show(path: Path, pass: Pass) {
  status = memory.look_up(path, pass, Clock.monotonic() + usual_lock_wait)
  tally = Tally.counted(status.record.strikes(status.now))
  if status.refusal is some(refusal) {
    notice = notices.refused(pass, refusal, status.now, local_zone()).with_tally(tally)
    Console.print("{pass} can't ride: {notice.reason}")
  } else {
    notice = notices.admitted(pass, status.record.passage, status.now).with_tally(tally)
    Console.print("{pass} can ride: {notice.reason}")
  }
}

fn set_block(path: Path, pass: Pass, is_blocked: Bool) {
  claim before Console.print(_) { memory.set_block(path, pass, is_blocked, _) returned _ }

  memory.set_block(path, pass, is_blocked, Clock.monotonic() + usual_lock_wait)
  Console.print(if is_blocked { "{pass} is blocked" } else { "{pass} is not blocked" })
}

fn excuse(path: Path, pass: Pass) {
  claim before Console.print(_) { memory.excuse(path, pass, _) returned _ }

  had_lap = memory.excuse(path, pass, Clock.monotonic() + usual_lock_wait)
  Console.print(if had_lap { "{pass} is excused" } else { "{pass} has no lap to excuse" })
}

// Returns false if the pass can't be forgotten yet.
fn forget(path: Path, pass: Pass) -> Bool {
  claim before Console.print(_) { memory.forget(path, pass, _) returned none }
  claim if succeeds { result == (Console.print called) }

  if memory.forget(path, pass, Clock.monotonic() + usual_lock_wait) is some(refusal) {
    io.print_error("liftgate: can't forget {pass}: {notices.why_kept(refusal, local_zone())}")
    return false
  }

  Console.print("{pass} is forgotten")
  true
}

// The log would block for as long as standard error is stuck, whatever signals came. So a lane
// that has been asked to shut down writes its own last message, and gives up on that as on any
// print.
fn run_lane(settings: lane.Settings, signals: sockets.SignalQueue) -> Bool {
  var running = lane.Lane(settings, local_zone(), signals)
  running.run() catch e {
    if not running.shutdown.is_requested() { fail e }
    message: LogLine = "liftgate: {e}"
    if Exec.standard_stream(:error) is :ok(errors) {
      _ = running.shutdown.limit_print(() => Net.write(errors, "{message}\n"))
    }

    false
  }
}

// Returns false if something was wrong, which has then been printed.
fn run(command: Command) -> Bool {
  match command {
    :lane(file, options) => {
      settings = lane.Settings {
        memory: file.path(),
        number: options.number,
        lap: options.ride + options.descent,
        turnstile_wait: options.turnstile,
        lock_wait: options.lock_wait,
      }

      sockets.receive_signals([:term, :int, :hup], signals => run_lane(settings, signals))
    }
    :show(file, pass) => {
      show(file.path(), pass)
      true
    }
    :check(file) => {
      report = audit.inspect(file.path(), usual_lock_wait)
      Console.print(report.summary())
      for problem in report.problems { Console.print(problem) }
      report.problems.is_empty()
    }
    :suspects(file) => {
      (suspects, problems) = audit.find_suspects(file.path(), usual_lock_wait)
      for suspect in suspects { Console.print(notices.suspect_line(suspect)) }
      for problem in problems { io.print_error("liftgate: {problem}") }
      problems.is_empty()
    }
    :block(file, pass) | :unblock(file, pass) => {
      set_block(file.path(), pass, is_blocked: command is :block(_, _))
      true
    }
    :excuse(file, pass) => {
      excuse(file.path(), pass)
      true
    }
    :forget(file, pass) => forget(file.path(), pass)
  }
}

fn main() -> u8 {
  command = cli.read<Command>("liftgate") catch e { return cli.report(e) }
  is_ok = run(command) catch e { return io.report(1, "liftgate: {e}") }
  if is_ok { 0 } else { 1 }
}
