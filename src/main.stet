// liftgate lane MEMORY --number N --ride TIME --descent TIME
//
// Runs one lane of a ski lift. The lanes share the file MEMORY.
import cli
import io
import system
import zone
import ./lane
import ./passes { LaneNumber }

// Catches a ski pass that's handed back, with one process for each lane and one file for them all.
type Command =
  // read pass numbers, "turned" and "cancel", and work the gate
  | lane(memory: cli.File, LaneOptions)

data LaneOptions {
  number: LaneNumber,     // this lane's number
  ride: Time,             // the shortest ride on this lift, such as 6m
  descent: Time,          // the shortest descent from its top to any gate
  turnstile: Time = 10s,  // how long the gate stays open
  lock_wait: Time = 2s,   // how long a skier waits for a bucket that's locked
}

type Time = Duration where it > 0s, "must be more than 0s"

Command is cli.Cli
LaneOptions is cli.Cli

// Returns false if something was wrong, which has then been printed.
fn run(command: Command) -> Bool {
  local = zone.local(system.time_zone())
  match command {
    :lane(file, options) => {
      settings = lane.Settings {
        memory: file.path(),
        number: options.number,
        lap: options.ride + options.descent,
        turnstile_wait: options.turnstile,
        lock_wait: options.lock_wait,
      }

      lane.run(settings, local)
    }
  }
}

fn main() -> u8 {
  command = cli.read<Command>("liftgate") catch e { return cli.report(e) }
  is_ok = run(command) catch e { return io.report(1, "liftgate: {e}") }
  if is_ok { 0 } else { 1 }
}
