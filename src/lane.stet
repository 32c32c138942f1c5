// One lane: a pass reader and a turnstile on standard input, and a gate on standard output. This
// file starts and ends it, and its parts do the work in between.
import io
import sockets { SignalQueue }
import zone { Zone }
import ./inputs { Input }
import ./memory { Admission, Change, Decision, Obstacle, Outcome, Unsaved }
import ./notices { CloseReason, Effect, Notice }
import ./paces { Pace }
import ./pages { Trouble }
import ./passes { Hold, LaneNumber, Pass }
import ./shutdowns { Shutdown }

part lane/reading, lane/gate, lane/saving

pub data Settings {
  memory: Path,
  number: LaneNumber,
  lap: Duration,  // the shortest ride and descent
  turnstile_wait: Duration,
  lock_wait: Duration,
}

pub type Lane {
  settings: Settings,
  local: Zone,
  pub shutdown: Shutdown,
  pace: Pace,
  gate: Gate? = none,
  last_closed: Closed? = none,
  postponed: List<Owed> = [],
  had_fault: Bool = false,
  output_error: io.Error? = none,  // From then on, the gate may hear nothing.
}

// Lines may be waiting already, so its pace is timed from here.
pub fn Lane.new(take settings: Settings, take local: Zone, signals: SignalQueue) -> Lane {
  Lane { settings, local, shutdown: Shutdown(signals), pace: Pace(Clock.monotonic()) }
}

// Serves skiers until the input ends, or it's asked to shut down. Returns false if it printed a
// FAULT, or couldn't save a strike.
pub fn Lane.run(edit self) -> Bool {
  // However many are postponed at once, only a second signal ends the lane with an outcome
  // unrecorded.
  claim every pass: Pass, outcome: Outcome {
    not has_ended(pass, outcome) or is_done(pass, outcome) or is_abandoned(pass)
  }

  claim before Lane.finish_postponed(ending) { ending.gate is none }

  claim never uses Stdout except [Lane.print]

  // No line can fill the lane's memory.
  claim never uses Stdin except [io.stdin, io.Reader.read_line]
  claim before io.Reader.read_line(_, limit) { limit <= 4096 }

  // Only the turnstile's word and a cancel shut a gate, and nothing else decides on a pass.
  claim never uses memory.admit except [Lane.decide]
  claim never uses Lane.start_saving except [Lane.confirm, Lane.confirm_late, Lane.cancel]
  claim never uses Lane.confirm_late except [Lane.confirm_named]
  claim never uses Change.try_once except [Lane.start_saving, Lane.retry_postponed]

  // A lane has no other way to change a record, so it can't lift a block or shorten a lap.
  claim never uses pages.Pages.save_record except [memory.admit, Change.try_once]
  claim never uses pages.Pages.save_slots

  // An outcome goes to the memory that its admission came from.
  claim before pages.Pages.open(path, _) { path == old @settings.memory }

  pages.create(@settings.memory)

  // A wrong file is best found at the start.
  _ = pages.Pages.open(@settings.memory, can_write: true)

  var input_error: io.Error? = none
  @serve() catch e { input_error = e }
  @cancel(:shutdown)
  @finish_postponed()
  if (input_error else @output_error) is some(e) { fail e }
  not @had_fault
}

// No bucket is locked here, so a display that has stopped reading holds up only its own lane.
fn Lane.print(edit self, notice: Notice) {
  claim io.write_stdout.calls.size == 1
  claim before io.write_stdout(written) {
    last Clock.now returned now
      and written == notice.line(old @settings.number, now, old @local).bytes
  }

  if notice.keyword == :fault { @had_fault = true }
  line = notice.line(@settings.number, Clock.now(), @local)
  @shutdown.limit_print(() => io.write_stdout(line) catch e { @output_error = e })
}

// How often a wait for a bucket is broken off, to look for signals.
const look_interval = 20ms

fn next_look(deadline: MonotonicTime) -> MonotonicTime {
  min(deadline, Clock.monotonic() + look_interval)
}

// Whether the memory has given the answer that the notice passes on, and for the same pass.
pub spec fn is_backed(notice: Notice) -> Bool {
  match notice.keyword {
    :open => any memory.admit(_, pass, _, _, _, _) returned :admitted(_) { notice.pass == pass }
    :stop => any memory.admit(_, pass, _, _, _, _) returned :refused(:too_soon(_), _, _) {
      notice.pass == pass
    }
    :blocked => any memory.admit(_, pass, _, _, _, _) returned :refused(:blocked, _, _) {
      notice.pass == pass
    }
    :passed | :free => any Change.try_once(change, _, _) returned none {
      match change {
        :at_gate(admission, outcome) =>
          notice.pass == admission.pass and (notice.keyword == :passed) == (outcome is :turned(_))
        :late_turn(pass, _) => notice.pass == pass and notice.keyword == :passed
      }
    }
    :close | :wait | :fault | :note => true
  }
}
