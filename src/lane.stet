// One lane: a pass reader and a turnstile on standard input, and a gate on standard output.
import io
import zone { Zone }
import ./memory { Admission, Outcome }
import ./notices { Notice, Signal }
import ./pages { Trouble }
import ./passes { Hold, LaneNumber, Pass }

pub data Settings {
  memory: Path,
  number: LaneNumber,
  lap: Duration,  // the shortest ride and descent
  turnstile_wait: Duration,
  lock_wait: Duration,
}

type Lane { settings: Settings, local: Zone, gate: Admission? = none, had_fault: Bool = false }

// Serves skiers until the input ends. Returns false if the memory failed any of them.
pub fn run(settings: Settings, local: Zone) -> Bool {
  pages.create(settings.memory)

  // A wrong file is best found at the start.
  _ = pages.Pages.open(settings.memory, can_write: true)

  var lane = Lane { settings, local }
  var input = io.stdin()
  while input.read_line() is some(line) { lane.handle(line.trim()) }
  lane.cancel("the lane is shutting down")
  not lane.had_fault
}

fn Lane.handle(edit self, line: [u8]) {
  if line.is_empty() { return }
  if line == "turned".bytes { return @confirm() }
  if line == "cancel".bytes {
    if @gate is none { return @say(:note, none, "nothing to cancel") }
    return @cancel("canceled before the turnstile moved")
  }

  pass = passes.parse(line)
    else return @say(:wait, none, "that isn't a pass number. Show the pass again")

  if @gate is some(admission) {
    return @say(:wait, pass, "this gate is still open for pass {admission.pass}")
  }

  @decide(pass)
}

fn Lane.decide(edit self, pass: Pass) {
  Settings { memory: path, number, turnstile_wait, lock_wait, .. } = @settings
  decision = memory.admit(
    path,
    pass,
    number,
    turnstile_wait,
    Clock.monotonic() + lock_wait,
  ) catch e {
    if e is Trouble.busy {
      return @say(:wait, pass, "another lane is holding up this pass's record. Show the pass again")
    }

    return @report(pass, "the gate stays shut", "{e}")
  }

  match take decision {
    :admitted(admission) => {
      notice = notices.admitted(pass, admission.last_passage, Clock.now())
      @gate = admission
      @print(notice)
    }
    :refused(refusal, now) => @print(notices.refused(pass, refusal, now, @local))
  }
}

fn Lane.confirm(edit self) {
  admission =
    @gate.take() else return @say(:note, none, "the turnstile moved, but no pass was admitted")
  @settle(admission, :turned(Hold {
    lane: @settings.number,
    since: Clock.now(),
    length: @settings.lap,
  }))
}

// The gate is told to close before the pass is freed, so it's never open beside another.
fn Lane.cancel(edit self, why: Str) {
  admission = @gate.take() else return
  @say(:close, admission.pass, why)
  @settle(admission, :never_moved)
}

fn Lane.settle(edit self, take admission: Admission, outcome: Outcome) {
  pass = admission.pass
  _ = admission.settle(outcome, MonotonicTime.distant_future()) catch e {
    loss = if outcome is :turned(_) {
      "went through, but that may not be recorded"
    } else {
      "the pass may be held until this gate's time is up"
    }

    return @report(pass, loss, "{e}")
  }

  match outcome {
    :turned(passage) =>
      @say(:passed, pass, "the turnstile turned. Good again at {notices.end_of(passage, @local)}")
    :never_moved => @say(:free, pass, "that admission doesn't count")
  }
}

fn Lane.report(edit self, pass: Pass, effect: Str, cause: Str) {
  @had_fault = true
  @say(:fault, pass, "{effect}. Call for help: {cause}")
}

fn Lane.say(edit self, signal: Signal, pass: Pass?, reason: Str) {
  @print(Notice { signal, pass, reason })
}

// No bucket is locked here, so a display that has stopped reading holds up only its own lane.
fn Lane.print(edit self, notice: Notice) {
  io.write_stdout(notice.line(@settings.number, Clock.now(), @local))
}
