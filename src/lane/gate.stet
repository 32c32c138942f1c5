// A lane's gate. It opens for an admission, and shuts at a turn or a cancel.
part of lane

type Gate { admission: Admission, was_told_to_open: Bool }

// A gate that has closed, and whose turnstile may yet say that it turned.
type Closed { pass: Pass, decided: Moment, turn_deadline: MonotonicTime }

fn Lane.decide(edit self, pass: Pass) {
  claim before memory.admit(path, asked, number, wait, pace, _) {
    asked == pass
      and path == old @settings.memory
      and number == old @settings.number
      and wait == old @settings.turnstile_wait
      and pace == old @pace
  }

  // It prints one decision. After an admission that's OPEN, and the lane keeps the admission,
  // unless it has been asked to shut down by then.
  claim Lane.print.calls.size == 1
  claim last Lane.print(_, notice) returned _
    and notice.pass == pass
    and notice.keyword is :open | :stop | :blocked | :wait | :fault
  claim if memory.admit returned :admitted(_) {
    if last Shutdown.is_requested returned false {
      @gate is some(gate) and gate.admission.pass == pass
    } else {
      is_among(@postponed, pass, :never_opened)
    }
  }

  // Once the lane has opened for a pass again, its earlier gate can't have a late turn.
  claim if last Lane.print(_, notice) returned _
      and notice.keyword == :open
      and @last_closed is some(closed) {
    closed.pass != pass
  }

  claim before Lane.print(_, notice) {
    (notice.keyword == :open)
      == (memory.admit returned :admitted(_) and last Shutdown.is_requested returned false)
  }

  claim after memory.admit returned :admitted(_) { Shutdown.is_requested called }
  claim if memory.admit returned :refused(_, _, :unsaved) { @had_fault }

  decision = @ask_memory(pass) catch e {
    if e is Trouble.busy { return @print(notices.bucket_locked(pass)) }

    return @print(notices.fault(pass, :undecided, "{e}"))
  }

  match take decision {
    none => @print(notices.shutting_down(pass))
    some(:admitted(admission)) => {
      // The signal may have come while the admission was being saved.
      if @shutdown.is_requested() {
        @postponed.push(Owed { change: :at_gate(admission, :never_opened) })
        return @print(notices.shutting_down(pass))
      }

      @print(notices.admitted(pass, admission.last_passage, Clock.now()))
      @gate = Gate { admission, was_told_to_open: @output_error is none }
      if @last_closed?.pass == pass { @last_closed = none }
    }
    some(:refused(refusal, now, tally)) => {
      if tally == :unsaved { @had_fault = true }
      @print(notices.refused(pass, refusal, tally, now, @local))
    }
  }
}

// Returns none if the lane is asked to shut down first, even while it waits for the bucket.
fn Lane.ask_memory(edit self, pass: Pass) -> Decision? {
  Settings { memory: path, number, turnstile_wait, lock_wait, .. } = @settings
  deadline = Clock.monotonic() + lock_wait
  while not @shutdown.is_requested() {
    return memory.admit(path, pass, number, turnstile_wait, @pace, next_look(deadline)) catch e {
      if e is Trouble.busy and Clock.monotonic() < deadline { continue }
      fail e
    }
  }

  none
}

fn Lane.confirm(edit self) {
  // The open gate's pass is owed a passage, which lasts this lane's lap.
  claim if old @gate is not none { Lane.start_saving called }
  claim before Lane.start_saving(_, change) {
    change is :at_gate(ended, outcome)
      and old @gate is some(gate)
      and ended.pass == gate.admission.pass
      and outcome is :turned(passage)
      and is_lap_of(old self, gate.admission.decided, passage)
  }

  Gate { admission, .. } = @gate.take() else return @print(notices.turn_without_admission())
  passage = @start_lap(admission.decided)
  @start_saving(:at_gate(admission, :turned(passage)))
}

fn Lane.confirm_named(edit self, pass: Pass, read_at: MonotonicTime) {
  // A turn is late if it's for the gate that closed last, and in time. That counts only once.
  claim (Lane.confirm_late called)
    == (not (old @gate is some(gate) and gate.admission.pass == pass)
      and old @last_closed is some(closed)
      and closed.pass == pass
      and read_at <= closed.turn_deadline)
  claim if Lane.confirm_late called { @last_closed is none }
  claim before Lane.confirm_late(_, _, decided) {
    old @last_closed is some(closed) and decided == closed.decided
  }

  // Another skier's gate stays open.
  claim if old @gate is some(gate) and gate.admission.pass != pass {
    @gate is some(kept) and kept.admission.pass == gate.admission.pass
  }

  if @gate is some(gate) and gate.admission.pass == pass { return @confirm() }
  if @last_closed is some(closed) and closed.pass == pass and read_at <= closed.turn_deadline {
    return @confirm_late(pass, closed.decided)
  }

  @print(notices.unexpected_turn(pass))
}

fn Lane.confirm_late(edit self, pass: Pass, decided: Moment) {
  claim Lane.start_saving called
  claim before Lane.start_saving(_, change) {
    change is :late_turn(charged, passage)
      and charged == pass
      and is_lap_of(old self, decided, passage)
  }

  @last_closed = none
  @start_saving(:late_turn(pass, @start_lap(decided)))
}

// A lane that's behind only knows that the skier went through after it decided to open. The time is
// read first, so that a freeze between these two lines is noticed.
fn Lane.start_lap(self, decided: Moment) -> Hold {
  claim before Clock.monotonic() { Clock.now returned _ }

  now = Clock.now()
  since = if @pace.is_behind(Clock.monotonic()) { decided } else { now }
  Hold { lane: @settings.number, since, length: @settings.lap }
}

// The gate is told to close before the pass is freed, so it's never open beside another. If it
// can't be told, its admission is left to lapse, as a dead lane's is.
fn Lane.cancel(edit self, why: CloseReason) {
  claim @gate is none
  claim if old @gate is not none and @output_error is none { Lane.start_saving called }
  claim before Lane.start_saving(_, change) {
    change is :at_gate(ended, :never_moved)
      and last Lane.print(_, notice) returned _
      and notice.keyword == :close
      and notice.pass == ended.pass
      and if old @gate is some(gate) and gate.was_told_to_open { last io.write_stdout returned _ }
  }

  // A late turn's lap may have to run from this gate's decision.
  claim if Lane.start_saving called {
    old @gate is some(gate)
      and @last_closed is some(closed)
      and (closed.pass, closed.decided) == (gate.admission.pass, gate.admission.decided)
  }

  Gate { admission, was_told_to_open } = @gate.take() else return
  @print(notices.closed(admission.pass, why))
  if was_told_to_open and @output_error is not none { return }
  turn_deadline = Clock.monotonic() + @settings.turnstile_wait
  @last_closed = Closed { pass: admission.pass, decided: admission.decided, turn_deadline }
  @start_saving(:at_gate(admission, :never_moved))
}

// The rest are terms for the claims.

// Whether it's the lane's lap, from the decision if the lane is behind, and otherwise from now.
spec fn is_lap_of(lane: Lane, decided: Moment, passage: Hold) -> Bool {
  last Clock.now returned now
    and last Clock.monotonic returned checked
    and passage.lane == lane.settings.number
    and passage.length == lane.settings.lap
    and passage.since == if lane.pace.is_behind(checked) { decided } else { now }
}
