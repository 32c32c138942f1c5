// One lane: a pass reader and a turnstile on standard input, and a gate on standard output.
import io
import sockets { SignalQueue }
import zone { Zone }
import ./inputs { Input }
import ./memory { Admission, Change, Decision, Obstacle, Outcome, Unsaved }
import ./notices { CloseReason, Effect, Notice }
import ./paces { Pace }
import ./pages { Trouble }
import ./passes { Hold, LaneNumber, Pass }
import ./shutdowns { Shutdown }

pub data Settings {
  memory: Path,
  number: LaneNumber,
  lap: Duration,  // the shortest ride and descent
  turnstile_wait: Duration,
  lock_wait: Duration,
}

// More lines than a pipe holds. Neither a gate's timeout nor a shutdown waits for a longer flood to
// end.
const max_backlog = 100_000

type Gate { admission: Admission, was_told_to_open: Bool }

// A gate that has closed, and whose turnstile may yet say that it turned.
type Closed { pass: Pass, decided: Moment, turn_deadline: MonotonicTime }

// A change that isn't on the disk yet. The lane serves other skiers in the meantime.
type Owed { change: Change, told: Told = :nothing }

// What the attendant knows about a delay.
type Told = nothing | of_lock | of_fault

const retry_interval = 100ms

// How often a wait for a bucket is broken off, to look for signals.
const look_interval = 20ms

pub type Lane {
  settings: Settings,
  local: Zone,
  pub shutdown: Shutdown,
  pace: Pace,
  gate: Gate? = none,
  last_closed: Closed? = none,
  postponed: List<Owed> = [],
  had_fault: Bool = false,
  output_error: io.Error? = none,  // From then on, the gate may hear nothing.
}

// Lines may be waiting already, so its pace is timed from here.
pub fn Lane.new(take settings: Settings, take local: Zone, signals: SignalQueue) -> Lane {
  Lane { settings, local, shutdown: Shutdown(signals), pace: Pace(Clock.monotonic()) }
}

// Serves skiers until the input ends, or it's asked to shut down. Returns false if it printed a
// FAULT, or couldn't save a strike.
pub fn Lane.run(edit self) -> Bool {
  // However many are postponed at once, only a second signal ends the lane with an outcome
  // unrecorded.
  claim every pass: Pass, outcome: Outcome {
    not has_ended(pass, outcome) or is_done(pass, outcome) or is_abandoned(pass)
  }

  claim before Lane.finish_postponed(ending) { ending.gate is none }

  claim never uses Stdout except [Lane.print]

  // No line can fill the lane's memory.
  claim never uses Stdin except [io.stdin, io.Reader.read_line]
  claim before io.Reader.read_line(_, limit) { limit <= 4096 }

  // Only the turnstile's word and a cancel shut a gate, and nothing else decides on a pass.
  claim never uses memory.admit except [Lane.decide]
  claim never uses Lane.start_saving except [Lane.confirm, Lane.confirm_late, Lane.cancel]
  claim never uses Lane.confirm_late except [Lane.confirm_named]
  claim never uses Change.try_once except [Lane.start_saving, Lane.retry_postponed]

  // A lane has no other way to change a record, so it can't lift a block or shorten a lap.
  claim never uses pages.Pages.save_record except [memory.admit, Change.try_once]
  claim never uses pages.Pages.save_slots

  // An outcome goes to the memory that its admission came from.
  claim before pages.Pages.open(path, _) { path == old @settings.memory }

  pages.create(@settings.memory)

  // A wrong file is best found at the start.
  _ = pages.Pages.open(@settings.memory, can_write: true)

  var input_error: io.Error? = none
  @serve() catch e { input_error = e }
  @cancel(:shutdown)
  @finish_postponed()
  if (input_error else @output_error) is some(e) { fail e }
  not @had_fault
}

fn Lane.serve(edit self) {
  claim owes_only(@postponed)
  claim handles_every_line()

  // A gate doesn't time out with the turnstile's word unread, unless a flood is ahead of it.
  claim before Lane.cancel(_, _) {
    Input.next.calls.size >= max_backlog
      or (last Input.next returned event
        and if event is :line(line) { line.trim() == "cancel".bytes })
  }

  var input = Input()
  loop {
    @retry_postponed()
    if @shutdown.is_requested() { return @finish_input(edit input) }
    if @is_cut_off() { return }
    if @gate is some(gate) and Clock.monotonic() >= gate.admission.closes {
      @time_out(edit input)
      continue
    }

    match input.next(@time_to_next_chore(), edit @shutdown, edit @pace) {
      :line(line) => @handle(line.trim())
      :quiet => {}
      :ended => return
      :broken(e) => fail e
    }
  }
}

// A lane that can't print serves nobody new, but a skier at its open gate can still go through.
fn Lane.is_cut_off(self) -> Bool {
  @output_error is not none and not (@gate is some(gate) and gate.was_told_to_open)
}

fn Lane.time_to_next_chore(self) -> Duration {
  to_retry = if @postponed.is_empty() { forever } else { retry_interval }
  gate = @gate else return to_retry
  min(to_retry, gate.admission.closes - Clock.monotonic())
}

// Closes a gate whose time is up. It first answers the lines that are waiting, since the
// turnstile's word may be among them.
fn Lane.time_out(edit self, edit input: Input) {
  claim keeps_gate(old @gate, self)
  claim keeps_owed(old @postponed, @postponed) and handles_every_line()

  for _ in 0..max_backlog {
    invariant if old @gate is not none { @gate is not none and keeps_gate(old @gate, self) }

    :line(line) = input.next(0s, edit @shutdown, edit @pace) else break
    @handle(line.trim())
    if @gate is none { return }
  }

  @cancel(:timed_out)
}

// Answers the lines that are waiting when the lane is asked to shut down, since one may be a turn.
fn Lane.finish_input(edit self, edit input: Input) {
  claim @output_error is not none
    or Input.next.calls.size >= max_backlog
    or (last Input.next returned event and event is not :line(_))
  claim keeps_owed(old @postponed, @postponed) and handles_every_line()

  for _ in 0..max_backlog {
    if @is_cut_off() { return }
    match input.next(0s, edit @shutdown, edit @pace) {
      :line(line) => @handle(line.trim())
      :quiet | :ended => return
      :broken(e) => fail e
    }
  }
}

fn Lane.handle(edit self, line: [u8]) {
  // Every pass that's shown gets one answer, and is only tried at a gate that's shut.
  claim if passes.parse(line) is some(shown) {
    Lane.print.calls.size == 1 and last Lane.print(_, notice) returned _ and notice.pass == shown
  }

  claim if passes.parse(line) is not none and old @gate is none { Lane.decide called }
  claim before Lane.decide(lane, shown) { lane.gate is none and passes.parse(line) == shown }

  claim keeps_gate(old @gate, self)

  // A passage is only recorded on the turnstile's word, and no stray line cancels an admission.
  claim (Lane.confirm called)
    == (line == "turned".bytes
      or (old @gate is some(gate) and passes.parse_turn(line) == gate.admission.pass))
  claim (Lane.confirm_named called) == (passes.parse_turn(line) is not none)
  claim if Lane.cancel called { line == "cancel".bytes }

  // A turn that names one pass never counts against another.
  claim before Lane.start_saving(_, change) {
    if passes.parse_turn(line) is some(named) { change.pass() == named }
  }

  if line.is_empty() { return }
  if line == "turned".bytes { return @confirm() }
  if passes.parse_turn(line) is some(named) { return @confirm_named(named, Clock.monotonic()) }
  if line == "cancel".bytes {
    if @gate is none { return @print(notices.nothing_to_cancel()) }
    return @cancel(:canceled)
  }

  pass = passes.parse(line) else return @print(notices.not_a_pass())

  if @gate is some(gate) {
    return @print(notices.gate_in_use(pass, gate.admission.pass))
  }

  @decide(pass)
}

fn Lane.decide(edit self, pass: Pass) {
  claim before memory.admit(path, asked, number, wait, pace, _) {
    asked == pass
      and path == old @settings.memory
      and number == old @settings.number
      and wait == old @settings.turnstile_wait
      and pace == old @pace
  }

  // It prints one decision. After an admission that's OPEN, and the lane keeps the admission,
  // unless it has been asked to shut down by then.
  claim Lane.print.calls.size == 1
  claim last Lane.print(_, notice) returned _
    and notice.pass == pass
    and notice.keyword is :open | :stop | :blocked | :wait | :fault
  claim if memory.admit returned :admitted(_) {
    if last Shutdown.is_requested returned false {
      @gate is some(gate) and gate.admission.pass == pass
    } else {
      is_among(@postponed, pass, :never_opened)
    }
  }

  // Once the lane has opened for a pass again, its earlier gate can't have a late turn.
  claim if last Lane.print(_, notice) returned _
      and notice.keyword == :open
      and @last_closed is some(closed) {
    closed.pass != pass
  }

  claim before Lane.print(_, notice) {
    (notice.keyword == :open)
      == (memory.admit returned :admitted(_) and last Shutdown.is_requested returned false)
  }

  claim after memory.admit returned :admitted(_) { Shutdown.is_requested called }
  claim if memory.admit returned :refused(_, _, :unsaved) { @had_fault }

  decision = @ask_memory(pass) catch e {
    if e is Trouble.busy { return @print(notices.bucket_locked(pass)) }

    return @print(notices.fault(pass, :undecided, "{e}"))
  }

  match take decision {
    none => @print(notices.shutting_down(pass))
    some(:admitted(admission)) => {
      // The signal may have come while the admission was being saved.
      if @shutdown.is_requested() {
        @postponed.push(Owed { change: :at_gate(admission, :never_opened) })
        return @print(notices.shutting_down(pass))
      }

      @print(notices.admitted(pass, admission.last_passage, Clock.now()))
      @gate = Gate { admission, was_told_to_open: @output_error is none }
      if @last_closed?.pass == pass { @last_closed = none }
    }
    some(:refused(refusal, now, tally)) => {
      if tally == :unsaved { @had_fault = true }
      @print(notices.refused(pass, refusal, tally, now, @local))
    }
  }
}

// Returns none if the lane is asked to shut down first, even while it waits for the bucket.
fn Lane.ask_memory(edit self, pass: Pass) -> Decision? {
  Settings { memory: path, number, turnstile_wait, lock_wait, .. } = @settings
  deadline = Clock.monotonic() + lock_wait
  while not @shutdown.is_requested() {
    return memory.admit(path, pass, number, turnstile_wait, @pace, next_look(deadline)) catch e {
      if e is Trouble.busy and Clock.monotonic() < deadline { continue }
      fail e
    }
  }

  none
}

fn next_look(deadline: MonotonicTime) -> MonotonicTime {
  min(deadline, Clock.monotonic() + look_interval)
}

fn Lane.confirm(edit self) {
  // The open gate's pass is owed a passage, which lasts this lane's lap.
  claim if old @gate is not none { Lane.start_saving called }
  claim before Lane.start_saving(_, change) {
    change is :at_gate(ended, outcome)
      and old @gate is some(gate)
      and ended.pass == gate.admission.pass
      and outcome is :turned(passage)
      and is_lap_of(old self, gate.admission.decided, passage)
  }

  Gate { admission, .. } = @gate.take() else return @print(notices.turn_without_admission())
  passage = @start_lap(admission.decided)
  @start_saving(:at_gate(admission, :turned(passage)))
}

fn Lane.confirm_named(edit self, pass: Pass, read_at: MonotonicTime) {
  // A turn is late if it's for the gate that closed last, and in time. That counts only once.
  claim (Lane.confirm_late called)
    == (not (old @gate is some(gate) and gate.admission.pass == pass)
      and old @last_closed is some(closed)
      and closed.pass == pass
      and read_at <= closed.turn_deadline)
  claim if Lane.confirm_late called { @last_closed is none }
  claim before Lane.confirm_late(_, _, decided) {
    old @last_closed is some(closed) and decided == closed.decided
  }

  // Another skier's gate stays open.
  claim if old @gate is some(gate) and gate.admission.pass != pass {
    @gate is some(kept) and kept.admission.pass == gate.admission.pass
  }

  if @gate is some(gate) and gate.admission.pass == pass { return @confirm() }
  if @last_closed is some(closed) and closed.pass == pass and read_at <= closed.turn_deadline {
    return @confirm_late(pass, closed.decided)
  }

  @print(notices.unexpected_turn(pass))
}

fn Lane.confirm_late(edit self, pass: Pass, decided: Moment) {
  claim Lane.start_saving called
  claim before Lane.start_saving(_, change) {
    change is :late_turn(charged, passage)
      and charged == pass
      and is_lap_of(old self, decided, passage)
  }

  @last_closed = none
  @start_saving(:late_turn(pass, @start_lap(decided)))
}

// A lane that's behind only knows that the skier went through after it decided to open. The time is
// read first, so that a freeze between these two lines is noticed.
fn Lane.start_lap(self, decided: Moment) -> Hold {
  claim before Clock.monotonic() { Clock.now returned _ }

  now = Clock.now()
  since = if @pace.is_behind(Clock.monotonic()) { decided } else { now }
  Hold { lane: @settings.number, since, length: @settings.lap }
}

// The gate is told to close before the pass is freed, so it's never open beside another. If it
// can't be told, its admission is left to lapse, as a dead lane's is.
fn Lane.cancel(edit self, why: CloseReason) {
  claim @gate is none
  claim if old @gate is not none and @output_error is none { Lane.start_saving called }
  claim before Lane.start_saving(_, change) {
    change is :at_gate(ended, :never_moved)
      and last Lane.print(_, notice) returned _
      and notice.keyword == :close
      and notice.pass == ended.pass
      and if old @gate is some(gate) and gate.was_told_to_open { last io.write_stdout returned _ }
  }

  // A late turn's lap may have to run from this gate's decision.
  claim if Lane.start_saving called {
    old @gate is some(gate)
      and @last_closed is some(closed)
      and (closed.pass, closed.decided) == (gate.admission.pass, gate.admission.decided)
  }

  Gate { admission, was_told_to_open } = @gate.take() else return
  @print(notices.closed(admission.pass, why))
  if was_told_to_open and @output_error is not none { return }
  turn_deadline = Clock.monotonic() + @settings.turnstile_wait
  @last_closed = Closed { pass: admission.pass, decided: admission.decided, turn_deadline }
  @start_saving(:at_gate(admission, :never_moved))
}

fn Lane.start_saving(edit self, take change: Change) {
  // A late turn's wait for its bucket doesn't keep the next skier's gate open past its time.
  claim before Lane.save_or_postpone(_, _, until) {
    if old @gate is some(gate) { until <= gate.admission.closes }
  }

  var deadline = Clock.monotonic() + @settings.lock_wait
  if @gate is some(gate) { deadline = min(deadline, gate.admission.closes) }
  @save_or_postpone(Owed { change }, deadline)
}

// This waits for no bucket, so one that stays locked doesn't hold up what's owed to another.
fn Lane.retry_postponed(edit self) {
  claim every earlier in old @postponed {
    is_kept(@postponed, earlier.change.pass(), earlier.change.outcome())
  }

  waiting = replace(edit @postponed, [])
  for owed in take waiting { @save_or_postpone(owed, Clock.monotonic()) }
}

fn Lane.finish_postponed(edit self) {
  claim every earlier in old @postponed {
    is_done(earlier.change.pass(), earlier.change.outcome()) or is_abandoned(earlier.change.pass())
  }

  while not @postponed.is_empty() {
    invariant every earlier in old @postponed {
      is_kept(@postponed, earlier.change.pass(), earlier.change.outcome())
    }

    @shutdown.sleep(retry_interval)
    if @shutdown.is_requested_twice() { return @abandon_postponed() }
    @retry_postponed()
  }
}

// A pass gets one FAULT, even if it's owed both a cancel and a late turn.
fn Lane.abandon_postponed(edit self) {
  claim every owed in old @postponed { is_reported(owed.change.pass()) }

  abandoned = replace(edit @postponed, [])
  for pass in Set.of(abandoned.map(owed => owed.change.pass())) {
    has_turned =
      abandoned.any(owed => owed.change.pass() == pass and owed.change.outcome() is :turned(_))
    @print(notices.abandoned(pass, has_turned))
  }
}

fn Lane.save_or_postpone(edit self, take owed: Owed, deadline: MonotonicTime) {
  claim before Change.try_once(tried, path, _) {
    path == old @settings.memory
      and tried.pass() == owed.change.pass()
      and tried.outcome() == owed.change.outcome()
  }

  claim is_kept(@postponed, owed.change.pass(), owed.change.outcome())
  claim every earlier in old @postponed {
    is_among(@postponed, earlier.change.pass(), earlier.change.outcome())
  }

  Owed { change, told } = take owed
  (pass, outcome) = (change.pass(), change.outcome())
  Unsaved { change: unsaved, obstacle } =
    @try_until(change, deadline) else return @announce(pass, outcome)

  if obstacle is :fault(cause) and not is_worth_holding(outcome, Clock.now()) {
    effect: Effect = if outcome is :turned(_) { :turn_expired } else { :cancel_lost }
    return @print(notices.fault(pass, effect, cause))
  }

  now_told = @explain_delay(unsaved, obstacle, told)
  @postponed.push(Owed { change: unsaved, told: now_told })
}

// Tries again for as long as the bucket is locked, until the deadline or a second signal.
fn Lane.try_until(edit self, take change: Change, deadline: MonotonicTime) -> Unsaved? {
  var waiting = change
  loop {
    invariant waiting.pass() == (old change).pass() and waiting.outcome() == (old change).outcome()

    unsaved = try waiting.try_once(@settings.memory, next_look(deadline))
    is_worth_waiting = unsaved.obstacle == :locked and Clock.monotonic() < deadline
    if not is_worth_waiting or @shutdown.is_requested_twice() { return unsaved }
    waiting = take unsaved.change
  }
}

// Returns whether to keep trying a memory that fails. A turn that's dropped lets its pass be handed
// back, while a cancel's admission lapses by itself.
fn is_worth_holding(outcome: Outcome, now: Moment) -> Bool {
  outcome is :turned(passage) and passage.covers(now)
}

// Tells the attendant once, and not at each try.
fn Lane.explain_delay(edit self, change: Change, obstacle: Obstacle, told: Told) -> Told {
  match obstacle {
    :locked if told == :nothing and not @shutdown.is_requested_twice() => {
      @print(notices.postponed(change.pass()))
      :of_lock
    }
    :fault(cause) if told != :of_fault => {
      effect: Effect = if change is :late_turn(_, _) { :late_turn_delayed } else { :turn_delayed }
      @print(notices.fault(change.pass(), effect, cause))
      :of_fault
    }
    :locked | :fault(_) => told
  }
}

fn Lane.announce(edit self, pass: Pass, outcome: Outcome) {
  match outcome {
    :turned(passage) => @print(notices.passed(pass, passage, @local))
    :never_moved => @print(notices.freed(pass))
    :never_opened => {}  // The skier was told to wait, and never heard of the admission.
  }
}

// No bucket is locked here, so a display that has stopped reading holds up only its own lane.
fn Lane.print(edit self, notice: Notice) {
  claim io.write_stdout.calls.size == 1
  claim before io.write_stdout(written) {
    last Clock.now returned now
      and written == notice.line(old @settings.number, now, old @local).bytes
  }

  if notice.keyword == :fault { @had_fault = true }
  line = notice.line(@settings.number, Clock.now(), @local)
  @shutdown.limit_print(() => io.write_stdout(line) catch e { @output_error = e })
}

// The rest are terms for the claims.

// Whether the memory has given the answer that the notice passes on, and for the same pass.
pub spec fn is_backed(notice: Notice) -> Bool {
  match notice.keyword {
    :open => any memory.admit(_, pass, _, _, _, _) returned :admitted(_) { notice.pass == pass }
    :stop => any memory.admit(_, pass, _, _, _, _) returned :refused(:too_soon(_), _, _) {
      notice.pass == pass
    }
    :blocked => any memory.admit(_, pass, _, _, _, _) returned :refused(:blocked, _, _) {
      notice.pass == pass
    }
    :passed | :free => any Change.try_once(change, _, _) returned none {
      match change {
        :at_gate(admission, outcome) =>
          notice.pass == admission.pass and (notice.keyword == :passed) == (outcome is :turned(_))
        :late_turn(pass, _) => notice.pass == pass and notice.keyword == :passed
      }
    }
    :close | :wait | :fault | :note => true
  }
}

// Whether it's the lane's lap, from the decision if the lane is behind, and otherwise from now.
spec fn is_lap_of(lane: Lane, decided: Moment, passage: Hold) -> Bool {
  last Clock.now returned now
    and last Clock.monotonic returned checked
    and passage.lane == lane.settings.number
    and passage.length == lane.settings.lap
    and passage.since == if lane.pace.is_behind(checked) { decided } else { now }
}

// Whether this outcome has been saved for the pass, or needn't be.
spec fn is_done(pass: Pass, outcome: Outcome) -> Bool {
  any Change.try_once(change, _, _) returned unsaved {
    match change {
      :at_gate(admission, tried) => admission.pass == pass and tried == outcome
      :late_turn(charged, passage) => charged == pass and outcome == :turned(passage)
    } and if unsaved is some(left) { may_drop(outcome, left.obstacle) }
  }
}

// After a fault, it's enough that an outcome can't matter any more: it's a cancel, whose admission
// lapses by itself, or a turn whose lap is over.
spec fn may_drop(outcome: Outcome, obstacle: Obstacle) -> Bool {
  obstacle is :fault(_)
    and if outcome is :turned(passage) {
      any Clock.now returned now { not passage.covers(now) }
    }
}

spec fn is_reported(pass: Pass) -> Bool {
  any Lane.print(_, notice) returned _ { notice.keyword == :fault and notice.pass == pass }
}

spec fn is_abandoned(pass: Pass) -> Bool {
  Shutdown.is_requested_twice returned true and is_reported(pass)
}

spec fn is_among(postponed: [Owed], pass: Pass, outcome: Outcome) -> Bool {
  any owed in postponed {
    owed.change.pass() == pass and owed.change.outcome() == outcome
  }
}

spec fn is_kept(postponed: [Owed], pass: Pass, outcome: Outcome) -> Bool {
  is_done(pass, outcome) or is_among(postponed, pass, outcome)
}

// Whether the turnstile or a cancel has given the pass this outcome.
spec fn has_ended(pass: Pass, outcome: Outcome) -> Bool {
  any Lane.start_saving(_, change) returned _ {
    change.pass() == pass and change.outcome() == outcome
  }
}

// Whether every outcome that the lane has seen is either done or among these.
spec fn owes_only(postponed: [Owed]) -> Bool {
  every pass: Pass, outcome: Outcome {
    not has_ended(pass, outcome) or is_kept(postponed, pass, outcome)
  }
}

// Whether that holds of the later list, and nothing has been lost from the earlier one.
spec fn keeps_owed(earlier: [Owed], later: [Owed]) -> Bool {
  owes_only(later)
    and every owed in earlier { is_kept(later, owed.change.pass(), owed.change.outcome()) }
}

spec fn handles_every_line() -> Bool {
  after Input.next returned :line(line) { Lane.handle(_, line.trim()) called }
}

// Whether a gate that was open still holds its pass, has had its outcome, or couldn't be told to
// close.
spec fn keeps_gate(earlier: Gate?, later: Lane) -> Bool {
  if earlier is some(gate) {
    (later.gate is some(kept) and kept.admission.pass == gate.admission.pass)
      or any Lane.start_saving(_, change) returned _ {
        change is :at_gate(ended, _) and ended.pass == gate.admission.pass
      }
      or (Lane.cancel called and later.gate is none and later.output_error is not none)
  }
}
