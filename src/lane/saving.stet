// Saves a lane's turns and cancels. One that meets a locked bucket or a fault is postponed, and
// tried again while the lane serves other skiers.
part of lane

// A change that isn't on the disk yet.
type Owed { change: Change, told: Told = :nothing }

// What the attendant knows about a delay.
type Told = nothing | of_lock | of_fault

const retry_interval = 100ms

// Gives a new change its first try, which is the only one that waits for a locked bucket.
fn Lane.start_saving(edit self, take change: Change) {
  // A late turn's wait for its bucket doesn't keep the next skier's gate open past its time.
  claim before Lane.save_or_postpone(_, _, until) {
    if old @gate is some(gate) { until <= gate.admission.closes }
  }

  var deadline = Clock.monotonic() + @settings.lock_wait
  if @gate is some(gate) { deadline = min(deadline, gate.admission.closes) }
  @save_or_postpone(Owed { change }, deadline)
}

// A change that meets a fault is dropped with a FAULT, unless it's still worth holding.
fn Lane.save_or_postpone(edit self, take owed: Owed, deadline: MonotonicTime) {
  claim before Change.try_once(tried, path, _) {
    path == old @settings.memory
      and tried.pass() == owed.change.pass()
      and tried.outcome() == owed.change.outcome()
  }

  claim is_kept(@postponed, owed.change.pass(), owed.change.outcome())
  claim every earlier in old @postponed {
    is_among(@postponed, earlier.change.pass(), earlier.change.outcome())
  }

  Owed { change, told } = take owed
  (pass, outcome) = (change.pass(), change.outcome())
  Unsaved { change: unsaved, obstacle } =
    @try_until(change, deadline) else return @announce(pass, outcome)

  if obstacle is :fault(cause) and not is_worth_holding(outcome, Clock.now()) {
    effect: Effect = if outcome is :turned(_) { :turn_expired } else { :cancel_lost }
    return @print(notices.fault(pass, effect, cause))
  }

  now_told = @explain_delay(unsaved, obstacle, told)
  @postponed.push(Owed { change: unsaved, told: now_told })
}

// Tries again for as long as the bucket is locked, until the deadline or a second signal.
fn Lane.try_until(edit self, take change: Change, deadline: MonotonicTime) -> Unsaved? {
  var waiting = change
  loop {
    invariant waiting.pass() == (old change).pass() and waiting.outcome() == (old change).outcome()

    unsaved = try waiting.try_once(@settings.memory, next_look(deadline))
    is_worth_waiting = unsaved.obstacle == :locked and Clock.monotonic() < deadline
    if not is_worth_waiting or @shutdown.is_requested_twice() { return unsaved }
    waiting = take unsaved.change
  }
}

// Returns whether to keep trying a memory that fails. A turn that's dropped lets its pass be handed
// back, while a cancel's admission lapses by itself.
fn is_worth_holding(outcome: Outcome, now: Moment) -> Bool {
  outcome is :turned(passage) and passage.covers(now)
}

// Tells the attendant once, and not at each try.
fn Lane.explain_delay(edit self, change: Change, obstacle: Obstacle, told: Told) -> Told {
  match obstacle {
    :locked if told == :nothing and not @shutdown.is_requested_twice() => {
      @print(notices.postponed(change.pass()))
      :of_lock
    }
    :fault(cause) if told != :of_fault => {
      effect: Effect = if change is :late_turn(_, _) { :late_turn_delayed } else { :turn_delayed }
      @print(notices.fault(change.pass(), effect, cause))
      :of_fault
    }
    :locked | :fault(_) => told
  }
}

fn Lane.announce(edit self, pass: Pass, outcome: Outcome) {
  match outcome {
    :turned(passage) => @print(notices.passed(pass, passage, @local))
    :never_moved => @print(notices.freed(pass))
    :never_opened => {}  // The skier was told to wait, and never heard of the admission.
  }
}

// This waits for no bucket, so one that stays locked doesn't hold up what's owed to another.
fn Lane.retry_postponed(edit self) {
  claim every earlier in old @postponed {
    is_kept(@postponed, earlier.change.pass(), earlier.change.outcome())
  }

  waiting = replace(edit @postponed, [])
  for owed in take waiting { @save_or_postpone(owed, Clock.monotonic()) }
}

fn Lane.finish_postponed(edit self) {
  claim every earlier in old @postponed {
    is_done(earlier.change.pass(), earlier.change.outcome()) or is_abandoned(earlier.change.pass())
  }

  while not @postponed.is_empty() {
    invariant every earlier in old @postponed {
      is_kept(@postponed, earlier.change.pass(), earlier.change.outcome())
    }

    @shutdown.sleep(retry_interval)
    if @shutdown.is_requested_twice() { return @abandon_postponed() }
    @retry_postponed()
  }
}

// A pass gets one FAULT, even if it's owed both a cancel and a late turn.
fn Lane.abandon_postponed(edit self) {
  claim every owed in old @postponed { is_reported(owed.change.pass()) }

  abandoned = replace(edit @postponed, [])
  for pass in Set.of(abandoned.map(owed => owed.change.pass())) {
    has_turned =
      abandoned.any(owed => owed.change.pass() == pass and owed.change.outcome() is :turned(_))
    @print(notices.abandoned(pass, has_turned))
  }
}

// The rest are terms for the claims.

// Whether this outcome has been saved for the pass, or needn't be.
spec fn is_done(pass: Pass, outcome: Outcome) -> Bool {
  any Change.try_once(change, _, _) returned unsaved {
    match change {
      :at_gate(admission, tried) => admission.pass == pass and tried == outcome
      :late_turn(charged, passage) => charged == pass and outcome == :turned(passage)
    } and if unsaved is some(left) { may_drop(outcome, left.obstacle) }
  }
}

// After a fault, it's enough that an outcome can't matter any more: it's a cancel, whose admission
// lapses by itself, or a turn whose lap is over.
spec fn may_drop(outcome: Outcome, obstacle: Obstacle) -> Bool {
  obstacle is :fault(_)
    and if outcome is :turned(passage) {
      any Clock.now returned now { not passage.covers(now) }
    }
}

spec fn is_reported(pass: Pass) -> Bool {
  any Lane.print(_, notice) returned _ { notice.keyword == :fault and notice.pass == pass }
}

spec fn is_abandoned(pass: Pass) -> Bool {
  Shutdown.is_requested_twice returned true and is_reported(pass)
}

spec fn is_among(postponed: [Owed], pass: Pass, outcome: Outcome) -> Bool {
  any owed in postponed {
    owed.change.pass() == pass and owed.change.outcome() == outcome
  }
}

spec fn is_kept(postponed: [Owed], pass: Pass, outcome: Outcome) -> Bool {
  is_done(pass, outcome) or is_among(postponed, pass, outcome)
}

// Whether the turnstile or a cancel has given the pass this outcome.
spec fn has_ended(pass: Pass, outcome: Outcome) -> Bool {
  any Lane.start_saving(_, change) returned _ {
    change.pass() == pass and change.outcome() == outcome
  }
}

// Whether every outcome that the lane has seen is either done or among these.
spec fn owes_only(postponed: [Owed]) -> Bool {
  every pass: Pass, outcome: Outcome {
    not has_ended(pass, outcome) or is_kept(postponed, pass, outcome)
  }
}

// Whether that holds of the later list, and nothing has been lost from the earlier one.
spec fn keeps_owed(earlier: [Owed], later: [Owed]) -> Bool {
  owes_only(later)
    and every owed in earlier { is_kept(later, owed.change.pass(), owed.change.outcome()) }
}
