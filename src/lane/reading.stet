// A lane's loop. It reads each line, works out what it is, and does the lane's chores in between.
part of lane

// More lines than a pipe holds. Neither a gate's timeout nor a shutdown waits for a longer flood to
// end.
const max_backlog = 100_000

fn Lane.serve(edit self) {
  claim owes_only(@postponed)
  claim handles_every_line()

  // A gate doesn't time out with the turnstile's word unread, unless a flood is ahead of it.
  claim before Lane.cancel(_, _) {
    Input.next.calls.size >= max_backlog
      or (last Input.next returned event
        and if event is :line(line) { line.trim() == "cancel".bytes })
  }

  var input = Input()
  loop {
    @retry_postponed()
    if @shutdown.is_requested() { return @finish_input(edit input) }
    if @is_cut_off() { return }
    if @gate is some(gate) and Clock.monotonic() >= gate.admission.closes {
      @time_out(edit input)
      continue
    }

    match input.next(@time_to_next_chore(), edit @shutdown, edit @pace) {
      :line(line) => @handle(line.trim())
      :quiet => {}
      :ended => return
      :broken(e) => fail e
    }
  }
}

// A lane that can't print serves nobody new, but a skier at its open gate can still go through.
fn Lane.is_cut_off(self) -> Bool {
  @output_error is not none and not (@gate is some(gate) and gate.was_told_to_open)
}

fn Lane.time_to_next_chore(self) -> Duration {
  to_retry = if @postponed.is_empty() { forever } else { retry_interval }
  gate = @gate else return to_retry
  min(to_retry, gate.admission.closes - Clock.monotonic())
}

// Closes a gate whose time is up. It first answers the lines that are waiting, since the
// turnstile's word may be among them.
fn Lane.time_out(edit self, edit input: Input) {
  claim keeps_gate(old @gate, self)
  claim keeps_owed(old @postponed, @postponed) and handles_every_line()

  for _ in 0..max_backlog {
    invariant if old @gate is not none { @gate is not none and keeps_gate(old @gate, self) }

    :line(line) = input.next(0s, edit @shutdown, edit @pace) else break
    @handle(line.trim())
    if @gate is none { return }
  }

  @cancel(:timed_out)
}

// Answers the lines that are waiting when the lane is asked to shut down, since one may be a turn.
fn Lane.finish_input(edit self, edit input: Input) {
  claim @output_error is not none
    or Input.next.calls.size >= max_backlog
    or (last Input.next returned event and event is not :line(_))
  claim keeps_owed(old @postponed, @postponed) and handles_every_line()

  for _ in 0..max_backlog {
    if @is_cut_off() { return }
    match input.next(0s, edit @shutdown, edit @pace) {
      :line(line) => @handle(line.trim())
      :quiet | :ended => return
      :broken(e) => fail e
    }
  }
}

fn Lane.handle(edit self, line: [u8]) {
  // Every pass that's shown gets one answer, and is only tried at a gate that's shut.
  claim if passes.parse(line) is some(shown) {
    Lane.print.calls.size == 1 and last Lane.print(_, notice) returned _ and notice.pass == shown
  }

  claim if passes.parse(line) is not none and old @gate is none { Lane.decide called }
  claim before Lane.decide(lane, shown) { lane.gate is none and passes.parse(line) == shown }

  claim keeps_gate(old @gate, self)

  // A passage is only recorded on the turnstile's word, and no stray line cancels an admission.
  claim (Lane.confirm called)
    == (line == "turned".bytes
      or (old @gate is some(gate) and passes.parse_turn(line) == gate.admission.pass))
  claim (Lane.confirm_named called) == (passes.parse_turn(line) is not none)
  claim if Lane.cancel called { line == "cancel".bytes }

  // A turn that names one pass never counts against another.
  claim before Lane.start_saving(_, change) {
    if passes.parse_turn(line) is some(named) { change.pass() == named }
  }

  if line.is_empty() { return }
  if line == "turned".bytes { return @confirm() }
  if passes.parse_turn(line) is some(named) { return @confirm_named(named, Clock.monotonic()) }
  if line == "cancel".bytes {
    if @gate is none { return @print(notices.nothing_to_cancel()) }
    return @cancel(:canceled)
  }

  pass = passes.parse(line) else return @print(notices.not_a_pass())

  if @gate is some(gate) {
    return @print(notices.gate_in_use(pass, gate.admission.pass))
  }

  @decide(pass)
}

// The rest are terms for the claims.

spec fn handles_every_line() -> Bool {
  after Input.next returned :line(line) { Lane.handle(_, line.trim()) called }
}

// Whether a gate that was open still holds its pass, has had its outcome, or couldn't be told to
// close.
spec fn keeps_gate(earlier: Gate?, later: Lane) -> Bool {
  if earlier is some(gate) {
    (later.gate is some(kept) and kept.admission.pass == gate.admission.pass)
      or any Lane.start_saving(_, change) returned _ {
        change is :at_gate(ended, _) and ended.pass == gate.admission.pass
      }
      or (Lane.cancel called and later.gate is none and later.output_error is not none)
  }
}
