// Decides whether a pass may open a gate. It knows nothing about files or processes.

// A pass's number has at most 18 digits, so that each pass can have a byte of its own to lock.
pub type Pass = Int where 0 <= it < 1_000_000_000_000_000_000
pub type LaneNumber = Int where 1 <= it <= 9999

const max_strikes = 999

pub type Strikes = Int where 0 <= it <= max_strikes

// A pass's strikes, unless the one that it has just been given may not be on the disk.
pub type Tally = counted(Strikes) | unsaved

pub fn parse(digits: [u8]) -> Pass? { Pass.of(try digits.parse_digits(10)) }

// Returns the pass that a line such as "turned 4711" names.
pub fn parse_turn(line: [u8]) -> Pass? {
  rest = try line.strip_prefix("turned ")
  parse(rest[rest.skip(0, " ")..])
}

// How long a record is kept after its holds have ended, and so how long its strikes last.
const retention = 24h

// For this long after a passage, its lane's reader may see the pass a second time.
const double_read_time = 2s

// A time during which a lane keeps a pass from being used again.
pub data Hold { lane: LaneNumber, since: Moment, length: Duration }

// A hold also covers the same length of time before it began. So setting the clock back a little
// doesn't free a pass, and setting it back by an hour doesn't lock skiers out for an hour.
pub fn Hold.covers(self, now: Moment) -> Bool {
  claim result == ((now.micros() - @since.micros()).abs() < @length.micros())

  (now - @since).abs() < @length
}

// What's remembered about a pass.
// - `passage`: the turn whose lap ends last, which holds it for the shortest ride and descent.
// - `admission`: a gate that was opened for it, and whose turnstile hasn't confirmed.
// - `is_struck`: whether that passage has earned a strike.
// - `earlier_strikes`: those of the passages that it replaced.
pub data Record {
  pass: Pass,
  passage: Hold? = none,
  admission: Hold? = none,
  is_struck: Bool = false,
  earlier_strikes: Strikes = 0,
  is_blocked: Bool = false,
}

pub type Refusal =
  | blocked            // The staff have barred it.
  | too_soon(Hold)     // It couldn't have got back down since this passage.
  | gate_open(Hold?)   // A running lane has its gate open for it.
  | unconfirmed(Hold)  // A lane stopped while its gate was open, and that gate's time isn't up.

// Returns why the pass can't be admitted, or none if it can. `is_gate_open` says whether a running
// lane is still waiting for its turnstile. That outranks the clock, since the lane may be frozen.
pub fn Record.refusal(self, now: Moment, is_gate_open: Bool) -> Refusal? {
  // A second gate never opens beside the first.
  claim if is_gate_open { result is not none }

  // A block outranks every other reason, at any time.
  claim (result == :blocked) == @is_blocked

  // A pass that's handed back is caught, however close to the end of the lap that is.
  claim if @passage is some(passage)
      and passage.since <= now
      and now.micros() < passage.since.micros() + passage.length.micros() {
    if @is_blocked { result == :blocked } else { result == :too_soon(passage) }
  }

  // Only a confirmed passage accuses a skier, and never one who had time to get down.
  claim if result is some(:too_soon(passage)) {
    @passage == passage and now.micros() < passage.since.micros() + passage.length.micros()
  }

  // Nothing else refuses a pass.
  claim (result is none)
    == not (@is_blocked or is_gate_open or is_held(@passage, now) or is_held(@admission, now))

  if @is_blocked { return :blocked }
  if @passage is some(passage) and passage.covers(now) { return :too_soon(passage) }
  if is_gate_open { return :gate_open(@admission) }
  if @admission is some(admission) and admission.covers(now) { return :unconfirmed(admission) }
  none
}

spec fn is_held(hold: Hold?, now: Moment) -> Bool { hold is some(held) and held.covers(now) }

// The passage stays beside the admission, so that a cancel has nothing to put back.
pub fn Record.admitted(self, admission: Hold) -> Record { Record { ..self, admission } }

pub fn Record.canceled(self) -> Record { Record { ..self, admission: none } }

pub fn Record.with_block(self, is_blocked: Bool) -> Record { Record { ..self, is_blocked } }

pub fn Record.confirmed(self, passage: Hold, now: Moment) -> Record {
  Record { ..@with_passage(passage, now), admission: none }
}

// Keeps whichever lap ends later, and leaves any admission alone. A turn that's saved twice
// changes nothing the second time, so it keeps the strike that it has earned in between.
pub fn Record.with_passage(self, passage: Hold, now: Moment) -> Record {
  claim result == self
    or result == Record { ..self, passage, is_struck: false, earlier_strikes: @strikes(now) }
  claim if @passage == passage { result == self }

  // Neither lap is cut short, whichever was saved first.
  claim every later: Moment {
    if later >= now and (lasts(passage, now, later) or lasts(@passage, now, later)) {
      is_held(result.passage, later)
    }
  }

  if @passage is some(known) and known.rank(now) >= passage.rank(now) { return self }
  Record { ..self, passage, is_struck: false, earlier_strikes: @strikes(now) }
}

// On a steady clock only the end matters. But a passage from before the clock was set back may end
// later without holding the pass now, and mustn't stand in for one that does.
fn Hold.rank(self, now: Moment) -> (Bool, Int) {
  (@covers(now), @since.micros() + @length.micros())
}

spec fn lasts(hold: Hold?, from: Moment, to: Moment) -> Bool {
  is_held(hold, from) and is_held(hold, to)
}

pub fn Record.strikes(self, now: Moment) -> Strikes {
  // They all lapse 24 hours after the end of the latest lap, and none does before.
  claim if @passage is some(passage) {
    end = passage.since.micros() + passage.length.micros()
    if now.micros() >= end + 24h.micros() {
      result == 0
    } else {
      result == min(@earlier_strikes + Int(@is_struck), 999)
    }
  }

  if is_long_over(@passage, now) { return 0 }
  min(@earlier_strikes + Int(@is_struck), max_strikes)
}

// Returns whether the pass may get a strike when that lane refuses it for that reason. It only gets
// one if `Pace.allows_strike` agrees.
pub fn Record.allows_strike(self, refusal: Refusal, lane: LaneNumber, now: Moment) -> Bool {
  claim result
    == (refusal is :too_soon(cited)
      and not @is_struck
      and (lane != cited.lane or now.micros() >= cited.since.micros() + 2_000_000))

  :too_soon(passage) = refusal else return false
  is_double_read = lane == passage.lane and now - passage.since < double_read_time
  not @is_struck and not is_double_read
}

pub fn Record.struck(self) -> Record { Record { ..self, is_struck: true } }

// Ends the lap now, and takes back its strike. Returns none if no lap is running. The passage
// stays, since the earlier strikes lapse by its end.
pub fn Record.excused(self, now: Moment) -> Record? {
  claim (result is not none) == is_held(@passage, now)
  claim if result is some(freed) {
    freed == Record { ..self, passage: freed.passage, is_struck: false }
      and freed.passage is some(ended)
      and ended.since.micros() + ended.length.micros() == now.micros()
  }

  passage = try @passage
  if not passage.covers(now) { return none }
  Record { ..self, passage: Hold { ..passage, length: now - passage.since }, is_struck: false }
}

pub data Suspect { pass: Pass, strikes: Strikes, is_blocked: Bool }

// Returns none if the pass has neither strikes nor a block.
pub fn Record.as_suspect(self, now: Moment) -> Suspect? {
  strikes = @strikes(now)
  if strikes == 0 and not @is_blocked { return none }
  Suspect { pass: @pass, strikes, is_blocked: @is_blocked }
}

// Returns whether the record's place may be given to another pass.
pub fn Record.is_stale(self, now: Moment) -> Bool {
  // Forgetting a record never lets a pass in or loses a strike, now or at any later time.
  claim every later: Moment {
    if result and later >= now {
      not @is_blocked
        and @strikes(later) == 0
        and not is_held(@passage, later)
        and not is_held(@admission, later)
    }
  }

  not @is_blocked and is_long_over(@passage, now) and is_long_over(@admission, now)
}

fn is_long_over(hold: Hold?, now: Moment) -> Bool {
  held = hold else return true
  now - held.since - held.length >= retention
}

// After a cancel, a pass is treated as if it had never been shown.
pub proof fn cancel_leaves_no_trace(record: Record, admission: Hold) {
  require record.admission is none

  claim record.admitted(admission).canceled() == record
}

// A skier whose admission was canceled can use any gate at once.
pub proof fn cancel_frees_the_pass(record: Record, admission: Hold) {
  require record.refusal(admission.since, false) is none

  claim record.admitted(admission).canceled().refusal(admission.since, false) is none
}

// Even if its lane dies, an admission keeps other gates shut for as long as its own may be open.
pub proof fn admission_outlives_its_lane(record: Record, admission: Hold, now: Moment) {
  require admission.since <= now, now - admission.since < admission.length

  claim record.admitted(admission).refusal(now, false) is not none
}

// Once the turnstile has turned, the pass is refused for the whole lap, and after that only for
// another passage or a block.
pub proof fn passage_lasts_one_lap(record: Record, passage: Hold, saved: Moment, now: Moment) {
  require passage.since <= saved <= now

  spec is_free = record.confirmed(passage, saved).refusal(now, false) is none
  spec is_over = now - passage.since >= passage.length
  claim if is_free { is_over }
  claim if is_over and not is_held(record.passage, now) and not record.is_blocked { is_free }
}

// A gate may be open for the pass when its late turn is saved. However that gate's admission ends,
// the pass is refused for the late turn's whole lap, even if it's then unblocked.
pub proof fn late_turn_outlives_a_gate(
  record: Record,
  late: Hold,
  saved: Moment,
  other: Hold,
  settled: Moment,
  now: Moment,
) {
  require late.since <= saved <= settled <= now, now - late.since < late.length
  require other.since <= settled

  spec charged = record.with_passage(late, saved)
  claim charged.canceled().with_block(false).refusal(now, false) is some(:too_soon(_))
  claim charged.confirmed(other, settled).with_block(false).refusal(now, false)
    is some(:too_soon(_))
}

// Strikes never refuse a pass or lengthen a wait.
pub proof fn strikes_refuse_nobody(record: Record, now: Moment, is_gate_open: Bool) {
  spec clean = Record { ..record, is_struck: false, earlier_strikes: 0 }
  claim record.refusal(now, is_gate_open) == clean.refusal(now, is_gate_open)
}

// A turn gives no strike, and brings back none that had lapsed. Nor can a skier ride strikes off.
pub proof fn turn_keeps_the_count(record: Record, passage: Hold, saved: Moment, later: Moment) {
  require saved <= later

  spec ridden = record.confirmed(passage, saved)
  claim ridden.strikes(later) <= record.strikes(saved)
  claim if passage.covers(saved) { ridden.strikes(saved) == record.strikes(saved) }
}

// A passage that has earned its strike earns no other, at any lane or time.
pub proof fn passage_earns_one_strike(
  record: Record,
  refusal: Refusal,
  lane: LaneNumber,
  now: Moment,
) {
  claim record.strikes(now) <= record.struck().strikes(now) <= record.strikes(now) + 1
  claim not record.struck().allows_strike(refusal, lane, now)
}

// An excused skier is never stopped for that passage, and has just the strikes from before it.
pub proof fn excuse_clears_one_passage(record: Record, now: Moment, later: Moment) {
  require now <= later

  claim if record.excused(now) is some(freed) {
    freed.refusal(later, false) is not some(:too_soon(_))
      and freed.strikes(now) == record.earlier_strikes
  }
}

// Nothing but an unblock lets a blocked pass in, or gives its place away.
pub proof fn block_outlasts_everything(record: Record, passage: Hold, now: Moment, other: Moment) {
  require record.is_blocked

  claim is_barred(record, other) and is_barred(record.canceled(), other)
  claim is_barred(record.confirmed(passage, now), other)
  claim is_barred(record.with_passage(passage, now), other)
  claim if record.excused(now) is some(freed) { is_barred(freed, other) }
}

spec fn is_barred(record: Record, now: Moment) -> Bool {
  record.refusal(now, false) is not none and not record.is_stale(now)
}
