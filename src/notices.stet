// The sentences that a lane prints, and those that the staff's commands share with it. Each notice
// has a keyword for the gate and a reason for the attendant.
import zone { Zone }
import ./passes { Hold, LaneNumber, Pass, Refusal, Strikes, Suspect, Tally }

pub table Keyword | text: Str {
  open            | "OPEN"     // The gate opens.
  passed          | "PASSED"   // The skier has gone through, and that's on the disk.
  close           | "CLOSE"    // The gate closes without having turned.
  free            | "FREE"     // The cancel is on the disk.
  stop            | "STOP"     // The pass seems to have been handed back.
  blocked         | "BLOCKED"  // The staff have barred the pass.
  wait            | "WAIT"     // The pass may work in a moment.
  fault           | "FAULT"    // The memory couldn't be used.
  note            | "NOTE"     // Nothing was decided.
}

pub data Notice { keyword: Keyword, pass: Pass?, reason: Text }

pub fn Notice.line(self, lane: LaneNumber, now: Moment, local: Zone) -> Text {
  subject = if @pass is some(pass) { " {pass}" } else { "" }
  "{clock_time(now, local)} lane {lane} {@keyword.text}{subject}: {@reason}\n"
}

fn clock_time(moment: Moment, local: Zone) -> Text { local.format("%H:%M:%S", moment) }

// Writes whole seconds as people do, such as "9m 20s".
pub fn spoken(time: Duration) -> Text {
  seconds = time.seconds()
  if seconds == 0 { return "under a second" }
  parts = [(seconds / 3600, "h"), (seconds / 60 % 60, "m"), (seconds % 60, "s")]
  parts.filter(part => part.0 > 0).map(part => "{part.0}{part.1}").join(" ")
}

// This rounds up, so a skier who comes back at the time given is let in.
fn end_of(hold: Hold, local: Zone) -> Text {
  clock_time((hold.since + hold.length).round_up(1s), local)
}

fn describe(passage: Hold, now: Moment) -> Text {
  ago = if now < passage.since {
    "before the clock was set back"
  } else {
    "{spoken(now - passage.since)} ago"
  }

  "went through lane {passage.lane}, {ago}"
}

pub fn why_admitted(last_passage: Hold?, now: Moment) -> Text {
  passage = last_passage else return "no recent passage"
  "last {describe(passage, now)}"
}

pub fn why_refused(refusal: Refusal, now: Moment, local: Zone) -> Text {
  match refusal {
    :blocked => "this pass is blocked. Please go to the ticket office"
    :too_soon(passage) => {
      lap = "the ride and descent take {spoken(passage.length)}"
      "{describe(passage, now)}, but {lap}. Handed back? Good again at {end_of(passage, local)}"
    }
    :gate_open(admission) => {
      lane = if admission is some(held) { "lane {held.lane}" } else { "another lane" }
      "{lane} has just opened for this pass"
    }
    :unconfirmed(admission) => {
      doubt = "lane {admission.lane} lost track of this pass, and its gate may be open"
      "{doubt}. Good again at {end_of(admission, local)}"
    }
  }
}

pub fn admitted(pass: Pass, last_passage: Hold?, now: Moment) -> Notice {
  Notice { keyword: :open, pass, reason: why_admitted(last_passage, now) }
}

pub fn refused(pass: Pass, refusal: Refusal, tally: Tally, now: Moment, local: Zone) -> Notice {
  // A refusal never opens the gate, and only a passage that's too recent accuses the skier.
  claim result.keyword == match refusal {
    :blocked => Keyword.blocked
    :too_soon(_) => Keyword.stop
    :gate_open(_) | :unconfirmed(_) => Keyword.wait
  }

  reason = why_refused(refusal, now, local)
  match refusal {
    :blocked => Notice { keyword: :blocked, pass, reason }
    :too_soon(_) => Notice { keyword: :stop, pass, reason: reason + tally_ending(tally) }
    :gate_open(_) | :unconfirmed(_) => Notice { keyword: :wait, pass, reason }
  }
}

pub fn not_a_pass() -> Notice {
  Notice { keyword: :wait, pass: none, reason: "that isn't a pass number. Show the pass again" }
}

pub fn gate_in_use(pass: Pass, admitted_pass: Pass) -> Notice {
  Notice { keyword: :wait, pass, reason: "this gate is still open for pass {admitted_pass}" }
}

pub fn bucket_locked(pass: Pass) -> Notice {
  reason = "another lane is holding up this pass's record. Show the pass again"
  Notice { keyword: :wait, pass, reason }
}

pub fn shutting_down(pass: Pass) -> Notice {
  Notice { keyword: :wait, pass, reason: "this lane is shutting down. Use another lane" }
}

pub fn passed(pass: Pass, passage: Hold, local: Zone) -> Notice {
  reason = "the turnstile turned. Good again at {end_of(passage, local)}"
  Notice { keyword: :passed, pass, reason }
}

pub table CloseReason | text: Str {
  canceled            | "canceled before the turnstile moved"
  timed_out           | "the turnstile never moved"
  shutdown            | "the lane is shutting down"
}

pub fn closed(pass: Pass, why: CloseReason) -> Notice {
  Notice { keyword: :close, pass, reason: why.text }
}

pub fn freed(pass: Pass) -> Notice {
  Notice { keyword: :free, pass, reason: "that admission doesn't count" }
}

pub fn nothing_to_cancel() -> Notice {
  Notice { keyword: :note, pass: none, reason: "nothing to cancel" }
}

pub fn turn_without_admission() -> Notice {
  Notice { keyword: :note, pass: none, reason: "the turnstile moved, but no pass was admitted" }
}

pub fn unexpected_turn(pass: Pass) -> Notice {
  reason = "the turnstile moved, but this lane wasn't expecting a turn for that pass"
  Notice { keyword: :note, pass, reason }
}

pub fn postponed(pass: Pass) -> Notice {
  reason = "another lane is holding up this pass's record, which will be written later"
  Notice { keyword: :note, pass, reason }
}

// What a fault means for its pass.
pub table Effect    | text: Str {
  undecided         | "the gate stays shut"
  turn_delayed      | "went through, and is held until that's recorded"
  late_turn_delayed | "went through, but may be admitted until that's recorded"
  turn_expired      | "its lap is over, and may never have been recorded"
  turn_abandoned    | "went through, but that may not be recorded"
  cancel_lost       | "the pass may be held until this gate's time is up"
}

pub fn fault(pass: Pass, effect: Effect, cause: Str) -> Notice {
  Notice { keyword: :fault, pass, reason: "{effect.text}. Call for help: {cause}" }
}

pub fn abandoned(pass: Pass, has_turned: Bool) -> Notice {
  effect: Effect = if has_turned { :turn_abandoned } else { :cancel_lost }
  fault(pass, effect, "a second signal stopped the lane")
}

// Tells the ticket office why a pass can't be forgotten, and what to do about it.
pub fn why_kept(refusal: Refusal, local: Zone) -> Text {
  match refusal {
    :blocked => "it's blocked. Unblock it first"
    :too_soon(passage) =>
      "its lap is still running. Excuse it first, or try again at {end_of(passage, local)}"
    :gate_open(_) => "a gate has just opened for it. Try again once that lane has finished"
    :unconfirmed(admission) =>
      "lane {admission.lane}'s gate may be open for it. Try again at {end_of(admission, local)}"
  }
}

fn spoken_strikes(count: Strikes) -> Text { count.with_noun("strike", "strikes") }

// What a reason ends with to give the pass's strikes, if it has any.
pub fn tally_ending(tally: Tally) -> Text {
  match tally {
    :counted(0) => ""
    :counted(count) => " ({spoken_strikes(count)})"
    :unsaved => " (strike may not be saved)"
  }
}

pub fn suspect_line(suspect: Suspect) -> Text {
  block = if suspect.is_blocked { ", blocked" } else { "" }
  "{suspect.pass}: {spoken_strikes(suspect.strikes)}{block}"
}
