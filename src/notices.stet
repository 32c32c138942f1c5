// What a lane prints. Each notice has a keyword for the gate and a reason for the attendant.
import zone { Zone }
import ./passes { Hold, LaneNumber, Pass, Refusal, Strikes, Suspect, Tally }

pub table Keyword | text: Str {
  open            | "OPEN"     // The gate opens.
  passed          | "PASSED"   // The skier has gone through, and that's on the disk.
  close           | "CLOSE"    // The gate closes without having turned.
  free            | "FREE"     // The cancel is on the disk.
  stop            | "STOP"     // The pass seems to have been handed back.
  blocked         | "BLOCKED"  // The staff have barred the pass.
  wait            | "WAIT"     // The pass may work in a moment.
  fault           | "FAULT"    // The memory couldn't be used.
  note            | "NOTE"     // Nothing was decided.
}

pub data Notice { keyword: Keyword, pass: Pass?, reason: Text }

pub fn Notice.line(self, lane: LaneNumber, now: Moment, local: Zone) -> Text {
  subject = if @pass is some(pass) { " {pass}" } else { "" }
  "{clock_time(now, local)} lane {lane} {@keyword.text}{subject}: {@reason}\n"
}

fn clock_time(moment: Moment, local: Zone) -> Text { local.format("%H:%M:%S", moment) }

// Writes whole seconds as people do, such as "9m 20s".
pub fn spoken(time: Duration) -> Text {
  seconds = time.seconds()
  if seconds == 0 { return "under a second" }
  parts = [(seconds / 3600, "h"), (seconds / 60 % 60, "m"), (seconds % 60, "s")]
  parts.filter(part => part.0 > 0).map(part => "{part.0}{part.1}").join(" ")
}

// This rounds up, so a skier who comes back at the time given is let in.
pub fn end_of(hold: Hold, local: Zone) -> Text {
  clock_time((hold.since + hold.length).round_up(1s), local)
}

fn describe(passage: Hold, now: Moment) -> Text {
  ago = if now < passage.since {
    "before the clock was set back"
  } else {
    "{spoken(now - passage.since)} ago"
  }

  "went through lane {passage.lane}, {ago}"
}

pub fn admitted(pass: Pass, last_passage: Hold?, now: Moment) -> Notice {
  reason = if last_passage is some(passage) {
    "last {describe(passage, now)}"
  } else {
    "no recent passage"
  }

  Notice { keyword: :open, pass, reason }
}

pub fn refused(pass: Pass, refusal: Refusal, now: Moment, local: Zone) -> Notice {
  // A refusal never opens the gate, and only a passage that's too recent accuses the skier.
  claim result.keyword == match refusal {
    :blocked => Keyword.blocked
    :too_soon(_) => Keyword.stop
    :gate_open(_) | :unconfirmed(_) => Keyword.wait
  }

  match refusal {
    :blocked => Notice {
      keyword: :blocked,
      pass,
      reason: "this pass is blocked. Please go to the ticket office",
    }
    :too_soon(passage) => {
      lap = "the ride and descent take {spoken(passage.length)}"
      reason =
        "{describe(passage, now)}, but {lap}. Handed back? Good again at {end_of(passage, local)}"
      Notice { keyword: :stop, pass, reason }
    }
    :gate_open(admission) => {
      lane = if admission is some(held) { "lane {held.lane}" } else { "another lane" }
      Notice { keyword: :wait, pass, reason: "{lane} has just opened for this pass" }
    }
    :unconfirmed(admission) => {
      reason = "lane {admission.lane} lost track of this pass, and its gate may be open. Good again at {end_of(admission, local)}"
      Notice { keyword: :wait, pass, reason }
    }
  }
}

// Tells the ticket office why a pass can't be forgotten, and what to do about it.
pub fn why_kept(refusal: Refusal, local: Zone) -> Text {
  match refusal {
    :blocked => "it's blocked. Unblock it first"
    :too_soon(passage) =>
      "its lap is still running. Excuse it first, or try again at {end_of(passage, local)}"
    :gate_open(_) => "a gate has just opened for it. Try again once that lane has finished"
    :unconfirmed(admission) =>
      "lane {admission.lane}'s gate may be open for it. Try again at {end_of(admission, local)}"
  }
}

fn spoken_strikes(count: Strikes) -> Text { count.with_noun("strike", "strikes") }

// Ends the reason with the pass's strikes, if it has any.
pub fn Notice.with_tally(self, tally: Tally) -> Notice {
  ending = match tally {
    :counted(0) => ""
    :counted(count) => " ({spoken_strikes(count)})"
    :unsaved => " (strike may not be saved)"
  }

  Notice { ..self, reason: @reason + ending }
}

pub fn suspect_line(suspect: Suspect) -> Text {
  block = if suspect.is_blocked { ", blocked" } else { "" }
  "{suspect.pass}: {spoken_strikes(suspect.strikes)}{block}"
}
