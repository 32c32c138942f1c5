// The memory that the lanes share. Each passage opens the file afresh, so whatever goes wrong,
// closing it leaves no lock behind and the next skier gets a clean start.
import ./buckets { Bucket, Depth, Slot }
import ./layout { PageNumber }
import ./pages { Pages, Trouble }
import ./passes { Hold, LaneNumber, Pass, Record, Refusal }

// The right to have a gate open for a pass. No lane can admit that pass while this exists.
pub unique type Admission {
  pages: Pages,
  pub readonly pass: Pass,
  pub readonly last_passage: Hold?,
  pub readonly closes: MonotonicTime,
}

pub type Decision = admitted(Admission) | refused(Refusal, Moment)

pub type Outcome = turned(passage: Hold) | never_moved

// A bucket whose page is locked.
data Place { page: PageNumber, depth: Depth, bucket: Bucket }

// Follows the splits down to the pass's bucket, and locks that. A page on the way is only locked if
// its split isn't complete, and never together with another.
fn lock_bucket(file: Pages, pass: Pass, deadline: MonotonicTime) -> Place {
  var page = layout.first_bucket
  for depth in 0..buckets.depth_limit {
    match file.visit(page, deadline) {
      :locked(bucket) => return Place { page, depth, bucket }
      :replaced(halves) => page = halves.on(buckets.side_of(pass, depth))
    }
  }

  fail Trouble.damaged(page)
}

// Locks the pass's bucket, and splits it as often as it takes to make room for the pass.
fn lock_slot(file: Pages, pass: Pass, deadline: MonotonicTime) -> (Place, Slot) {
  loop {
    place = lock_bucket(file, pass, deadline)
    if place.bucket.slot_for(pass, Clock.now()) is some(slot) { return (place, slot) }
    file.split(place.page, place.bucket, place.depth)
    file.unlock(place.page)
  }
}

// Decides and records under one lock, so a second lane sees what the first has decided. Fails with
// `busy` if the pass's bucket is still locked at the deadline.
pub fn admit(
  path: Path,
  pass: Pass,
  lane: LaneNumber,
  turnstile_wait: Duration,
  deadline: MonotonicTime,
) -> Decision {
  // A pass is only admitted if the rules allow it, and once its gate is marked and its record
  // saved.
  claim before Pages.mark_gate_open(_, marked) {
    marked == pass and last Record.refusal returned none
  }

  claim if succeeds and result is :admitted(_) {
    Pages.mark_gate_open returned _ and Pages.save_record returned _
  }

  // The bucket stays locked from the decision until the record is saved.
  claim before Pages.unlock(_, _) { Record.refusal never called or Pages.save_record returned _ }

  file = Pages.open(path, can_write: true)
  (place, slot) = lock_slot(file, pass, deadline)
  (now, closes) = (Clock.now(), Clock.monotonic() + turnstile_wait)
  record = place.bucket.record_of(pass)
  if record.refusal(now, file.is_gate_open(pass)) is some(refusal) { return :refused(refusal, now) }

  file.mark_gate_open(pass)
  admission = Hold { lane, since: now, length: turnstile_wait }
  file.save_record(place.page, slot, record.admitted(admission))
  file.unlock(place.page)
  :admitted(Admission { pages: file, pass, last_passage: record.passage, closes })
}

// Records what the turnstile did, and ends the admission. If the bucket is still locked at the
// deadline, it returns the admission, which goes on holding the pass, for another try.
pub fn Admission.settle(take self, outcome: Outcome, deadline: MonotonicTime) -> Admission? {
  claim if succeeds and result is none { Pages.save_record returned _ }

  (place, slot) = lock_slot(@pages, @pass, deadline) catch Trouble.busy { return self }
  record = place.bucket.record_of(@pass)
  settled = match outcome {
    :turned(passage) => record.confirmed(passage)
    :never_moved => record.canceled()
  }

  @pages.save_record(place.page, slot, settled)
  none
}

pub data Status { record: Record, refusal: Refusal?, now: Moment }

// Returns what a lane would find, and changes nothing.
pub fn look_up(path: Path, pass: Pass, deadline: MonotonicTime) -> Status {
  file = Pages.open(path, can_write: false)
  record = lock_bucket(file, pass, deadline).bucket.record_of(pass)
  now = Clock.now()
  Status { record, refusal: record.refusal(now, file.is_gate_open(pass)), now }
}
