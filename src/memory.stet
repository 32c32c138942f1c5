// The memory that the lanes share. Each decision and each try at recording an outcome opens the
// file afresh, so whatever goes wrong, closing it leaves no bucket locked.
import ./buckets { Branch, Bucket, Slot }
import ./layout { PageNumber }
import ./pages { Pages, Trouble }
import ./passes { Hold, LaneNumber, Pass, Record, Refusal }

// The right to have a gate open for a pass. No lane can admit that pass while this exists.
pub unique type Admission {
  path: Path,
  gate_mark: Pages,  // This stays open only to keep the pass's byte locked.
  pub readonly pass: Pass,
  pub readonly last_passage: Hold?,
  pub readonly closes: MonotonicTime,
}

pub type Decision = admitted(Admission) | refused(Refusal, Moment)

pub type Outcome = turned(passage: Hold) | never_moved

// A bucket whose page is locked.
data Place { page: PageNumber, branch: Branch, bucket: Bucket }

// Follows the splits down to the pass's bucket, and locks that. A page on the way is only locked if
// its split isn't complete, and never together with another.
fn lock_bucket(file: Pages, pass: Pass, deadline: MonotonicTime) -> Place {
  var page = layout.first_bucket, branch = buckets.every_pass
  loop {
    match file.visit(page, branch, deadline) {
      :locked(bucket) => return Place { page, branch, bucket }
      :replaced(halves) => {
        side = buckets.side_of(pass, branch.depth)
        branch = branch.half(side) else fail Trouble.damaged(page)
        page = halves.on(side)
      }
    }
  }
}

// Locks the pass's bucket, and splits it as often as it takes to make room for the pass.
fn lock_slot(file: Pages, pass: Pass, deadline: MonotonicTime) -> (Place, Slot) {
  loop {
    place = lock_bucket(file, pass, deadline)
    if place.bucket.slot_for(pass, Clock.now()) is some(slot) { return (place, slot) }
    file.split(place.page, place.branch, place.bucket)
    file.unlock(place.page)
  }
}

// Decides and records under one lock, so a second lane sees what the first has decided. Fails with
// `busy` if the pass's bucket is still locked at the deadline.
pub fn admit(
  path: Path,
  pass: Pass,
  lane: LaneNumber,
  turnstile_wait: Duration,
  deadline: MonotonicTime,
) -> Decision {
  // A pass is only admitted if the rules allow it, and once its gate is marked and its record
  // saved.
  claim before Pages.mark_gate_open(_, marked) {
    marked == pass and last Record.refusal returned none
  }

  claim if succeeds and result is :admitted(_) {
    Pages.mark_gate_open returned _ and Pages.save_record returned _
  }

  // The bucket stays locked from the decision until the record is saved.
  claim before Pages.unlock(_, _) { Record.refusal never called or Pages.save_record returned _ }

  file = Pages.open(path, can_write: true)
  (place, slot) = lock_slot(file, pass, deadline)
  (now, closes) = (Clock.now(), Clock.monotonic() + turnstile_wait)
  record = place.bucket.record_of(pass)
  if record.refusal(now, file.is_gate_open(pass)) is some(refusal) { return :refused(refusal, now) }

  file.mark_gate_open(pass)
  admission = Hold { lane, since: now, length: turnstile_wait }
  file.save_record(place.page, slot, record.admitted(admission))
  file.unlock(place.page)
  :admitted(Admission { path, gate_mark: file, pass, last_passage: record.passage, closes })
}

// An admission whose outcome may not be on the disk. It goes on holding its pass.
pub data Unsettled { admission: Admission, obstacle: Obstacle }

pub type Obstacle = locked | fault(cause: Text)

// Records what the turnstile did, and ends the admission. If the bucket is still locked at the
// deadline, or the memory fails, it returns the admission for another try.
pub fn Admission.settle(take self, outcome: Outcome, deadline: MonotonicTime) -> Unsettled? {
  claim if result is none { Pages.save_record returned _ }

  save_outcome(@path, @pass, outcome, deadline) catch e {
    obstacle: Obstacle = if e is Trouble.busy { :locked } else { :fault("{e}") }
    return Unsettled { admission: self, obstacle }
  }

  none
}

fn save_outcome(path: Path, pass: Pass, outcome: Outcome, deadline: MonotonicTime) {
  file = Pages.open(path, can_write: true)
  (place, slot) = lock_slot(file, pass, deadline)
  record = place.bucket.record_of(pass)
  settled = match outcome {
    :turned(passage) => record.confirmed(passage)
    :never_moved => record.canceled()
  }

  file.save_record(place.page, slot, settled)
}

pub data Status { record: Record, refusal: Refusal?, now: Moment }

// Returns what a lane would find, and changes nothing.
pub fn look_up(path: Path, pass: Pass, deadline: MonotonicTime) -> Status {
  file = Pages.open(path, can_write: false)
  record = lock_bucket(file, pass, deadline).bucket.record_of(pass)
  now = Clock.now()
  Status { record, refusal: record.refusal(now, file.is_gate_open(pass)), now }
}
