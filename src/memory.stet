// The memory that the lanes share. Each decision and each try at recording an outcome opens the
// file afresh, so whatever goes wrong, closing it leaves no bucket locked.
import io
import ./buckets { Branch, Bucket, Slot }
import ./layout { PageNumber }
import ./paces { Pace }
import ./pages { Pages, Trouble }
import ./passes { Hold, LaneNumber, Pass, Record, Refusal, Tally }

// The right to have a gate open for a pass. No lane can admit that pass while this exists.
pub unique type Admission {
  gate_mark: Pages,  // This stays open only to keep the pass's byte locked.
  pub readonly pass: Pass,
  pub readonly last_passage: Hold?,
  pub readonly decided: Moment,
  pub readonly closes: MonotonicTime,
}

pub type Decision = admitted(Admission) | refused(Refusal, Moment, Tally)

pub type Outcome = turned(passage: Hold) | never_moved | never_opened

// A bucket whose page is locked.
data Place { page: PageNumber, branch: Branch, bucket: Bucket }

// Follows the splits down to the pass's bucket, and locks that. A page on the way is only locked if
// its split isn't complete, and never together with another.
fn lock_bucket(file: Pages, pass: Pass, deadline: MonotonicTime) -> Place {
  // It starts at the first bucket, and goes on to the half on the pass's side each time.
  claim before Pages.visit(_, next_page, next_branch, _) {
    if Pages.visit never called {
      next_page == layout.first_bucket and next_branch == buckets.every_pass
    } else {
      last Pages.visit(_, _, parent, _) returned :replaced(halves)
        and next_page == halves.on(buckets.side_of(pass, parent.depth))
        and next_branch == parent.half(buckets.side_of(pass, parent.depth))
    }
  }

  claim if succeeds {
    result.branch.has(pass)
      and pages.is_locked(result.page)
      and last Pages.visit(_, result.page, result.branch, _) returned :locked(bucket)
      and bucket == result.bucket
  }

  var page = layout.first_bucket, branch = buckets.every_pass
  loop {
    match file.visit(page, branch, deadline) {
      :locked(bucket) => return Place { page, branch, bucket }
      :replaced(halves) => {
        side = buckets.side_of(pass, branch.depth)
        branch = branch.half(side) else fail Trouble.damaged(page)
        page = halves.on(side)
      }
    }
  }
}

// Locks the pass's bucket, and splits it as often as it takes to make room for the pass.
fn lock_slot(file: Pages, pass: Pass, deadline: MonotonicTime) -> (Place, Slot) {
  claim before lock_bucket(_, sought, _) { sought == pass }

  // Only the bucket that has just been locked and read is split.
  claim before Pages.split(_, page, branch, bucket) {
    pages.is_locked(page)
      and last lock_bucket returned place
      and place == Place { page, branch, bucket }
  }

  claim if succeeds {
    last lock_bucket returned place
      and place == result.0
      and last Clock.now returned now
      and place.bucket.slot_for(pass, now) == result.1
  }

  loop {
    place = lock_bucket(file, pass, deadline)
    if place.bucket.slot_for(pass, Clock.now()) is some(slot) { return (place, slot) }
    file.split(place.page, place.branch, place.bucket)
    file.unlock(place.page)
  }
}

// Whether it's the pass's record, in the bucket that was last locked for it.
spec fn is_found(record: Record, pass: Pass) -> Bool {
  last lock_slot returned (place, _) and record == place.bucket.record_of(pass)
}

// Whether it's the slot that was chosen in that bucket, which is still locked.
spec fn is_slot_found(page: PageNumber, slot: Slot) -> Bool {
  pages.is_locked(page)
    and last lock_slot returned (place, found)
    and page == place.page
    and slot == found
}

// Whether a slot has been chosen, and its record is still to be saved.
spec fn is_changing_record() -> Bool { lock_slot returned _ and not Pages.save_record returned _ }

// Decides and records under one lock, so a second lane sees what the first has decided. Fails with
// `busy` if the pass's bucket is still locked at the deadline.
pub fn admit(
  path: Path,
  pass: Pass,
  lane: LaneNumber,
  turnstile_wait: Duration,
  pace: Pace,
  deadline: MonotonicTime,
) -> Decision {
  // The pass's bucket is locked just once, for writing, and before its gate is looked at.
  claim before Pages.open(opened, can_write) {
    opened == path and can_write and Pages.open never called
  }

  claim never uses Pages.lock except [lock_slot]
  claim before lock_slot(_, sought, _) { sought == pass and lock_slot never called }
  claim before Pages.is_gate_open(_, _) { lock_slot returned _ }

  // The rules are asked about this pass's own record, the time and the state of its gate.
  claim before Record.refusal(asked, at, is_open) {
    is_found(asked, pass)
      and last Clock.now returned time
      and time == at
      and last Pages.is_gate_open(_, pass) returned answer
      and answer == is_open
  }

  // A pass is only refused for the reason that the rules give, and then nothing is recorded but a
  // strike that it has earned, at a lane that's keeping up. That's only counted once it's saved.
  claim if succeeds and result is :refused(reason, _, tally) {
    last Record.refusal(asked, time, _) returned some(given)
      and given == reason
      and last Clock.monotonic returned steady
      and if not (asked.allows_strike(reason, lane, time) and pace.allows_strike(steady)) {
        Pages.save_record never called and tally == :counted(asked.strikes(time))
      } else if Pages.save_record returned _ {
        tally == :counted(asked.struck().strikes(time))
      } else {
        tally == :unsaved
      }
  }

  // The wait for the bucket may be what puts the lane behind, so its pace is judged after that.
  claim after lock_slot returned _ { Clock.monotonic called }

  // A strike that can't be saved doesn't turn a refusal into a fault.
  claim if Record.refusal returned some(_) { succeeds }

  // What's saved is that record with this admission or that strike, and with all else as it was.
  claim before Pages.save_record(_, page, at, saved) {
    is_slot_found(page, at)
      and saved.pass == pass
      and last Record.refusal(asked, time, _) returned answer
      and match answer {
        none => saved
          == Record { ..asked, admission: Hold { lane, since: time, length: turnstile_wait } }
        some(reason) => asked.allows_strike(reason, lane, time)
          and last Clock.monotonic returned steady
          and pace.allows_strike(steady)
          and saved == Record { ..asked, is_struck: true }
      }
  }

  claim if succeeds and result is :admitted(granted) {
    granted.pass == pass
      and last Record.refusal(_, time, _) returned none
      and granted.decided == time
  }

  // A pass is only admitted if the rules allow it, and once its gate is marked and its record
  // saved.
  claim before Pages.mark_gate_open(_, marked) {
    marked == pass and last Record.refusal returned none
  }

  claim if succeeds and result is :admitted(_) {
    Pages.mark_gate_open returned _ and Pages.save_record returned _
  }

  // The bucket stays locked from the decision until the record is saved.
  claim before Pages.unlock(_, _) { Record.refusal never called or Pages.save_record returned _ }
  claim before Disk.lock(_, _, _, mode) { mode != :unlock or not is_changing_record() }

  file = Pages.open(path, can_write: true)
  (place, slot) = lock_slot(file, pass, deadline)
  (now, steady_now) = (Clock.now(), Clock.monotonic())
  record = place.bucket.record_of(pass)
  if record.refusal(now, file.is_gate_open(pass)) is some(refusal) {
    if not (record.allows_strike(refusal, lane, now) and pace.allows_strike(steady_now)) {
      return :refused(refusal, now, :counted(record.strikes(now)))
    }

    struck = record.struck()
    file.save_record(place.page, slot, struck) catch _ { return :refused(refusal, now, :unsaved) }
    return :refused(refusal, now, :counted(struck.strikes(now)))
  }

  file.mark_gate_open(pass)
  admission = Hold { lane, since: now, length: turnstile_wait }
  file.save_record(place.page, slot, record.admitted(admission))
  file.unlock(place.page)
  :admitted(Admission {
    gate_mark: file,
    pass,
    last_passage: record.passage,
    decided: now,
    closes: steady_now + turnstile_wait,
  })
}

// An outcome that a lane has to save. An admission goes on holding its pass for as long as its
// change exists. A late turn's admission has already ended, so it holds nothing.
pub type Change = at_gate(Admission, Outcome) | late_turn(Pass, passage: Hold)

pub fn Change.pass(self) -> Pass {
  match self {
    :at_gate(admission, _) => admission.pass
    :late_turn(pass, _) => pass
  }
}

pub fn Change.outcome(self) -> Outcome {
  match self {
    :at_gate(_, outcome) => outcome
    :late_turn(_, passage) => :turned(passage)
  }
}

// A change that may not be on the disk, and why.
pub data Unsaved { change: Change, obstacle: Obstacle }

pub type Obstacle = locked | fault(cause: Text)

// Saves the change, which ends any admission that it has. If the bucket is still locked at the
// deadline, or the memory fails, it returns the change for another try.
pub fn Change.try_once(take self, path: Path, deadline: MonotonicTime) -> Unsaved? {
  claim if result is none { Pages.save_record returned _ }
  claim if result is some(unsaved) {
    unsaved.change.pass() == @pass() and unsaved.change.outcome() == @outcome()
  }

  claim before Pages.open(opened, can_write) {
    opened == path and can_write and Pages.open never called
  }

  claim never uses Pages.lock except [lock_slot]
  claim before lock_slot(_, sought, _) { sought == @pass() }
  claim before Disk.lock(_, _, _, mode) { mode != :unlock or not is_changing_record() }

  // It saves this pass's record in the slot that was found for it, and doesn't touch a block.
  claim before Pages.save_record(_, page, slot, saved) {
    is_slot_found(page, slot)
      and saved.pass == @pass()
      and last lock_slot returned (place, _)
      and saved.is_blocked == place.bucket.record_of(@pass()).is_blocked
  }

  // At a gate, the admission is taken away. A turn adds its passage, and a cancel leaves the one
  // that's there.
  claim before Pages.save_record(_, _, _, saved) {
    if self is :at_gate(admission, outcome) {
      saved.admission is none and last lock_slot returned (place, _) and match outcome {
        :turned(passage) => last Clock.now returned now
          and saved == Record {
            ..place.bucket.record_of(admission.pass).with_passage(passage, now),
            admission: none,
          }
        :never_moved | :never_opened => saved
          == Record { ..place.bucket.record_of(admission.pass), admission: none }
      }
    }
  }

  // A late turn adds its passage, and keeps the admission of any gate that has opened since.
  claim before Pages.save_record(_, _, _, saved) {
    if self is :late_turn(pass, passage) {
      last lock_slot returned (place, _)
        and last Clock.now returned now
        and saved == place.bucket.record_of(pass).with_passage(passage, now)
        and saved.admission == place.bucket.record_of(pass).admission
    }
  }

  @write(path, deadline) catch e {
    obstacle: Obstacle = if e is Trouble.busy { :locked } else { :fault("{e}") }
    return Unsaved { change: self, obstacle }
  }

  none
}

fn Change.write(self, path: Path, deadline: MonotonicTime) {
  file = Pages.open(path, can_write: true)
  (place, slot) = lock_slot(file, @pass(), deadline)
  record = place.bucket.record_of(@pass())
  changed = match self {
    :at_gate(_, :turned(passage)) => record.confirmed(passage, Clock.now())
    :at_gate(_, :never_moved | :never_opened) => record.canceled()
    :late_turn(_, passage) => record.with_passage(passage, Clock.now())
  }

  // Even a record that's unchanged is saved, since it may be readable without being on the disk.
  file.save_record(place.page, slot, changed)
}

// The lane that made the file may have died before its name was on the disk. A lane makes sure of
// that when it starts, and the staff's commands do here.
fn open_for_staff(path: Path) -> Pages {
  file = Pages.open(path, can_write: true)
  io.sync_parent(path)
  file
}

// The record is saved even if it's unchanged, since it may be readable without being on the disk.
pub fn set_block(path: Path, pass: Pass, is_blocked: Bool, deadline: MonotonicTime) {
  claim if succeeds {
    io.sync_parent(path) returned _ and Pages.save_record returned _
  }

  claim before Pages.open(opened, can_write) { opened == path and can_write }
  claim before lock_slot(_, sought, _) { sought == pass }
  claim before Disk.lock(_, _, _, mode) { mode != :unlock or not is_changing_record() }

  // Nothing changes but the block.
  claim before Pages.save_record(_, page, at, saved) {
    is_slot_found(page, at)
      and last lock_slot returned (found, _)
      and saved == Record { ..found.bucket.record_of(pass), is_blocked }
  }

  file = open_for_staff(path)
  (place, slot) = lock_slot(file, pass, deadline)
  file.save_record(place.page, slot, place.bucket.record_of(pass).with_block(is_blocked))
}

// Returns false if the pass has no lap running. That changes nothing, so no bucket is split here.
pub fn excuse(path: Path, pass: Pass, deadline: MonotonicTime) -> Bool {
  claim if succeeds { result == (Record.excused returned some(_)) }
  claim if succeeds and result {
    io.sync_parent(path) returned _ and Pages.save_record returned _
  }

  claim before Pages.open(opened, can_write) { opened == path and can_write }
  claim before lock_bucket(_, sought, _) { sought == pass }

  // It only saves this pass's record, as the rules leave it, and in its own slot.
  claim before Pages.save_record(_, page, at, saved) {
    pages.is_locked(page)
      and last lock_bucket returned found
      and last Clock.now returned time
      and page == found.page
      and found.bucket.slot_for(pass, time) == at
      and saved == (found.bucket.record_of(pass).excused(time) else found.bucket.record_of(pass))
  }

  file = open_for_staff(path)
  place = lock_bucket(file, pass, deadline)
  record = place.bucket.record_of(pass)
  if record.passage is none { return false }

  now = Clock.now()
  slot = place.bucket.slot_for(pass, now) else panic("a pass that has a passage has a slot")
  excused = record.excused(now)

  // A lap may be over because of an excuse that's readable without being on the disk.
  file.save_record(place.page, slot, excused else record)
  excused is not none
}

// Wipes the pass's record, unless a lane would refuse the pass, and then returns why. Wiping that
// record would lift a block, cut a lap short, or let a second gate open.
pub fn forget(path: Path, pass: Pass, deadline: MonotonicTime) -> Refusal? {
  claim if succeeds { last Record.refusal returned answer and answer == result }
  claim if succeeds and result is none {
    io.sync_parent(path) returned _ and Pages.save_slots returned _
  }

  claim before Pages.open(opened, can_write) { opened == path and can_write }
  claim never uses Pages.lock except [lock_bucket]
  claim before lock_bucket(_, sought, _) { sought == pass and lock_bucket never called }
  claim before Pages.is_gate_open(_, _) { lock_bucket returned _ }

  // The rules are asked what a lane would ask them.
  claim before Record.refusal(asked, at, is_open) {
    last lock_bucket returned found
      and asked == found.bucket.record_of(pass)
      and last Clock.now returned time
      and time == at
      and last Pages.is_gate_open(_, pass) returned answer
      and answer == is_open
  }

  // It saves nothing but the bucket that it has locked, less this pass.
  claim never uses io.File.write_at except [lock_bucket, Pages.save_slots]
  claim before Pages.save_slots(_, page, _, saved) {
    pages.is_locked(page)
      and last lock_bucket returned found
      and page == found.page
      and saved == found.bucket.without(pass)
  }

  // It never lets in a pass that was being kept out.
  claim before Pages.save_slots(_, _, _, _) { last Record.refusal returned none }

  file = open_for_staff(path)
  place = lock_bucket(file, pass, deadline)
  refusal = place.bucket.record_of(pass).refusal(Clock.now(), file.is_gate_open(pass))
  if refusal is not none { return refusal }

  // After a kill or a failed sync, a record that reads as gone may still be on the disk. Nothing
  // says which slot it had, so they're all saved, even if the pass isn't there.
  file.save_slots(place.page, place.branch, place.bucket.without(pass))
  none
}

pub data Status { record: Record, refusal: Refusal?, now: Moment }

// Returns what a lane would find, and changes nothing.
pub fn look_up(path: Path, pass: Pass, deadline: MonotonicTime) -> Status {
  file = Pages.open(path, can_write: false)
  record = lock_bucket(file, pass, deadline).bucket.record_of(pass)
  now = Clock.now()
  Status { record, refusal: record.refusal(now, file.is_gate_open(pass)), now }
}
