import io
import sim
import system { FakeDisk }
import tasks

with Fs, Disk, FileInfo, FileControl = FakeDisk.new()

fn soon() -> MonotonicTime { Clock.monotonic() + 2s }

fn show(pass: Pass, lane: LaneNumber = 1) -> Decision {
  admit("memory", pass, lane, 10s, Pace(Clock.monotonic()), soon())
}

fn admission_for(pass: Pass) -> Admission {
  :admitted(admission) = show(pass) else panic("pass {pass} was refused")
  admission
}

fn turned() -> Outcome { :turned(Hold { lane: 1, since: Clock.now(), length: 10m }) }

fn settle(
  take admission: Admission,
  outcome: Outcome,
  deadline: MonotonicTime? = none,
) -> Unsaved? {
  Change.at_gate(admission, outcome).try_once("memory", deadline else soon())
}

fn ride(pass: Pass) { expect settle(admission_for(pass), turned()) is none }

test "a pass that has gone through is refused at every lane for one lap" {
  pages.create("memory")
  ride(7)
  sim.sleep(9m)
  expect show(7, each(1, 2)) is :refused(:too_soon(_), _, _)
  sim.sleep(1m)
  expect show(7, 2) is :admitted(_)
}

test "an open gate holds its pass for as long as it takes, and a cancel frees it" {
  pages.create("memory")
  admission = admission_for(7)
  sim.sleep(1h)
  expect show(7, 2) is :refused(:gate_open(some(Hold { lane: 1, .. })), _, _)
  expect settle(admission, :never_moved) is none
  expect look_up("memory", 7, soon()).record == Record { pass: 7 }
  expect show(7, 2) is :admitted(_)
}

test "an admission whose lane has gone lapses with its gate" {
  pages.create("memory")
  _ = admission_for(7)
  expect show(7, 2) is :refused(:unconfirmed(_), _, _)
  sim.sleep(10s)
  expect show(7, 2) is :admitted(_)
}

test "a turn that finds its bucket locked goes on holding the pass" {
  pages.create("memory")
  admission = admission_for(7)
  other = Pages.open("memory", can_write: true)
  other.lock(1, soon())
  Unsaved { change: waiting, obstacle } =
    settle(admission, turned()) else panic("the bucket is locked")
  expect obstacle == :locked
  sim.sleep(1m)
  other.unlock(1)
  expect show(7, 2) is :refused(:gate_open(_), _, _)
  expect waiting.try_once("memory", soon()) is none
  expect show(7, 2) is :refused(:too_soon(_), _, _)
}

test "of three lanes that are shown a pass together, one opens" {
  pages.create("memory")
  decisions = simulate(only: [], () => tasks.map_index(3, index => {
    admit("memory", 7, 1 + index, 10s, Pace(Clock.monotonic()), MonotonicTime.distant_future())
  }))

  expect decisions.count(decision => decision is :admitted(_)) == 1
}

fn has_passage(pass: Pass) -> Bool { look_up("memory", pass, soon()).record.passage is not none }

fn page_count() -> Int { io.read("memory").size / layout.page_size }

// Fills the first bucket with the passes 0, step, 2 * step and so on.
fn crowd_in(step: Int = 1) -> List<Pass> {
  pages.create("memory")
  crowd = List.filled_by(buckets.slot_count, index => Pass(index * step))
  for pass in crowd { ride(pass) }
  crowd
}

test "a crowded bucket is split, even if its passes differ only in their highest bits" {
  (step, splits) = each((1, 1), (1000, 4), (1 << 54, 55))
  crowd = crowd_in(step)
  expect page_count() == 2
  ride(31 * step)
  expect page_count() == 2 + 2 * splits
  expect crowd.all(pass => has_passage(pass)) and has_passage(31 * step)
}

test "the day before yesterday's slots are used again" {
  _ = crowd_in()
  sim.sleep(48h)
  for pass in 100..131 { ride(pass) }
  expect page_count() == 2
}

test "a gate that has been open for days holds its pass, even once its slot is used again" {
  pages.create("memory")
  admission = admission_for(999)
  sim.sleep(48h)
  for pass in 0..buckets.slot_count { ride(pass) }
  expect show(999, 2) is :refused(:gate_open(none), _, _)
  expect settle(admission, turned()) is none
  expect show(999, 2) is :refused(:too_soon(_), _, _)
  for pass in 0..buckets.slot_count { expect has_passage(pass) }
}

test "an admission is confirmed in whichever bucket it has moved to" {
  pages.create("memory")
  admission = admission_for(999)
  for pass in 0..70 { ride(pass) }
  expect show(999, 2) is :refused(:gate_open(some(_)), _, _)
  expect settle(admission, turned()) is none
  expect show(999, 2) is :refused(:too_soon(_), _, _)
}

test "a lock holds up only the passes in its bucket" {
  _ = crowd_in()
  ride(31)
  other = Pages.open("memory", can_write: true)
  _ = lock_bucket(other, 100, soon())
  other.lock(layout.first_bucket, soon())
  expect show(102) fails Trouble.busy
  for index in 0..40 { ride(101 + 2 * index) }  // This splits the other half.
  expect page_count() > 4
  other.unlock(layout.first_bucket)
}

// The splitter's changes are a write and a sync of the halves, the same of the head, the final
// head, and a write and a sync of its own record.
test "a power cut at any point in a split hides no passage" {
  crowd = crowd_in()
  Disk.power_loss_after = each(0..8)
  _ = show(31) catch io.Error(_) {}
  Disk.restart(each(0..6))
  expect crowd.all(pass => has_passage(pass))
  ride(32)
  Disk.restart(0)
  expect crowd.all(pass => has_passage(pass)) and has_passage(32)
}

test "a disk error at any point in a split hides no passage, even one that's recorded later" {
  crowd = crowd_in()
  Disk.failing_changes = [each(0..7)]
  expect show(31) fails io.Error { .. }
  ride(32)
  ride(33)
  Disk.restart(each(0..3))
  expect (crowd + [32, 33]).all(pass => has_passage(pass))
}

test "two lanes split two buckets at once" {
  pages.create("memory")
  for pass in 0..62 { ride(pass) }
  simulate(only: [], () => tasks.each_index(4, index => {
    :admitted(admission) = admit(
      "memory",
      62 + index,
      1,
      10s,
      Pace(Clock.monotonic()),
      MonotonicTime.distant_future(),
    ) else panic("it's a new pass")
    expect settle(admission, turned(), MonotonicTime.distant_future()) is none
  }))

  for pass in 0..66 { expect has_passage(pass) }
}

test "forgetting a pass frees its slot, and one that was never seen takes nobody's" {
  crowd = crowd_in()
  sim.sleep(each(1h, 48h))
  before = io.read("memory")
  expect forget("memory", 77, soon()) is none
  expect io.read("memory") == before

  expect forget("memory", 7, soon()) is none
  expect crowd.all(pass => has_passage(pass) == (pass != 7))
  ride(77)
  expect page_count() == 2
}

// Forgetting's changes are a sync of the folder, and a write and a sync of the slots.
test "a pass that's forgotten at the second try stays so, even if its slot seems to be taken" {
  crowd = crowd_in()
  sim.sleep(1h)
  Disk.failing_changes = [each(0..3)]
  expect forget("memory", 7, soon()) fails io.Error { .. }
  if each(false, true) {
    Disk.failing_syncs = 1
    expect show(77) fails io.Error { .. }
  }

  expect forget("memory", 7, soon()) is none
  Disk.restart(each(0..3))
  expect crowd.all(pass => has_passage(pass) == (pass != 7))
}

test "a pass that's forgotten after a disk error at any point in a split stays so" {
  crowd = crowd_in()
  sim.sleep(1h)
  Disk.failing_changes = [each(0..7)]
  expect show(31) fails io.Error { .. }
  expect forget("memory", 7, soon()) is none
  Disk.restart(each(0..3))
  expect crowd.all(pass => has_passage(pass) == (pass != 7))
}

test "a pass isn't forgotten while it's at a gate, in a lap or blocked" {
  pages.create("memory")
  admission = admission_for(7)
  expect forget("memory", 7, soon()) is some(:gate_open(_))
  expect settle(admission, turned()) is none
  expect forget("memory", 7, soon()) is some(:too_soon(_))
  sim.sleep(10m)
  set_block("memory", 7, true, soon())
  expect forget("memory", 7, soon()) == :blocked
  expect has_passage(7)
}
