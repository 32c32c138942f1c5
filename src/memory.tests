import sim
import system { FakeDisk }
import tasks

with Fs, Disk, FileInfo, FileControl = FakeDisk.new()

fn soon() -> MonotonicTime { Clock.monotonic() + 2s }

fn show(pass: Pass, lane: LaneNumber = 1) -> Decision { admit("memory", pass, lane, 10s, soon()) }

fn admission_for(pass: Pass) -> Admission {
  :admitted(admission) = show(pass) else panic("pass {pass} was refused")
  admission
}

fn turned() -> Outcome { :turned(Hold { lane: 1, since: Clock.now(), length: 10m }) }

fn ride(pass: Pass) { expect admission_for(pass).settle(turned(), soon()) is none }

test "a pass that has gone through is refused at every lane for one lap" {
  pages.create("memory")
  ride(7)
  sim.sleep(9m)
  expect show(7, each(1, 2)) is :refused(:too_soon(_), _)
  sim.sleep(1m)
  expect show(7, 2) is :admitted(_)
}

test "an open gate holds its pass for as long as it takes, and a cancel frees it" {
  pages.create("memory")
  admission = admission_for(7)
  sim.sleep(1h)
  expect show(7, 2) is :refused(:gate_open(some(Hold { lane: 1, .. })), _)
  expect admission.settle(:never_moved, soon()) is none
  expect look_up("memory", 7, soon()) == Record { pass: 7 }
  expect show(7, 2) is :admitted(_)
}

test "an admission whose lane has gone lapses with its gate" {
  pages.create("memory")
  _ = admission_for(7)
  expect show(7, 2) is :refused(:unconfirmed(_), _)
  sim.sleep(10s)
  expect show(7, 2) is :admitted(_)
}

test "a turn that finds its bucket locked goes on holding the pass" {
  pages.create("memory")
  admission = admission_for(7)
  other = Pages.open("memory", can_write: true)
  other.lock(1, soon())
  waiting = admission.settle(turned(), soon()) else panic("the bucket is locked")
  sim.sleep(1m)
  other.unlock(1)
  expect show(7, 2) is :refused(:gate_open(_), _)
  expect waiting.settle(turned(), soon()) is none
  expect show(7, 2) is :refused(:too_soon(_), _)
}

test "of three lanes that are shown a pass together, one opens" {
  pages.create("memory")
  decisions = simulate(only: [], () => tasks.map_index(3, index => {
    admit("memory", 7, 1 + index, 10s, MonotonicTime.distant_future())
  }))

  expect decisions.count(decision => decision is :admitted(_)) == 1
}
