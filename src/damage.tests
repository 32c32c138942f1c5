// Damages a file, lets it go on growing, and then looks for the passages that it had.
import io
import system { FakeDisk }
import ./audit
import ./layout { cell_size, page_size }
import ./memory
import ./paces { Pace }
import ./pages { Trouble }
import ./passes { Hold, Pass }

with Fs, Disk, FileInfo, FileControl = FakeDisk.new()

type Answer = opened | stopped | damaged

// Shows a pass, and goes through if the gate opens.
fn try_to_ride(pass: Pass) -> Answer {
  deadline = Clock.monotonic()
  decision = memory.admit(
    "memory",
    pass,
    1,
    10s,
    Pace(Clock.monotonic()),
    deadline,
  ) catch Trouble.damaged(_) {
    return :damaged
  }

  :admitted(admission) = take decision else return :stopped
  passage = Hold { lane: 1, since: Clock.now(), length: 10m }
  expect memory.Change.at_gate(admission, :turned(passage)).try_once("memory", deadline) is none
  :opened
}

const early_skiers = 64

// The early skiers leave page 1 split into 2 and 3, and those into four buckets, by two bits.
const page_of_low_bits = [4, 6, 5, 7]

fn is_reached_through(pass: Pass, page: Int) -> Bool {
  page == 1 or page == 2 + pass % 2 or page == page_of_low_bits[pass % 4]
}

// Expects a fault for just the passes that `is_lost`, before and after the other buckets split.
fn expect_damage_stays(damage: fn(edit List<u8>), is_lost: fn(Pass) -> Bool) {
  pages.create("memory")
  for pass in 0..early_skiers { expect try_to_ride(pass) == :opened }
  var contents = io.read("memory")
  expect contents.size == 8 * page_size
  damage(edit contents)
  io.save("memory", contents)

  for newcomers in [0, 80, 120] {
    for pass in 1000 * newcomers..1001 * newcomers {
      expect try_to_ride(pass) == if is_lost(pass) { :damaged } else { :opened }
    }

    for pass in 0..early_skiers {
      expect try_to_ride(pass) == if is_lost(pass) { :damaged } else { :stopped }
    }

    expect not audit.inspect("memory", 1s).problems.is_empty()
  }
}

test "the passes whose buckets were cut off open no gate, even once those pages are used again" {
  (first_lost, bytes_left) = (each(1..8), each(0, cell_size, page_size - cell_size))
  expect_damage_stays(
    (edit contents) => contents.truncate(first_lost * page_size + bytes_left),
    pass => page_of_low_bits[pass % 4] >= first_lost,
  )
}

test "a wiped head shuts out just the passes below it, however the file grows" {
  page = each(1..8)
  expect_damage_stays(
    (edit contents) => contents[page * page_size..][..cell_size].fill(0),
    pass => is_reached_through(pass, page),
  )
}

test "a wiped slot shuts out just its bucket's passes, however the file grows" {
  (page, slot) = (each(4..8), each(0, 30))
  expect_damage_stays(
    (edit contents) => contents[layout.slot_offset(page, slot)..][..cell_size].fill(0),
    pass => is_reached_through(pass, page),
  )
}

test "a file from before buckets had labels keeps its passages, and grows" {
  pages.create("memory")
  for pass in 0..early_skiers { expect try_to_ride(pass) == :opened }
  var contents = io.read("memory")
  for page in 4..8 {
    contents[page * page_size..][..cell_size].copy_from(layout.encode_head(page, :unlabeled))
  }

  io.save("memory", contents)
  for pass in 0..200 {
    expect try_to_ride(pass) == if pass < early_skiers { :stopped } else { :opened }
  }

  for pass in 0..200 { expect try_to_ride(pass) == :stopped }
  expect audit.inspect("memory", 1s).problems.is_empty()
}
