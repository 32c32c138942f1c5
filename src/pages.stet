// Reads, writes and locks the pages of a memory file.
//
// The locks are the kernel's locks on ranges of bytes, and belong to one opening of the file. So
// dropping a Pages releases all that it holds, and so does the death of its process.
import io
import system
import tasks
import ./buckets { Bucket, Slot }
import ./layout { Halves, Head, PageNumber, page_size }
import ./passes { Pass, Record }

pub type Trouble = busy | damaged(PageNumber) | not_a_memory

pub type Page = in_use(Bucket) | splitting(Halves) | split(Halves)

pub type Pages { file: io.File, pub readonly can_write: Bool }

// Makes the file unless it's there. Any number of lanes may do this at once.
pub fn create(path: Path) {
  if not io.exists(path) {
    io.save_new(path, layout.new_file()) catch io.Error { reason: :exists, .. } {}
  }

  // Whoever made the file may have died before its name was on the disk.
  io.sync_parent(path)
}

pub fn Pages.open(path: Path, can_write: Bool) -> Pages {
  file = if can_write { io.open_to_write(path, create: false) } else { io.open(path) }
  start = file.read_exact(0, layout.signature.size) else fail Trouble.not_a_memory
  if start != layout.signature.bytes { fail Trouble.not_a_memory }
  Pages { file, can_write }
}

// Returns false if someone else has a lock that's in the way.
fn Pages.set_lock(self, offset: Int, size: Int, mode: system.Lock) -> Bool {
  match Disk.lock(@file.handle, offset, size, mode) {
    :done => true
    :failed(:busy) => false
    :failed(reason) => fail @file.error(reason)
  }
}

// Fails with `busy` at the deadline. Readers share a page, and a writer has it to itself.
pub fn Pages.lock(self, page: PageNumber, deadline: MonotonicTime) {
  mode: system.Lock = if @can_write { :exclusive } else { :shared }
  var pause = 200us
  while not @set_lock(layout.head_offset(page), page_size, mode) {
    if Clock.monotonic() >= deadline or tasks.sleep(pause) is not :woke { fail Trouble.busy }
    pause = min(pause * 2, 5ms)
  }
}

pub fn Pages.unlock(self, page: PageNumber) {
  _ = @set_lock(layout.head_offset(page), page_size, :unlock)
}

// Each pass has a byte far beyond the end of the file, which a lane locks while its gate is open.
fn gate_offset(pass: Pass) -> Int {
  claim every page: PageNumber { result >= layout.head_offset(page) + page_size }

  (1 << 61) + pass
}

// Says that this lane's gate is open for the pass, until the file is closed.
pub fn Pages.mark_gate_open(self, pass: Pass) {
  if not @set_lock(gate_offset(pass), 1, :exclusive) { fail Trouble.busy }
}

pub fn Pages.is_gate_open(self, pass: Pass) -> Bool {
  match Disk.is_locked(@file.handle, gate_offset(pass), 1) {
    :locked => true
    :unlocked => false
    :failed(reason) => fail @file.error(reason)
  }
}

// The caller has to hold the page's lock.
pub fn Pages.read(self, page: PageNumber) -> Page {
  encoded = @file.read_exact(layout.head_offset(page), page_size) else fail Trouble.damaged(page)
  head = layout.decode_head(page, encoded) else fail Trouble.damaged(page)
  match head {
    :in_use => :in_use(layout.decode_bucket(page, encoded) else fail Trouble.damaged(page))
    :splitting(halves) => :splitting(halves)
    :split(halves) => :split(halves)
  }
}

fn Pages.save(self, offset: Int, encoded: [u8]) {
  claim if succeeds { io.File.write_at returned _ }
  claim if succeeds {
    after io.File.write_at(_, _, _) returned _ { io.File.sync returned _ }
  }

  @file.write_at(offset, encoded)
  @file.sync()
}

// The caller has to hold the page's lock.
pub fn Pages.save_record(self, page: PageNumber, slot: Slot, record: Record) {
  @save(layout.slot_offset(page, slot), layout.encode_slot(page, slot, record))
}
