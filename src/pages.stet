// Reads, writes and locks the pages of a memory file.
//
// The locks are the kernel's locks on ranges of bytes, and belong to one opening of the file. So
// dropping a Pages releases all that it holds, and so does the death of its process.
import io
import system
import tasks
import ./buckets { Branch, Bucket, Slot }
import ./layout { Halves, Head, PageNumber, page_size }
import ./passes { Pass, Record }

pub type Trouble = busy | damaged(PageNumber) | not_a_memory

Trouble is Shown {
  fn text(self) -> LogLine {
    match self {
      :busy => "a lane is keeping part of the memory locked"
      :damaged(page) => "page {page} of the memory is damaged"
      :not_a_memory => "that file isn't a liftgate memory"
    }
  }
}

type Page = bucket(Bucket) | splitting(Halves) | split(Halves)

pub type Visit = locked(Bucket) | replaced(Halves)

pub type Pages { file: io.File, can_write: Bool }

// Makes the file unless it's there. Any number of lanes may do this at once.
pub fn create(path: Path) {
  claim if succeeds { io.sync_parent(path) returned _ }

  if not io.exists(path) {
    io.save_new(path, layout.new_file()) catch io.Error { reason: :exists, .. } {}
  }

  // Whoever made the file may have died before its name was on the disk.
  io.sync_parent(path)
}

pub fn Pages.open(path: Path, can_write: Bool) -> Pages {
  file = if can_write { io.open_to_write(path, create: false) } else { io.open(path) }
  start = file.read_exact(0, layout.signature.size) else fail Trouble.not_a_memory
  if start != layout.signature.bytes { fail Trouble.not_a_memory }
  Pages { file, can_write }
}

// Returns false if someone else has a lock that's in the way.
fn Pages.set_lock(self, offset: Int, size: Int, mode: system.Lock) -> Bool {
  claim before Disk.lock(_, start, length, kind) { (start, length, kind) == (offset, size, mode) }
  claim if succeeds and result { last Disk.lock returned :done }

  match Disk.lock(@file.handle, offset, size, mode) {
    :done => true
    :failed(:busy) => false
    :failed(reason) => fail @file.error(reason)
  }
}

// A page's last byte is left for splitters to reserve it by.
const bucket_lock_size = page_size - 1

// Fails with `busy` at the deadline. Readers share a page, and a writer has it to itself.
pub fn Pages.lock(self, page: PageNumber, deadline: MonotonicTime) {
  claim before Pages.set_lock(_, offset, size, kind) {
    offset == layout.head_offset(page)
      and size == bucket_lock_size
      and (kind == :exclusive) == @can_write
      and kind != :unlock
  }

  claim if succeeds { last Pages.set_lock returned true }

  mode: system.Lock = if @can_write { :exclusive } else { :shared }
  var pause = 200us
  while not @set_lock(layout.head_offset(page), bucket_lock_size, mode) {
    if Clock.monotonic() >= deadline or tasks.sleep(pause) is not :woke { fail Trouble.busy }
    pause = min(pause * 2, 5ms)
  }
}

// Whether the page has been locked, and hasn't been unlocked since.
pub spec fn is_locked(page: PageNumber) -> Bool {
  last Pages.set_lock(_, layout.head_offset(page), bucket_lock_size, mode) returned true
    and mode != :unlock
}

pub fn Pages.unlock(self, page: PageNumber) {
  _ = @set_lock(layout.head_offset(page), bucket_lock_size, :unlock)
}

// Each pass has a byte far beyond the end of the file, which a lane locks while its gate is open.
fn gate_offset(pass: Pass) -> Int {
  claim every page: PageNumber { result >= layout.head_offset(page) + page_size }

  (1 << 61) + pass
}

// Says that this lane's gate is open for the pass, until the file is closed.
pub fn Pages.mark_gate_open(self, pass: Pass) {
  claim if succeeds {
    last Pages.set_lock(_, gate_offset(pass), 1, :exclusive) returned true
  }

  if not @set_lock(gate_offset(pass), 1, :exclusive) { fail Trouble.busy }
}

pub fn Pages.is_gate_open(self, pass: Pass) -> Bool {
  claim if succeeds and not result {
    last Disk.is_locked(_, gate_offset(pass), 1) returned :unlocked
  }

  claim if succeeds and result {
    last Disk.is_locked(_, gate_offset(pass), 1) returned :locked
  }

  match Disk.is_locked(@file.handle, gate_offset(pass), 1) {
    :locked => true
    :unlocked => false
    :failed(reason) => fail @file.error(reason)
  }
}

// The caller has to hold the page's lock. A bucket for some other branch counts as damage.
fn Pages.read(self, page: PageNumber, branch: Branch) -> Page {
  // A bucket is what the page holds, and is never one that's labeled for other passes.
  claim if succeeds and result is :bucket(bucket) {
    last io.File.read_exact(_, layout.head_offset(page), page_size) returned some(contents)
      and layout.decode_bucket(page, contents) == bucket
      and layout.decode_head(page, contents) is some(head)
      and (head == :labeled(branch) or head == :unlabeled)
  }

  encoded = @file.read_exact(layout.head_offset(page), page_size) else fail Trouble.damaged(page)
  head = layout.decode_head(page, encoded) else fail Trouble.damaged(page)
  match head {
    :labeled(other) if other != branch => fail Trouble.damaged(page)
    :labeled(_) | :unlabeled =>
      :bucket(layout.decode_bucket(page, encoded) else fail Trouble.damaged(page))
    :splitting(halves) => :splitting(halves)
    :split(halves) => :split(halves)
  }
}

fn Pages.save(self, offset: Int, encoded: [u8]) {
  claim before io.File.write_at(_, at, written) { at == offset and written == encoded }
  claim if succeeds { io.File.write_at returned _ }
  claim if succeeds {
    after io.File.write_at(_, _, _) returned _ { io.File.sync returned _ }
  }

  @file.write_at(offset, encoded)
  @file.sync()
}

// The caller has to hold the page's lock.
pub fn Pages.save_record(self, page: PageNumber, slot: Slot, record: Record) {
  claim before Pages.save(_, offset, encoded) {
    offset == layout.slot_offset(page, slot) and encoded == layout.encode_slot(page, slot, record)
  }

  claim if succeeds { Pages.save returned _ }

  @save(layout.slot_offset(page, slot), layout.encode_slot(page, slot, record))
}

// Saves all of a page but its head. The caller has to hold the page's lock, and may only have
// changed one slot, since the write can be torn.
pub fn Pages.save_slots(self, page: PageNumber, branch: Branch, bucket: Bucket) {
  claim before Pages.save(_, offset, encoded) {
    offset == layout.head_offset(page) + layout.cell_size
      and encoded == layout.encode_bucket(page, branch, bucket)[layout.cell_size..]
  }

  claim if succeeds { Pages.save returned _ }

  @save(layout.slot_offset(page, 0), layout.encode_bucket(page, branch, bucket)[layout.cell_size..])
}

// Returns the halves if the page's split is complete. That's final, so this needs no lock. A head
// that's read in the middle of a write fails its checksum, and the caller then takes the lock.
fn Pages.peek_split(self, page: PageNumber) -> Halves? {
  encoded = try @file.read_exact(layout.head_offset(page), layout.cell_size)
  :split(halves) = try layout.decode_head(page, encoded) else return none
  halves
}

// Returns the page's bucket and leaves it locked, or else the pages that have replaced it.
pub fn Pages.visit(self, page: PageNumber, branch: Branch, deadline: MonotonicTime) -> Visit {
  claim if succeeds and result is :locked(_) { Pages.lock returned _ and Pages.unlock never called }

  // The bucket is this page's, as it was read under the lock.
  claim before Pages.read(_, read_page, wanted) {
    read_page == page and wanted == branch and is_locked(page)
  }

  claim if succeeds and result is :locked(bucket) {
    is_locked(page) and last Pages.read returned :bucket(found) and found == bucket
  }

  // The halves are the ones that this page's head names.
  claim before io.File.read_exact(_, offset, _) { offset == layout.head_offset(page) }
  claim if succeeds and result is :replaced(halves) {
    last io.File.read_exact returned some(contents)
      and layout.decode_head(page, contents) is some(head)
      and (head == :split(halves) or head == :splitting(halves))
  }

  // A split is only finished toward the halves that its head names.
  claim before Pages.finish_split(_, finished, halves) {
    finished == page
      and is_locked(page)
      and last Pages.read returned :splitting(named)
      and named == halves
  }

  if @peek_split(page) is some(halves) { return :replaced(halves) }

  @lock(page, deadline)
  halves = match @read(page, branch) {
    :bucket(bucket) => return :locked(bucket)
    :split(finished) => finished
    :splitting(unfinished) => {
      if @can_write { @finish_split(page, unfinished) }
      unfinished
    }
  }

  @unlock(page)
  :replaced(halves)
}

// A slow splitter may reserve a page that has since become a bucket, which mustn't hold that up.
fn reservation_offset(page: PageNumber) -> Int { layout.head_offset(page) + bucket_lock_size }

fn Pages.reserve(self, page: PageNumber) -> Bool {
  @set_lock(reservation_offset(page), 1, :exclusive)
}

fn Pages.release(self, halves: Halves) {
  for page in [halves.zeros, halves.ones] { _ = @set_lock(reservation_offset(page), 1, :unlock) }
}

// Reserves two pages past the end of the file, passing over any that another splitter has, so that
// splitters never wait for each other. The pages of a split that failed aren't used again, because
// on some file systems a new block whose sync has failed stays lost, whatever is written to it.
fn Pages.lock_new_pages(self) -> Halves {
  claim if succeeds { result.ones == result.zeros + 1 }

  // They were still past the end once they were locked, so nothing is written over.
  claim if succeeds {
    last Pages.set_lock(_, reservation_offset(result.zeros), 1, :exclusive) returned true
      and last Pages.set_lock(_, reservation_offset(result.ones), 1, :exclusive) returned true
      and last io.File.size returned size
      and size <= layout.head_offset(result.zeros)
  }

  var first = @file.size().ceil_div(page_size)
  loop {
    zeros = PageNumber.of(first) else fail @file.error(:too_large)
    ones = PageNumber.of(first + 1) else fail @file.error(:too_large)
    halves = Halves { zeros, ones }
    if @reserve(zeros) and @reserve(ones) and @file.size() <= layout.head_offset(zeros) {
      return halves
    }

    @release(halves)
    first += 2
  }
}

data Half { branch: Branch, bucket: Bucket }

// Saves two new buckets, which nothing leads to yet.
fn Pages.add_halves(self, zeros: Half, ones: Half) -> Halves {
  // Each half goes in the page that's returned for its side.
  claim before Pages.save(_, offset, encoded) {
    last Pages.lock_new_pages returned pages
      and offset == layout.head_offset(pages.zeros)
      and encoded
        == layout.encode_bucket(pages.zeros, zeros.branch, zeros.bucket)
          + layout.encode_bucket(pages.ones, ones.branch, ones.bucket)
  }

  claim if succeeds { last Pages.lock_new_pages returned pages and pages == result }
  claim if succeeds { Pages.save returned _ }

  halves = @lock_new_pages()
  encoded = layout.encode_bucket(halves.zeros, zeros.branch, zeros.bucket)
    + layout.encode_bucket(halves.ones, ones.branch, ones.bucket)
  @save(layout.head_offset(halves.zeros), encoded)
  @release(halves)
  halves
}

// Replaces the bucket in a locked page by its halves. Until the head changes, the old bucket is
// whole and in use, and from then on the halves are, so the splitter may die at any point.
pub fn Pages.split(self, page: PageNumber, branch: Branch, bucket: Bucket) {
  // The half that a pass will be looked for in is labeled for it, and has the record that it had.
  claim before Pages.add_halves(_, on_zero, on_one) {
    every pass: Pass {
      side = buckets.side_of(pass, branch.depth)
      half = if side == 0 { on_zero } else { on_one }
      branch.half(side) == half.branch and half.bucket.record_of(pass) == bucket.record_of(pass)
    }
  }

  // It takes no lock that's in any bucket's way, and gives up none.
  claim before Pages.set_lock(_, offset, size, _) {
    size > 0 and every other: PageNumber {
      start = layout.head_offset(other)
      offset + size <= start or offset >= start + bucket_lock_size
    }
  }

  // The head only ever leads to halves that are on the disk.
  claim before Pages.finish_split(_, finished, halves) {
    finished == page and last Pages.add_halves returned added and added == halves
  }

  claim if succeeds { Pages.finish_split returned _ }

  (some(zeros), some(ones)) = (branch.half(0), branch.half(1)) else fail Trouble.damaged(page)
  halves = @add_halves(
    Half { branch: zeros, bucket: bucket.half(branch.depth, 0) },
    Half { branch: ones, bucket: bucket.half(branch.depth, 1) },
  )
  @finish_split(page, halves)
}

// Points a locked page at its halves. A lane that finds a `splitting` head does this again, since
// its splitter died or met a disk error, and the head may be readable without being on the disk.
fn Pages.finish_split(self, page: PageNumber, halves: Halves) {
  // Lanes aren't let through to the halves until a head that leads there is on the disk.
  claim before Pages.write_split_head(_, _, _) { Pages.save returned _ }

  // Nothing is written but this page's head, which leads to these halves.
  claim before io.File.write_at(_, offset, encoded) {
    head: Head = if Pages.save returned _ { :split(halves) } else { :splitting(halves) }
    offset == layout.head_offset(page) and encoded == layout.encode_head(page, head)
  }

  @save(layout.head_offset(page), layout.encode_head(page, :splitting(halves)))
  @write_split_head(page, halves)
}

// This needs no sync. If it's lost, the next lane finishes the split again.
fn Pages.write_split_head(self, page: PageNumber, halves: Halves) {
  @file.write_at(layout.head_offset(page), layout.encode_head(page, :split(halves)))
}
