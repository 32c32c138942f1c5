// How the memory file is laid out. It's a row of pages: a signature, the first bucket, and then two
// more buckets for each split. A page is a head cell followed by a cell for each slot.
//
// A page that's in use is only ever changed one cell at a time. A cell lies inside one disk sector,
// so a kill or a power cut leaves either the old cell or the new one. It also holds its value
// twice, so a write that stops partway leaves one copy whole.
import bytes { Bytes }
import crc
import ./buckets { Branch, Bucket, Slot }
import ./passes { Hold, LaneNumber, Pass, Record }

pub const page_size = 4096
pub const cell_size = 128
const copy_size = cell_size / 2
const checksum_at = copy_size - 4

pub const signature = "liftgate memory 1\n"

// The offsets above the last page are left for the passes' locks.
pub type PageNumber = Int where 1 <= it < 1 << 48

pub const first_bucket: PageNumber = 1

// The pages that replace a bucket, by side.
pub data Halves { zeros: PageNumber, ones: PageNumber }

pub fn Halves.on(self, side: buckets.Side) -> PageNumber {
  claim if side == 0 { result == @zeros } else { result == @ones }

  if side == 0 { @zeros } else { @ones }
}

// A head only moves forward, from a bucket to `splitting` to `split`.
//
// If the file is cut short, later splits use the lost pages' numbers again, while older heads still
// lead there. So a bucket says which passes it's for, and can't be mistaken for one that was lost.
pub type Head =
  | unlabeled          // A bucket from before they had labels. No new page gets this head.
  | splitting(Halves)  // The halves are on the disk, but this head may not be.
  | split(Halves)      // A head that leads to the halves is on the disk too.
  | labeled(Branch)    // The page's slots are the bucket for these passes.

pub Head is Bytes { unlabeled as "in_use" }  // Files have it under its first name.

// A record is saved without its fields' names, which wouldn't fit. A lane from before there were
// marks takes a `marked` cell for damage, so it can't overlook a block.
type Cell =
  | head(Head)
  | free
  | record(Pass, passage: SavedHold?, admission: SavedHold?)
  | marked(Pass, passage: SavedHold?, admission: SavedHold?, marks: Marks)

type SavedHold = (LaneNumber, Moment, Duration)
Cell is Bytes { is_saved = true }

// A record's strikes and block share one number, since the largest leaves only three bytes spare.
type Marks = Int where 0 <= it < 4000

fn to_saved(hold: Hold) -> SavedHold { (hold.lane, hold.since, hold.length) }

fn from_saved(saved: SavedHold) -> Hold { Hold { lane: saved.0, since: saved.1, length: saved.2 } }

fn to_cell(record: Record) -> Cell {
  (passage, admission) = (record.passage.map(to_saved), record.admission.map(to_saved))
  marks = 4 * record.earlier_strikes + 2 * Int(record.is_struck) + Int(record.is_blocked)
  if marks == 0 { return :record(record.pass, passage, admission) }
  :marked(record.pass, passage, admission, marks)
}

fn to_record(pass: Pass, passage: SavedHold?, admission: SavedHold?, marks: Marks) -> Record {
  Record {
    pass,
    passage: passage.map(from_saved),
    admission: admission.map(from_saved),
    is_struck: marks / 2 % 2 == 1,
    earlier_strikes: marks / 4,
    is_blocked: marks % 2 == 1,
  }
}

pub fn head_offset(page: PageNumber) -> Int { page * page_size }

pub fn slot_offset(page: PageNumber, slot: Slot) -> Int {
  // A slot's cell is in its own page, and in one sector.
  claim result / page_size == page and result > head_offset(page)
  claim result / 512 == (result + cell_size - 1) / 512

  head_offset(page) + (1 + slot) * cell_size
}

// The offset is included, so a cell that's written in the wrong place counts as damaged. So do
// zeros, which keeps a wiped cell from passing for a free one.
fn checksum(offset: Int, contents: [u8]) -> u32 {
  crc.crc32c(crc.crc32c(0, u64(offset).le_bytes()), contents)
}

// Each copy is the value's size, the value, padding and a checksum.
fn encode_cell(offset: Int, cell: Cell) -> List<u8> {
  claim result.size == cell_size
  claim decode_copy(offset, result) == cell

  value = bytes.encode(cell)
  if value.size >= checksum_at { panic("every value fits in a cell") }
  var encoded: List<u8> = [u8(value.size)]
  encoded.extend(value)
  encoded.grow_to(checksum_at, 0)
  encoded.put_le32(checksum(offset, encoded))
  encoded + encoded
}

fn decode_cell(offset: Int, encoded: [u8]) -> Cell? {
  decode_copy(offset, encoded) else decode_copy(offset, try encoded.slice(copy_size, cell_size))
}

fn decode_copy(offset: Int, encoded: [u8]) -> Cell? {
  contents = try encoded.slice(0, checksum_at)
  if encoded.le32(checksum_at) != checksum(offset, contents) { return none }
  bytes.try_decode<Cell>(try contents.slice(1, 1 + Int(contents[0])))
}

pub fn encode_head(page: PageNumber, head: Head) -> List<u8> {
  claim result.size == cell_size and decode_cell(head_offset(page), result) == :head(head)

  encode_cell(head_offset(page), :head(head))
}

// Returns none if the cell is damaged. Halves always lie further on in the file, so following them
// can't go in a circle.
pub fn decode_head(page: PageNumber, encoded: [u8]) -> Head? {
  :head(head) = try decode_cell(head_offset(page), encoded) else return none
  if head is :splitting(halves) | :split(halves) and not (page < halves.zeros < halves.ones) {
    return none
  }

  head
}

// Whether the cell reads as this record, or as free if there's none.
spec fn holds(offset: Int, encoded: [u8], record: Record?) -> Bool {
  match decode_cell(offset, encoded) {
    some(:record(pass, passage, admission)) => record
      == Record { pass, passage: passage.map(from_saved), admission: admission.map(from_saved) }
    some(:marked(pass, passage, admission, marks)) => record is some(kept)
      and kept.pass == pass
      and kept.passage == passage.map(from_saved)
      and kept.admission == admission.map(from_saved)
      and marks == 4 * kept.earlier_strikes + 2 * Int(kept.is_struck) + Int(kept.is_blocked)
    some(:free) => record is none
    some(:head(_)) | none => false
  }
}

spec fn cell_of(page: [u8], slot: Int) -> [u8] {
  page[(1 + slot) * cell_size..(2 + slot) * cell_size]
}

// Whether each of the page's cells reads as the bucket's slot.
spec fn holds_bucket(page: PageNumber, encoded: [u8], bucket: Bucket) -> Bool {
  encoded.size >= page_size and every slot in 0..buckets.slot_count {
    holds(slot_offset(page, slot), cell_of(encoded, slot), bucket.slots[slot])
  }
}

pub fn encode_slot(page: PageNumber, slot: Slot, record: Record?) -> List<u8> {
  claim result.size == cell_size and holds(slot_offset(page, slot), result, record)

  offset = slot_offset(page, slot)
  kept = record else return encode_cell(offset, :free)
  encode_cell(offset, to_cell(kept))
}

// Returns a whole page that's in use.
pub fn encode_bucket(page: PageNumber, branch: Branch, bucket: Bucket) -> List<u8> {
  claim result.size == page_size and holds_bucket(page, result, bucket)
  claim result[..cell_size] == encode_head(page, :labeled(branch))

  var encoded = encode_head(page, :labeled(branch))
  for slot, record in bucket.slots {
    invariant encoded.size == (1 + slot) * cell_size

    encoded.extend(encode_slot(page, slot, record))
  }

  encoded
}

// Takes a whole page. Returns none if any slot is damaged, since that one could be any pass's.
pub fn decode_bucket(page: PageNumber, encoded: [u8]) -> Bucket? {
  claim if result is some(bucket) { holds_bucket(page, encoded, bucket) }
  claim every bucket: Bucket {
    if holds_bucket(page, encoded, bucket) { result == bucket }
  }

  var slots = List<Record?>()
  for slot in 0..buckets.slot_count {
    invariant slots.size == slot and (slot == 0 or encoded.size >= (1 + slot) * cell_size)
    invariant every done in 0..slot {
      holds(slot_offset(page, done), cell_of(encoded, done), slots[done])
    }

    start = (1 + slot) * cell_size
    cell = try encoded.slice(start, start + cell_size)
    match try decode_cell(slot_offset(page, slot), cell) {
      :record(pass, passage, admission) => slots.push(to_record(pass, passage, admission, 0))
      :marked(pass, passage, admission, marks) =>
        slots.push(to_record(pass, passage, admission, marks))
      :free => slots.push(none)
      :head(_) => return none
    }
  }

  Bucket { slots }
}

// Returns the contents of a memory that has no passages yet.
pub fn new_file() -> List<u8> {
  var contents = copy signature.bytes
  contents.grow_to(page_size, 0)
  contents + encode_bucket(first_bucket, buckets.every_pass, Bucket.empty())
}

// A split's new page reads back with every record in its slot.
pub proof fn bucket_reads_back(page: PageNumber, branch: Branch, bucket: Bucket) {
  claim if encode_bucket(page, branch, bucket) returns encoded {
    if decode_bucket(page, encoded) returns decoded { decoded == bucket }
  }
}
