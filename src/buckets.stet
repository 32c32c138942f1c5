// A bucket of records, and how it's divided when it gets crowded. The bucket at depth d has the
// passes that agree in their lowest d bits, and a split divides them by the next bit.
import ./passes { Pass, Record }

pub const slot_count = 31

pub type Slot = Int where 0 <= it < slot_count

// A pass has 60 bits, and a full bucket's passes differ in several, so no bucket is this deep.
pub const depth_limit = 60

pub type Depth = Int where 0 <= it < depth_limit

pub type Side = Int where 0 <= it <= 1

pub data Bucket { slots: List<Record?> } where slots.size == slot_count

pub fn Bucket.empty() -> Bucket { Bucket { slots: List.filled(slot_count, none) } }

// Returns which half of a bucket at that depth the pass belongs in.
pub fn side_of(pass: Pass, depth: Depth) -> Side { (pass >> depth) & 1 }

// The passes that a bucket is for: those whose lowest `depth` bits are `low_bits`.
pub data Branch { depth: Depth, low_bits: Int } where 0 <= low_bits < 1 << depth

pub const every_pass = Branch { depth: 0, low_bits: 0 }

pub fn Branch.has(self, pass: Pass) -> Bool { pass % (1 << @depth) == @low_bits }

// Returns none at the depth limit, which only a damaged file can reach.
pub fn Branch.half(self, side: Side) -> Branch? {
  claim (result is none) == (@depth == depth_limit - 1)

  Branch { depth: try Depth.of(@depth + 1), low_bits: @low_bits + (side << @depth) }
}

fn is_for(slot: Record?, pass: Pass) -> Bool { slot is some(record) and record.pass == pass }

fn Bucket.slot_of(self, pass: Pass) -> Int? { @slots.find_where(slot => is_for(slot, pass)) }

// Returns the pass's record, which is blank if the bucket doesn't have one.
pub fn Bucket.record_of(self, pass: Pass) -> Record {
  claim result.pass == pass
  claim if @slots.any(slot => is_for(slot, pass)) { @slots.has(result) }

  at = @slot_of(pass) else return Record { pass }
  @slots[at] else panic("the slot was found by its record")
}

// Returns the slot to write the pass's record in, or none if the bucket has to be split first.
pub fn Bucket.slot_for(self, pass: Pass, now: Moment) -> Slot? {
  // It never takes the slot of another pass whose record still matters.
  claim if result is some(at) and @slots[at] is some(record) {
    record.pass == pass or record.is_stale(now)
  }

  // A pass never gets a second slot.
  claim if @slots.any(slot => is_for(slot, pass)) {
    result is some(at) and is_for(@slots[at], pass)
  }

  // A bucket is only split when it's full.
  claim if result is none {
    every slot in @slots { slot is some(record) and not record.is_stale(now) }
  }

  if @slot_of(pass) is some(own) { return own }
  try @slots.find_where(slot => slot is not some(record) or record.is_stale(now))
}

// Frees the pass's slot, if it has one.
pub fn Bucket.without(self, pass: Pass) -> Bucket {
  claim every at in 0..slot_count {
    result.slots[at]
      == if @slots[at] is some(record) and record.pass == pass { none } else { @slots[at] }
  }

  Bucket { slots: @slots.map(slot => if is_for(slot, pass) { none } else { slot }) }
}

// Returns one of the two buckets that replace this one. Records keep their slots.
pub fn Bucket.half(self, depth: Depth, side: Side) -> Bucket {
  claim every at in 0..slot_count {
    result.slots[at]
      == if @slots[at] is some(record) and side_of(record.pass, depth) == side {
        @slots[at]
      } else {
        none
      }
  }

  Bucket {
    slots: @slots.map(slot => if slot is some(record) and side_of(record.pass, depth) == side {
      slot
    } else {
      none
    }),
  }
}

// Each of a bucket's passes belongs to just one of its halves, which is the one on its side.
pub proof fn halves_divide_a_branch(branch: Branch, side: Side, pass: Pass) {
  claim if branch.half(side) is some(half) {
    half.has(pass) == (branch.has(pass) and side_of(pass, branch.depth) == side)
  }
}

// Looking a pass up after a split finds just what it found before.
pub proof fn split_hides_nothing(bucket: Bucket, depth: Depth, pass: Pass) {
  claim bucket.half(depth, side_of(pass, depth)).record_of(pass) == bucket.record_of(pass)
}

// Writing a record in the slot that's chosen for it makes it the one that's found, and changes
// what's found for no other pass, unless that one's record was stale.
pub proof fn write_hides_nothing(
  before: Bucket,
  after: Bucket,
  record: Record,
  now: Moment,
  at: Slot,
  other: Pass,
) {
  require before.slot_for(record.pass, now) == at
  require every i in 0..slot_count {
    after.slots[i] == if i == at { record } else { before.slots[i] }
  }

  claim after.record_of(record.pass) == record
  claim if other != record.pass and not before.record_of(other).is_stale(now) {
    after.record_of(other) == before.record_of(other)
  }
}

// A forgotten pass is found as one that was never seen, and every other pass as it was.
pub proof fn forgetting_wipes_one_pass(bucket: Bucket, pass: Pass, other: Pass) {
  claim bucket.without(pass).record_of(pass) == Record { pass }
  claim if other != pass {
    bucket.without(pass).record_of(other) == bucket.record_of(other)
  }
}
