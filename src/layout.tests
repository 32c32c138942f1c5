import codec

fn bucket_with(slot: Slot, record: Record) -> Bucket {
  Bucket { slots: List.filled_by(buckets.slot_count, at => if at == slot { record } else { none }) }
}

test "a bucket fills a page, and reads back" (
  page: PageNumber,
  branch: Branch,
  slot: Slot,
  record: Record,
) {
  encoded = encode_bucket(page, branch, bucket_with(slot, record))
  expect encoded.size == page_size
  expect decode_head(page, encoded) == :labeled(branch)
  expect decode_bucket(page, encoded) == bucket_with(slot, record)
}

test "the largest record fits in a cell" {
  hold = Hold { lane: 9999, since: Moment.epoch() + forever, length: forever }
  record = Record {
    pass: 999_999_999_999_999_999,
    passage: hold,
    admission: hold,
    is_struck: each(false, true),
    earlier_strikes: each(0, 999),
    is_blocked: each(false, true),
  }

  expect decode_bucket(1, encode_bucket(1, buckets.every_pass, bucket_with(0, record)))
    == bucket_with(0, record)
}

test "a record that was saved before there were strikes and blocks has neither" {
  saved = codec.from_hex(
    "14c3fc010763011e1440fcdb8264061b0046c323e0" + "00".repeat(39) + "b187e74b"
  ) else panic("it's hexadecimal")
  var encoded = encode_bucket(1, buckets.every_pass, Bucket.empty())
  encoded[cell_size..][..cell_size].copy_from(saved + saved)
  passage = Hold { lane: 1, since: Moment.epoch() + 1us * 1_799_363_059_531_796, length: 10m }
  expect decode_bucket(1, encoded) == bucket_with(0, Record { pass: 7, passage })
}

test "the head of a bucket that was saved before there were labels still reads" {
  saved =
    codec.from_hex("06c1aa79c038d3" + "00".repeat(53) + "a9c4dc8a") else panic("it's hexadecimal")
  expect decode_head(1, saved + saved) == :unlabeled
}

test "a split's head reads back, unless it leads backward" {
  halves = Halves { zeros: 4, ones: 5 }
  head = each(Head.splitting(halves), Head.split(halves))
  expect decode_head(3, encode_head(3, head)) == head
  expect decode_head(4, encode_head(4, head)) is none
}

test "a changed byte is mended by the other copy, and noticed if both have one" {
  bucket = bucket_with(0, Record { pass: 7 })
  var encoded = encode_bucket(1, buckets.every_pass, bucket)
  at = cell_size + each(0..copy_size)
  (first, second) = each((at, at + copy_size), (at + copy_size, at))
  encoded[first] ^= 1
  expect decode_bucket(1, encoded) == bucket
  encoded[second] ^= 1
  expect decode_bucket(1, encoded) is none
}

test "a write that stops at any byte leaves the old cell or the new one" {
  (before, after) = (
    each(Head.unlabeled, Head.labeled(buckets.every_pass)),
    Head.splitting(Halves { zeros: 2, ones: 3 }),
  )
  written = each(0..=cell_size)
  torn = concat([encode_head(1, after)[..written], encode_head(1, before)[written..]])
  expect decode_head(1, torn) is some(head) and (head == before or head == after)
}

test "a page that's wiped, cut short or misplaced is damaged" {
  encoded = encode_bucket(1, buckets.every_pass, Bucket.empty())
  expect decode_bucket(1, List.filled(page_size, u8(0))) is none
  expect decode_bucket(1, encoded[..page_size - 1]) is none
  expect decode_bucket(2, encoded) is none
}
