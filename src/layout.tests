import ./passes { Hold }

fn bucket_with(slot: Slot, record: Record) -> Bucket {
  Bucket { slots: List.filled_by(buckets.slot_count, at => if at == slot { record } else { none }) }
}

test "a bucket fills a page, and reads back" (page: PageNumber, slot: Slot, record: Record) {
  encoded = encode_bucket(page, bucket_with(slot, record))
  expect encoded.size == page_size
  expect decode_head(page, encoded) == :in_use
  expect decode_bucket(page, encoded) == bucket_with(slot, record)
}

test "the largest record fits in a cell" {
  hold = Hold { lane: 9999, since: Moment.epoch() + forever, length: forever }
  record = Record { pass: 999_999_999_999_999_999, passage: hold, admission: hold }
  expect decode_cell(0, encode_cell(0, :record(record))) == :record(record)
}

test "a split's head reads back, unless it leads backward" {
  halves = Halves { zeros: 4, ones: 5 }
  head = each(Head.splitting(halves), Head.split(halves))
  expect decode_head(3, encode_head(3, head)) == head
  expect decode_head(4, encode_head(4, head)) is none
}

test "a change to any byte of a cell is noticed" {
  var encoded = encode_bucket(1, bucket_with(0, Record { pass: 7 }))
  encoded[cell_size + each(0..cell_size)] ^= 1
  expect decode_bucket(1, encoded) is none
}

test "a page that's wiped, cut short or misplaced is damaged" {
  encoded = encode_bucket(1, Bucket.empty())
  expect decode_bucket(1, List.filled(page_size, u8(0))) is none
  expect decode_bucket(1, encoded[..page_size - 1]) is none
  expect decode_bucket(2, encoded) is none
}
