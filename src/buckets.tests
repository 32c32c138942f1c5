import ./passes { Hold }

const nine = Moment.from_seconds(1_800_000_000)

fn rode(pass: Pass) -> Record {
  Record { pass, passage: Hold { lane: 1, since: nine, length: 10m } }
}

fn full_bucket() -> Bucket {
  Bucket { slots: List.filled_by(slot_count, at => rode(100 + at)) }
}

test "an empty bucket knows no pass, and has room" {
  expect Bucket.empty().record_of(7) == Record { pass: 7 }
  expect Bucket.empty().slot_for(7, nine) == 0
}

test "a full bucket only has room for the passes that are in it" {
  expect full_bucket().slot_for(105, nine) == 5
  expect full_bucket().slot_for(7, nine + 1h) is none
}

test "a new pass takes a stale slot, and a known one keeps its own" {
  expect full_bucket().slot_for(7, nine + 48h) == 0
  expect full_bucket().slot_for(105, nine + 48h) == 5
}

test "a split sends each pass to one half, by the bit for its depth" {
  (zeros, ones) = (full_bucket().half(1, 0), full_bucket().half(1, 1))
  expect zeros.record_of(101) == rode(101) and ones.record_of(101) == Record { pass: 101 }
  expect ones.record_of(102) == rode(102) and zeros.record_of(102) == Record { pass: 102 }
}
