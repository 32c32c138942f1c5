const nine = Moment.from_seconds(1_800_000_000)
const passage = Hold { lane: 1, since: nine, length: 10m }
const admission = Hold { lane: 2, since: nine, length: 10s }
const rode = Record { pass: 7, passage }

test "a pass that has never been seen is admitted" {
  expect Record { pass: 7 }.refusal(nine, false) is none
}

test "a pass is refused until the very end of the ride and descent" {
  expect rode.refusal(nine + each(0s, 40s, 10m - 1us), false) == :too_soon(passage)
  expect rode.refusal(nine + 10m, false) is none
}

test "a clock that's set back neither frees a pass nor locks it out for long" {
  expect rode.refusal(nine - 2s, false) == :too_soon(passage)
  expect rode.refusal(nine - each(10m, 1h, 24h * 365), false) is none
}

test "an open gate holds a pass past its time, but a dead lane's doesn't" {
  waiting = Record { pass: 7 }.admitted(admission)
  expect waiting.refusal(nine + 1h, true) == :gate_open(admission)
  expect waiting.refusal(nine + 9s, false) == :unconfirmed(admission)
  expect waiting.refusal(nine + 10s, false) is none
}

test "a cancel keeps the earlier passage, and a turn replaces it" {
  later = Hold { lane: 2, since: nine + 1h, length: 8m }
  expect rode.admitted(admission).canceled() == rode
  expect rode.admitted(admission).confirmed(later) == Record { pass: 7, passage: later }
}

test "a record is stale a day after its lap, or at once if it holds nothing" {
  expect not rode.is_stale(nine + 24h + 9m)
  expect not rode.is_stale(nine - 48h)
  expect rode.is_stale(nine + 24h + 10m)
  expect Record { pass: 7 }.is_stale(nine)
}
