const nine = Moment.from_seconds(1_800_000_000)
const passage = Hold { lane: 1, since: nine, length: 10m }
const admission = Hold { lane: 2, since: nine, length: 10s }
const rode = Record { pass: 7, passage }

test "a pass that has never been seen is admitted" {
  expect Record { pass: 7 }.refusal(nine, false) is none
}

test "a pass is refused until the very end of the ride and descent" {
  expect rode.refusal(nine + each(0s, 40s, 10m - 1us), false) == :too_soon(passage)
  expect rode.refusal(nine + 10m, false) is none
}

test "a clock that's set back neither frees a pass nor locks it out for long" {
  expect rode.refusal(nine - 2s, false) == :too_soon(passage)
  expect rode.refusal(nine - each(10m, 1h, 24h * 365), false) is none
}

test "an open gate holds a pass past its time, but a dead lane's doesn't" {
  waiting = Record { pass: 7 }.admitted(admission)
  expect waiting.refusal(nine + 1h, true) == :gate_open(admission)
  expect waiting.refusal(nine + 9s, false) == :unconfirmed(admission)
  expect waiting.refusal(nine + 10s, false) is none
}

test "a cancel keeps the earlier passage, and a turn replaces it" {
  later = Hold { lane: 2, since: nine + 1h, length: 8m }
  expect rode.admitted(admission).canceled() == rode
  expect rode.admitted(admission).confirmed(later, later.since)
    == Record { pass: 7, passage: later }
}

test "the lap that ends later counts, whichever is saved first" {
  short = Hold { lane: 2, since: nine + 1m, length: 2m }
  (first, second) = each((passage, short), (short, passage))
  now = nine + each(-1h, 1m, 5m, 1h)
  expect Record { pass: 7, passage: first, admission }.with_passage(second, now)
    == rode.admitted(admission)
  expect Record { pass: 7, passage: first, admission }.confirmed(second, now) == rode
}

test "a passage from before the clock was set back doesn't hide a new one" {
  again = Hold { lane: 2, since: nine - each(10m, 24h * 365), length: 1m }
  expect rode.confirmed(again, again.since).passage == again
}

test "a turn names its pass after one or more spaces" {
  expect parse_turn(each("turned 7", "turned   007")) == 7
  expect parse_turn("turned" + each("", " ", "7", "\t7", " \t7", " -7", " +7", " 7 8", " x"))
    is none
  expect parse_turn("turned 999999999999999999") == 999_999_999_999_999_999
  expect parse_turn("turned 1000000000000000000") is none
}

test "a record is stale a day after its lap, or at once if it holds nothing" {
  expect not rode.is_stale(nine + 24h + 9m)
  expect not rode.is_stale(nine - 48h)
  expect rode.is_stale(nine + 24h + 10m)
  expect Record { pass: 7 }.is_stale(nine)
}

test "a passage's own lane gives no strike for just under 2 seconds" {
  expect not rode.allows_strike(:too_soon(passage), 1, nine + each(-1m, 0s, 2s - 1us))
  expect rode.allows_strike(:too_soon(passage), 1, nine + 2s)
  expect rode.allows_strike(:too_soon(passage), 2, nine)
}

test "strikes lapse exactly a day after the lap" {
  suspect = Record { ..rode.struck(), earlier_strikes: 4 }
  expect suspect.strikes(nine + 24h + 10m - 1us) == 5
  expect suspect.strikes(nine + 24h + 10m) == 0
}

test "a pass's count of strikes stops at 999" {
  var record = Record { pass: 7 }
  for lap in 1..=1002 {
    next = Hold { ..passage, since: nine + 1h * lap }
    record = record.confirmed(next, next.since).struck()
    expect record.strikes(next.since) == min(lap, 999)
  }
}
