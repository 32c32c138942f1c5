const nine = Moment.from_seconds(9 * 3600)
const passage = Hold { lane: 1, since: nine + 300ms, length: 10m }

fn refusal_line(refusal: Refusal, now: Moment) -> Text {
  refused(7, refusal, :counted(0), now, Zone.new_utc()).line(2, now, Zone.new_utc())
}

test spoken {
  999ms => "under a second"
  40s   => "40s"
  560s  => "9m 20s"
  3605s => "1h 5s"
  48h   => "48h"
}

test "an admission says when the pass was last used" {
  expect admitted(7, none, nine).reason == "no recent passage"
  expect admitted(7, passage, nine + 841s).reason == "last went through lane 1, 14m ago"
  expect admitted(7, passage, nine - 1h).reason
    == "last went through lane 1, before the clock was set back"
}

test "a refusal says where the pass was used, and when it's good again" {
  expect refusal_line(:too_soon(passage), nine + 41s)
    == "09:00:41 lane 2 STOP 7: went through lane 1, 40s ago, but the ride and descent take 10m. Handed back? Good again at 09:10:01\n"
  expect refusal_line(:gate_open(passage), nine)
    == "09:00:00 lane 2 WAIT 7: lane 1 has just opened for this pass\n"
  expect refusal_line(:gate_open(none), nine)
    == "09:00:00 lane 2 WAIT 7: another lane has just opened for this pass\n"
  expect refusal_line(:unconfirmed(Hold { lane: 1, since: nine, length: 10s }), nine)
    == "09:00:00 lane 2 WAIT 7: lane 1 lost track of this pass, and its gate may be open. Good again at 09:00:10\n"
}
