// Plays generated days on three real lanes, and on a model that's written from the spec's words.
import server/scenarios { run_command, wait }
import ./scenes { at_the_resort, feed, rides, send, start_lane }

type LaneIndex = Int where 0 <= it < 3
type Skier = Int where 0 <= it < 3

type Step =
  | show(LaneIndex, Skier)
  | turn(LaneIndex)
  | cancel(LaneIndex)
  | kill(LaneIndex)
  | four_minutes  // That's longer than any gate stays open, and a lap takes ten.
  | crowd         // Other skiers come, and fill the buckets.

type Steps = List<Step> where it.size <= 14

type Model {
  minute: Int = 0,
  gates: List<Int?> = [none, none, none],
  abandoned: Set<Int> = Set(),  // These passes' lanes died just now, with their gates open.
  rode_at: Map<Int, Int> = Map(),
}

fn Model.show(edit self, lane: Int, pass: Int) -> Str {
  if @gates[lane] is not none { return "WAIT" }
  if @rode_at.get(pass) is some(minute) and @minute - minute < 10 { return "STOP" }
  if @gates.has(pass) or @abandoned.has(pass) { return "WAIT" }
  @gates[lane] = pass
  "OPEN"
}

fn play(steps: [Step]) {
  var lanes = List.filled_by(3, index => start_lane(1 + index))
  var model = Model {}, next_stranger = 100
  for step in steps {
    match step {
      :show(lane, pass) => expect send(lanes[lane], "{pass}") == ["{model.show(lane, pass)} {pass}"]
      :turn(lane) => if model.gates[lane].take() is some(pass) {
        expect send(lanes[lane], "turned") == ["PASSED {pass}"]
        model.rode_at[pass] = model.minute
      } else {
        expect send(lanes[lane], "turned") == ["NOTE"]
      }
      :cancel(lane) => if model.gates[lane].take() is some(pass) {
        expect send(lanes[lane], "cancel", 2) == ["CLOSE {pass}", "FREE {pass}"]
      } else {
        expect send(lanes[lane], "cancel") == ["NOTE"]
      }
      :kill(lane) => {
        lanes[lane].signal(:kill)
        lanes[lane] = start_lane(1 + lane)
        if model.gates[lane].take() is some(pass) { model.abandoned.add(pass) }
      }
      :four_minutes => {
        wait(4m)
        model = Model { minute: model.minute + 4, rode_at: model.rode_at }
      }
      :crowd => {
        printed = feed(9, rides(List.filled_by(32, index => next_stranger + index)))
        expect printed.count(line => line.starts_with("PASSED")) == 32
        next_stranger += 32
      }
    }
  }

  // A lane that has just started may not have made the file yet.
  _ = feed(9, "")
  passes = (model.rode_at.size + next_stranger - 100).with_noun("pass", "passes")
  checked = run_command("check memory")
  expect checked.exit_code == 0 and checked.stdout.starts_with("{passes} with a passage")
}

test "the lanes agree with a plain model" (steps: Steps) with scenarios {
  set_time_limit(120s)
  at_the_resort(() => play(steps))
}

test "the lanes agree with it on a day that has every step" with scenarios {
  at_the_resort(() => play([
    :show(0, 1),
    :show(1, 1),
    :crowd,
    :turn(0),
    :show(1, 1),
    :show(1, 2),
    :kill(1),
    :show(2, 2),
    :four_minutes,
    :show(2, 2),
    :crowd,
    :cancel(2),
    :show(0, 2),
    :four_minutes,
    :turn(0),
    :show(0, 1),
    :four_minutes,
    :show(0, 1),
    :turn(0),
    :show(1, 1),
  ]))
}
