// Plays generated days on three real lanes, and on a model that's written from the spec's words.
import random
import server/scenarios { HostProcess, becomes_true, move_clock, run_command, start_command, wait }
import ./scenes {
  BucketLock, at_the_resort, headlines, lock_bucket_of, make_memory, rides, showings, staff,
}

type LaneIndex = Int where 0 <= it < 3
type Skier = Int where 0 <= it < 3

// The first two always share a bucket, and the third leaves it at the first split.
const skiers = [0, 1 << 40, 1]

// The model counts hours. Its clock moves by even numbers of them and a lap lasts an odd number, so
// the seconds that the steps take only break ties. A gate's time and a late turn's fit in one move.
const laps = [3, 5, 7]
const gate_time = "30m"
const crowd_lap = 9
const retention = 24

type Step =
  | show(LaneIndex, Skier)
  | turn(LaneIndex)
  | named_turn(LaneIndex, Skier)
  | cancel(LaneIndex)
  | kill(LaneIndex)
  // The lane is frozen for two hours, with this skier's pass waiting, or else a turn.
  | freeze(LaneIndex, Skier?)
  | lock(Skier)  // Some other process locks this skier's bucket, and keeps it.
  | unlock(Skier)
  | two_hours
  | two_days  // Afterward, every slot can be used again.
  // The clock goes to two or eight hours before the latest that it showed.
  | set_back(is_far: Bool)
  | crowd  // Other skiers come, and fill the buckets.
  | block(Skier)
  | unblock(Skier)
  | excuse(Skier)
  | forget(Skier)

type Steps = List<Step> where it.size <= 40

data Ride { lane: Int?, hour: Int, lap: Int, order: Int }
data Outcome { pass: Int, ride: Ride?, is_late: Bool = false }

data ModelLane {
  gate: Int? = none,
  ride_from_opening: Ride? = none,
  may_turn_late: Int? = none,
  owed: List<Outcome> = [],
  printed: List<Text> = [],
}

fn Ride.end(self) -> (Int, Int) { (@hour + @lap, @order) }

// Only an excused lap can end on one of the clock's hours, and it's then just over.
fn Ride.is_on(self, hour: Int) -> Bool { -@lap <= hour - @hour < @lap }

type Model {
  hour: Int = 0,
  latest_hour: Int = 0,
  lanes: List<ModelLane> = List.filled(3, ModelLane {}),
  rides: Map<Int, Ride> = Map(),
  ride_count: Int = 0,
  admitted_at: Map<Int, Int> = Map(),  // These passes have neither gone through nor been canceled.
  blocked: Set<Int> = Set(),
  strikes: Map<Int, Int> = Map(),  // the pass of each ride that has earned one, by its order
  // Whether these passes' lapsed strikes came back with the clock depends on their slots.
  unsure: Set<Int> = Set(),
  has_split: Bool = false,
  is_locked: [Bool; 2] = [false, false],  // by side
}

fn Model.side_of(self, pass: Int) -> Int {
  if @has_split { pass % 2 } else { 0 }
}

fn Model.is_riding(self, pass: Int) -> Bool { @rides.get(pass) is some(ride) and ride.is_on(@hour) }

fn Model.strike_count(self, pass: Int) -> Int {
  ride = @rides.get(pass) else return 0
  if @hour >= ride.hour + ride.lap + 24 { 0 } else { @strikes.count((_, struck) => struck == pass) }
}

fn Model.suspects(self) -> List<Text> {
  var lines = List<Text>()
  for pass in skiers.sorted().sorted_by(pass => -@strike_count(pass)) {
    count = @strike_count(pass)
    line = if count == 1 { "{pass}: 1 strike" } else { "{pass}: {count} strikes" }
    if @blocked.has(pass) { lines.push("{line}, blocked") } else if count > 0 { lines.push(line) }
  }

  lines
}

fn Model.sure_of(self, lines: [Text]) -> List<Text> {
  lines.filter(line => not @unsure.any(pass => line.starts_with("{pass}:")))
}

fn Model.excuse(edit self, pass: Int) -> Text {
  if not @is_riding(pass) { return "{pass} has no lap to excuse" }
  edit ride = @rides.get(pass) else panic("it's riding")
  ride.lap = @hour - ride.hour
  _ = @strikes.swap_remove(ride.order)
  "{pass} is excused"
}

// Returns false if that would lift a block, shorten a lap or free a pass that's at a gate.
fn Model.forget(edit self, pass: Int) -> Bool {
  if @blocked.has(pass) or @is_riding(pass) or @is_at_a_gate(pass) { return false }
  _ = @rides.swap_remove(pass)
  _ = @admitted_at.swap_remove(pass)
  _ = @unsure.swap_remove(pass)
  @strikes.retain((_, struck) => struck != pass)
  true
}

fn Model.set_back(edit self, hour: Int) {
  clean = skiers.filter(pass => @strike_count(pass) == 0)
  @hour = hour
  @unsure.extend(clean.filter(pass => @strike_count(pass) > 0))
}

fn Model.answer(self, lane: Int, pass: Int) -> Text {
  if @lanes[lane].gate is not none or @is_locked[@side_of(pass)] { return "WAIT" }
  if @blocked.has(pass) { return "BLOCKED" }
  if @is_riding(pass) { return "STOP" }
  if @is_at_a_gate(pass) { "WAIT" } else { "OPEN" }
}

fn Model.is_at_a_gate(self, pass: Int) -> Bool {
  is_held = @lanes.any(
    other => other.gate == pass or other.owed.any(owed => owed.pass == pass and not owed.is_late)
  )
  may_be_open = @admitted_at.get(pass) == @hour
  is_held or may_be_open
}

fn Model.show(edit self, lane: Int, pass: Int, is_behind: Bool = false) {
  answer = @answer(lane, pass)
  @lanes[lane].printed.push("{answer} {pass}")
  if answer == "STOP"
      and not is_behind
      and @rides.get(pass) is some(ride)
      and (ride.lane != lane or @hour >= ride.hour) {
    @strikes[ride.order] = pass
  }

  if answer != "OPEN" { return }
  (@lanes[lane].gate, @admitted_at[pass]) = (pass, @hour)
  @lanes[lane].ride_from_opening = @start_ride(lane, laps[lane])
  if @lanes[lane].may_turn_late == pass { @lanes[lane].may_turn_late = none }
}

fn Model.start_ride(edit self, lane: Int?, lap: Int) -> Ride {
  @ride_count += 1
  Ride { lane, hour: @hour, lap, order: @ride_count }
}

fn Model.named_turn(edit self, lane: Int, pass: Int) {
  if @lanes[lane].gate == pass { return @end_admission(lane, has_turned: true) }
  if @lanes[lane].may_turn_late != pass { return @lanes[lane].printed.push("NOTE {pass}") }
  @lanes[lane].may_turn_late = none
  ride = @start_ride(lane, laps[lane])
  @owe(lane, Outcome { pass, ride, is_late: true })
}

fn Model.end_admission(edit self, lane: Int, has_turned: Bool) {
  pass = @lanes[lane].gate.take() else return @lanes[lane].printed.push("NOTE")
  if not has_turned {
    @lanes[lane].printed.push("CLOSE {pass}")
    @lanes[lane].may_turn_late = pass
  }

  ride = if has_turned { @start_ride(lane, laps[lane]) } else { none }
  @owe(lane, Outcome { pass, ride })
}

fn Model.owe(edit self, lane: Int, outcome: Outcome) {
  if @is_locked[@side_of(outcome.pass)] { @lanes[lane].printed.push("NOTE {outcome.pass}") }
  @lanes[lane].owed.push(outcome)
  @record_what_is_owed()
}

// The lap that ends later counts, unless the clock has been set back so that only the other is on.
fn Model.record_ride(edit self, pass: Int, ride: Ride) {
  if @strike_count(pass) == 0 { @strikes.retain((_, struck) => struck != pass) }
  known = @rides.get(pass) else ride
  (shorter, longer) = if known.end() < ride.end() { (known, ride) } else { (ride, known) }
  @rides[pass] = if shorter.is_on(@hour) and not longer.is_on(@hour) { shorter } else { longer }
}

fn Model.record_what_is_owed(edit self) {
  for lane in 0..3 {
    for owed in replace(edit @lanes[lane].owed, []) {
      if @is_locked[@side_of(owed.pass)] {
        @lanes[lane].owed.push(owed)
        continue
      }

      if not owed.is_late { _ = @admitted_at.swap_remove(owed.pass) }
      if owed.ride is some(ride) { @record_ride(owed.pass, ride) }
      @lanes[lane].printed.push("{if owed.ride is none { "FREE" } else { "PASSED" }} {owed.pass}")
    }
  }
}

fn Model.pass_time(edit self, hours: Int, frozen_lane: Int? = none) {
  @hour += hours
  @latest_hour = max(@latest_hour, @hour)
  for lane in 0..3 {
    if @lanes[lane].gate is not none and lane != frozen_lane {
      @end_admission(lane, has_turned: false)
    }

    @lanes[lane].may_turn_late = none
  }
}

// The lane wakes up behind, and answers its line before it closes a gate whose time is up.
fn Model.freeze(edit self, lane: Int, shown: Int?) {
  @pass_time(2, frozen_lane: lane)
  gate = @lanes[lane].gate
  if shown is some(pass) {
    @show(lane, pass, is_behind: true)
    if gate is not none { @end_admission(lane, has_turned: false) }
  } else {
    pass = @lanes[lane].gate.take() else return @lanes[lane].printed.push("NOTE")
    @owe(lane, Outcome { pass, ride: @lanes[lane].ride_from_opening })
  }
}

fn command(number: Int, lap: Int) -> Text {
  "lane memory --number {number} --ride {lap - 1}h --descent 1h --turnstile {gate_time}"
}

fn feed_crowd_lane(input: Str) -> List<Text> {
  headlines(run_command(command(9, crowd_lap), input: input).stdout)
}

type Resort {
  model: Model = Model {},
  lanes: List<HostProcess>,
  locks: List<BucketLock?> = [none, none],  // by side
  next_stranger: Int = 100,
}

fn Resort.take_step(edit self, step: Step) {
  match step {
    :show(lane, skier) => {
      // The model has no seconds, so this mustn't be a double read, or follow a hold-up. A lane
      // takes a jump of the simulator's clock for one.
      if @model.is_riding(skiers[skier]) { wait(3s) }
      @lanes[lane].type_text("{skiers[skier]}\n")
      @model.show(lane, skiers[skier])
    }
    :turn(lane) | :cancel(lane) => {
      @lanes[lane].type_text(if step is :turn(_) { "turned\n" } else { "cancel\n" })
      @model.end_admission(lane, has_turned: step is :turn(_))
    }
    :named_turn(lane, skier) => {
      @lanes[lane].type_text("turned {skiers[skier]}\n")
      @model.named_turn(lane, skiers[skier])
    }
    :kill(lane) => {
      @lanes[lane].signal(:kill)
      @lanes[lane] = start_command(command(1 + lane, laps[lane]))
      @model.lanes[lane] = ModelLane {}
    }
    :freeze(lane, skier) => {
      shown = skier.map(index => skiers[index])
      wait(1s)  // It can't notice a freeze until it has started.
      @lanes[lane].signal(:stop)
      @lanes[lane].type_text(if shown is some(pass) { "{pass}\n" } else { "turned\n" })
      wait(2h, jumps: 4)
      @lanes[lane].signal(:cont)
      @model.freeze(lane, shown)
    }
    :lock(skier) => {
      side = @model.side_of(skiers[skier])
      if @locks[side] is none { @locks[side] = lock_bucket_of(skiers[skier]) }
      @model.is_locked[side] = true
    }
    :unlock(skier) => {
      side = @model.side_of(skiers[skier])
      (@locks[side], @model.is_locked[side]) = (none, false)
      @model.record_what_is_owed()
    }
    :two_hours | :two_days => {
      hours = if step == :two_hours { 2 } else { 48 }
      wait(1h * hours, jumps: 4)
      @model.pass_time(hours)
    }
    :set_back(is_far) => {
      hour = min(@model.hour, @model.latest_hour - if is_far { 8 } else { 2 })
      move_clock(1h * (hour - @model.hour))
      @model.set_back(hour)
    }
    :crowd => @let_crowd_in()
    :block(skier) => @ask_staff("block", skiers[skier])
    :unblock(skier) => @ask_staff("unblock", skiers[skier])
    :excuse(skier) => @ask_staff("excuse", skiers[skier])
    :forget(skier) => @return_card(skiers[skier])
  }

  for index, lane in @lanes {
    expected = @model.lanes[index].printed
    _ = becomes_true(5s, () => lane.stdout().lines().size >= expected.size)
    printed = headlines(lane.stdout())
    if step is :unlock(_) {
      // A lane can owe one bucket a late turn and an outcome, and the unlock may come between its
      // tries.
      expect printed.sorted() == expected.sorted()
      @model.lanes[index].printed = printed
    } else {
      expect printed == expected
    }
  }

  if not @model.is_locked.has(true) {
    expect @model.sure_of(staff("suspects memory")) == @model.sure_of(@model.suspects())
  }
}

fn Resort.ask_staff(edit self, verb: Str, pass: Int) {
  if @model.is_locked[@model.side_of(pass)] {
    expect run_command("{verb} memory {pass}").exit_code == 1
    return
  }

  expected = match verb {
    "block" => {
      @model.blocked.add(pass)
      "{pass} is blocked"
    }
    "unblock" => {
      _ = @model.blocked.swap_remove(pass)
      "{pass} is not blocked"
    }
    else => @model.excuse(pass)
  }

  expect staff("{verb} memory {pass}") == [expected]
}

fn Resort.return_card(edit self, pass: Int) {
  ran = run_command("forget memory {pass}")
  if not @model.is_locked[@model.side_of(pass)] and @model.forget(pass) {
    expect ran.exit_code == 0 and ran.stdout == "{pass} is forgotten\n"
    expect staff("show memory {pass}") == ["{pass} can ride: no recent passage"]
  } else {
    expect ran.exit_code == 1 and ran.stdout == "" and ran.stderr != ""
  }
}

// The crowd keeps away from a side that has a locked bucket.
fn Resort.let_crowd_in(edit self) {
  crowd = List
    .filled_by(32, index => @next_stranger + index)
    .filter(pass => not @model.is_locked[@model.side_of(pass)])
  expect feed_crowd_lane(rides(crowd)).count(line => line.starts_with("PASSED")) == crowd.size
  ride = @model.start_ride(none, crowd_lap)
  for pass in crowd { @model.rides[pass] = ride }

  if crowd.size == 32 { @model.has_split = true }
  @next_stranger += 32
}

// Returns how many passages have had their slots used again.
fn play(steps: [Step]) -> Int {
  var resort = Resort {
    lanes: List.filled_by(3, lane => start_command(command(1 + lane, laps[lane]))),
  }

  make_memory()  // A lane that has just started may not have made the file yet.
  for step in steps + [:unlock(0), :unlock(2)] { resort.take_step(step) }

  model = resort.model
  riding = model.rides.keys().filter(pass => model.is_riding(pass))
  expect feed_crowd_lane(showings(riding))
    == riding.map(pass => if model.blocked.has(pass) { "BLOCKED {pass}" } else { "STOP {pass}" })

  checked = run_command("check memory")
  kept = checked.stdout.cut(' ').0.replace(",", "").to_int() else panic("it begins with a count")
  recent = model.rides.count((_, ride) => model.latest_hour - ride.hour < ride.lap + retention)
  expect checked.exit_code == 0 and recent <= kept <= model.rides.size
  model.rides.size - kept
}

test "the lanes agree with a plain model" (steps: Steps) with scenarios {
  set_time_limit(120s)
  at_the_resort(() => { _ = play(steps) })
}

// A skier goes through as the gate closes, and a few things happen before the turnstile says so.
fn crossed_turn(edit rng: random.Rng, lane: LaneIndex, skier: Skier) -> List<Step> {
  other: LaneIndex = rng.below(3)
  meanwhile: List<Step> = [
    :show(lane, rng.below(3)),
    :show(other, skier),
    :lock(skier),
    :turn(other),
  ]
  var steps: List<Step> = [:unlock(skier), :show(lane, skier), :cancel(lane)]
  for step in meanwhile {
    if rng.below(2) == 0 { steps.push(step) }
  }

  steps + [:named_turn(lane, skier)]
}

// Generated lists are short, and few of their steps find a gate open. These are mostly skiers.
fn long_day(seed: u64) -> List<Step> {
  var rng = random.new(seed), lane = LaneIndex(0), steps = List<Step>()
  for _ in 0..200 {
    if rng.below(2) == 0 { lane = rng.below(3) }
    skier = rng.below(3)
    if rng.below(25) == 0 {
      // The lane may end up owing an outcome to each side.
      for held in [rng.below(2), 2] {
        ending: Step = if rng.below(3) == 0 { :cancel(lane) } else { :turn(lane) }
        steps.extend([:unlock(held), :show(lane, held), :lock(held), ending])
      }
    }

    if rng.below(12) == 0 { steps.append(crossed_turn(edit rng, lane, skier)) }
    steps.push(match rng.below(100) {
      0..=34 => :show(lane, skier)
      35..=44 => :turn(lane)
      45..=52 => :named_turn(lane, skier)
      53..=57 => :cancel(lane)
      58..=61 => :kill(lane)
      62..=68 => :lock(skier)
      69..=80 => :unlock(skier)
      81..=91 => :two_hours
      92..=93 => :two_days
      94..=97 => :set_back(rng.below(2) == 0)
      else => :crowd
    })
  }

  steps
}

test "the lanes agree with the model for hundreds of steps on end" (seed: u64) with scenarios {
  set_time_limit(120s)
  at_the_resort(() => { _ = play(long_day(seed)) })
}

test "the lanes and the staff's commands agree with the model for hundreds of steps" (seed: u64)
    with scenarios {
  set_time_limit(120s)
  var rng = random.new(~seed), steps = List<Step>()
  for step in long_day(seed) {
    steps.push(step)
    match rng.below(40) {
      0 => steps.push(:block(rng.below(3)))
      1..=4 => steps.push(:unblock(rng.below(3)))
      5..=8 => steps.push(:excuse(rng.below(3)))
      9..=16 => steps.push(:show(rng.below(3), rng.below(3)))
      17..=19 => steps.push(:forget(rng.below(3)))
      else => {}
    }
  }

  at_the_resort(() => { _ = play(steps) })
}

test "the lanes agree with the model when many of their lines have to wait" (seed: u64)
    with scenarios {
  set_time_limit(120s)
  var rng = random.new(~seed), steps = List<Step>()
  for step in long_day(seed) {
    steps.push(match step {
      :show(lane, skier) if rng.below(6) == 0 => :freeze(lane, skier)
      :turn(lane) if rng.below(2) == 0 => :freeze(lane, none)
      else => step
    })
  }

  at_the_resort(() => { _ = play(steps) })
}

test "the lanes agree with the model when two owe turns for one pass, and the clock goes back"
    with scenarios {
  at_the_resort(() => { _ = play(long_day(176093659154)) })
}

test "the lanes agree with the model on a day that has every step" with scenarios {
  at_the_resort(() => {
    reused = play([
      // A turn follows its split.
      :show(0, 2),
      :show(1, 2),
      :crowd,
      :turn(0),
      :show(1, 2),
      // A dead lane's gate lapses.
      :show(1, 1),
      :kill(1),
      :show(2, 1),
      :two_hours,
      :show(2, 1),
      :crowd,
      :cancel(2),
      :show(2, 1),
      :turn(2),
      // Each lane has its own lap.
      :two_hours,
      :show(0, 2),
      :turn(0),
      :two_hours,
      :show(0, 1),
      :set_back(false),
      :show(1, 2),
      :set_back(true),
      :show(1, 2),
      // It owes two.
      :lock(2),
      :turn(1),
      :show(1, 0),
      :lock(0),
      :cancel(1),
      :show(0, 1),
      :two_days,
      :unlock(0),
      :crowd,
      :unlock(2),
      :show(0, 2),
      :turn(0),
      :crowd,
      :show(1, 2),
      // A turn comes late, and its pass is handed back.
      :show(0, 0),
      :cancel(0),
      :named_turn(0, 0),
      :show(1, 0),
      // The pass is only forgotten once it's excused and unblocked.
      :block(0),
      :forget(0),
      :excuse(0),
      :show(1, 0),
      :unblock(0),
      :forget(0),
      // One lane freezes with a turn waiting, and another with that pass.
      :show(2, 0),
      :freeze(2, none),
      :freeze(1, 0),
      :show(1, 0),
    ])

    expect reused > 0
  })
}
