// Works out whether a lane is behind with its input. It can't know how long a line has waited, so
// it times each look at its input, and the work between one look and the next.

// A lane that's kept from its input for longer than this falls behind.
const longest_hold_up = 1s

// No look is meant to last longer. So one that takes as long as a hold-up has met a freeze or a
// slow disk, and wasn't just waiting for a skier.
const longest_look = 500ms

// For this long after a lane has caught up, its reader may still report a pass a second time.
const recovery = 2s

// - `marked`: when a look last began or ended.
// - `was_behind`: whether the lane was behind then.
// - `caught_up`: when it last stopped being behind.
pub type Pace { marked: MonotonicTime, was_behind: Bool = false, caught_up: MonotonicTime? = none }

pub fn Pace.new(now: MonotonicTime) -> Pace { Pace { marked: now } }

pub fn Pace.is_behind(self, now: MonotonicTime) -> Bool {
  claim result == (@was_behind or now - @marked > 1s)

  @was_behind or now - @marked > longest_hold_up
}

pub fn Pace.allows_strike(self, now: MonotonicTime) -> Bool {
  claim result == (not @is_behind(now) and if @caught_up is some(time) { now - time >= 2s })

  not @is_behind(now) and not (@caught_up is some(time) and now - time < recovery)
}

// Returns how long the look may wait for a line. A lane that's behind doesn't wait, since it has to
// tell a line that was waiting from one that's new.
pub fn Pace.begin_look(edit self, now: MonotonicTime) -> Duration {
  claim @marked == now and @is_behind(now) == (old self).is_behind(now)
  claim @caught_up == old @caught_up
  claim if @is_behind(now) { result == 0s } else { 0s < result < 1s }

  (@was_behind, @marked) = (@is_behind(now), now)
  if @was_behind { 0s } else { longest_look }
}

// A look that was held up may have timed out beside a waiting line, so it doesn't catch up.
pub fn Pace.end_look(edit self, now: MonotonicTime, found_nothing: Bool) {
  claim @marked == now
  claim @is_behind(now) == (now - old @marked > 1s or (old @was_behind and not found_nothing))
  claim if not @is_behind(now) {
    @caught_up == if old @was_behind { now } else { old @caught_up }
  }

  if @was_behind and found_nothing { (@was_behind, @caught_up) = (false, now) }
  (@was_behind, @marked) = (@is_behind(now), now)
}
