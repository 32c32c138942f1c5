// Keeps track of the signals that ask a lane to shut down. They only interrupt the waits that go
// through here, and never a save. The queue merges signals that are unread, so every long wait has
// to listen. A task that listened all day would be simpler, but would send each sync to a helper
// thread.
import sockets { SignalQueue }
import tasks

// How long after a second signal the lane goes on waiting for its display.
const last_words_wait = 2s

type Stage = not_requested | requested | requested_twice(gives_up: MonotonicTime)

// Waits that long for one signal. SIGHUP is never a second, since one hangup can send two.
fn Stage.listen(self, signals: SignalQueue, wait: Duration) -> Stage {
  signal = signals.next(wait) else return self
  match self {
    :not_requested => {
      // The kernel hands over SIGHUP first, so a signal that's waiting with it may be the earlier.
      if signal == :hup { _ = as_cleanup(() => signals.next(0s)) }
      :requested
    }
    :requested if signal != :hup => :requested_twice(Clock.monotonic() + last_words_wait)
    :requested | :requested_twice(_) => self
  }
}

pub type Shutdown { signals: read SignalQueue, stage: Stage = :not_requested }

pub fn Shutdown.new(signals: SignalQueue) -> Shutdown { Shutdown { signals } }

// A signal ends it early.
pub fn Shutdown.sleep(edit self, wait: Duration) { @stage = @stage.listen(@signals, wait) }

pub fn Shutdown.is_requested(edit self) -> Bool {
  @sleep(0s)
  @stage != :not_requested
}

pub fn Shutdown.is_requested_twice(edit self) -> Bool {
  @sleep(0s)
  @stage is :requested_twice(_)
}

// Cancels a read after that long, or at a signal. It always gets one look. That takes a race,
// because a time limit that has already run out would end the read before it had looked.
pub fn Shutdown.limit_read<R: Owned>(edit self, wait: Duration, work: fn() -> R) -> R {
  Shutdown { signals, stage } = self
  (found, later) = tasks.race(work, () => {
    heard = stage.listen(signals, wait)

    // This side starts first, and has nothing to wait for if `wait` is 0s or a signal has come.
    // Yielding gives the read its turn before this side ends the race.
    _ = tasks.sleep(0s)
    heard
  })

  @stage = later
  found
}

// Cancels a print that's still stuck a while after the second signal.
pub fn Shutdown.limit_print<R: Owned>(edit self, work: fn() -> R) -> R {
  Shutdown { signals, stage } = self
  (printed, later) = tasks.race(work, () => {
    var heard = stage
    while heard is not :requested_twice(_) and not tasks.is_canceled() {
      heard = heard.listen(signals, forever)
    }

    if heard is :requested_twice(gives_up) { _ = tasks.sleep(gives_up - Clock.monotonic()) }
    heard
  })

  @stage = later
  printed
}
