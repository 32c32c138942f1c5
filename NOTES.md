# Notes

## Rules that must always hold
1. The same pass shown at two lanes together opens only one.
2. A pass that went through a turnstile is admitted nowhere until its lap is over. Only an excuse shortens a
   lap, and only that of the pass it names. But a pass that was freed is good until its late turn is saved,
   which `PASSED` reports.
3. A skier who could have made the ride and descent is never accused of handing a pass back. So a lane that's
   behind gives no strike, and starts a lap at its decision to open, which is never after the skier went
   through. This has two limits. A hold-up of a second or less, or a freeze that the lane can't notice, isn't
   allowed for. And a turn belongs to the lane's latest `OPEN` for its pass, even if the skier used an earlier one.
4. An admission that's canceled because the turnstile never moved doesn't count against the skier.
5. A bucket split never hides a recorded passage, even if the splitter dies or the power fails.
6. A lane that's slow, frozen or dead holds up only the passes in the bucket that it has locked.
7. Every pass that's shown gets a decision, with a reason that an attendant can read.
8. A turn that names one pass never counts against another.
9. A lane that's asked once to stop, or is hung up on, leaves no gate open and no turn unsaved, unless
   its output or the disk fails.
10. Once a block is reported, no lane grants that pass an admission until it's unblocked. No turn, cancel,
    excuse, split, kill, power cut or length of time lifts it.
11. A passage earns one strike at most, and only by a `STOP`. A turn that's saved again after an excuse
    is a new passage. Strikes never refuse a pass or lengthen a wait.
12. Once a pass is reported forgotten, no split, kill or power cut brings back its old strikes. Forgetting it
    changes no other pass's answer or strikes.

## Other rules
- If a lane dies with its gate open, its skier gets the benefit of the doubt: the pass is held until the
  gate's time is up, and is then free. So a death between a turn and its record can cost that ride.
- A record is kept for a day after its lap, and while it's blocked. Then its place may go to another pass.
- A gate's time runs from the decision, so a slow disk shortens it, even to nothing.
- While lanes run, the clock mustn't be stepped, nor the file swapped. The rules above depend on both.
- A pass number is a whole number below 10^18, and leading zeros don't make it another pass. Any
  such number is a valid pass. Lanes are numbered from 1 to 9999, and the number is only a label.
- A passage has the lap of its own lane, from when that read `turned` unless it was behind. Of two passages,
  the one whose lap ends later counts, whichever is saved first. In a tie, the one that's saved first stays.
- A hold-up is timed from one line's reading to the next, so several short ones in a row don't add up. The time
  that a lane takes to start counts, and so does a machine that's too busy to run it.
- A lane that's held up between reading a turn and timing it counts as behind for that turn.
- A pass is good again at the very end of its lap.
- Only spaces, one or more, come between `turned` and its pass. Any other form gets `WAIT`, as noise does.
- A late turn leaves alone any gate that's open, here or at another lane, and a cancel there doesn't
  erase it. That cancel still gets `FREE`, as does the pass's own if it was postponed.
- A late turn is timed by when it's read, so a lane that's held up after a `CLOSE` can miss one.
- A refusal records nothing but a strike, so trying again doesn't lengthen the wait.
- A double read's 2 seconds run until the `STOP` is decided. They also cover any time before the passage, if
  the clock was set back.
- The wait for a pass's own bucket can put its lane behind, and so spare it a strike. A lane that wakes from a
  freeze gives none for 2 seconds, even if no line was waiting.
- A strike whose save fails, or is cut off by a kill, isn't retried. If it's missing, the passage's next
  `STOP` earns it. If it can be read it's counted, though a power cut may still lose it.
- Strikes lapse 24 hours after an excuse, if that ended the latest lap. Excusing a pass that already had
  999 earlier strikes leaves it with 999. Setting the clock back can bring back strikes that had lapsed.
- A turn that's read before its pass's strikes lapse, but saved after, doesn't bring them back.
- A blocked pass also gets `BLOCKED` while it's held by a dead lane's gate, or by any lane's unsaved outcome.
- A `block`, `unblock`, `excuse` or `forget` that meets a fault may still have taken effect. Running it again
  makes sure, since each saves even what's unchanged. So a failing disk can fail an `excuse` of a lap that's
  over, or a `forget` of a pass that was never seen.
- `forget` can't see a late turn that's still to be saved. That turn then counts in full, as the pass's first
  passage, and brings back no strikes.
- A lane has one turnstile. While its gate is open every pass gets `WAIT`, and the gate's time isn't
  extended. But when that time is up, it first answers the lines that are waiting, up to 100,000.
- A lane that reads a file waits for each line's disk, even past a gate's time or a second signal. Once it's
  behind, it stays so to the end of the file.
- A line of over 4,096 bytes, with its ending, is never a pass number, and gets one `WAIT`.
- If its input fails, a lane closes its gate and exits with 1. If its output fails, it still waits for
  an open gate's turn, and then exits with 1. With no turn, that pass is held until the gate's time is up.
- A frozen lane's open gate holds its pass until that lane wakes or is killed.
- If a bucket stays locked when a turn or a cancel has to be recorded, the lane serves other skiers
  and keeps trying, and the pass stays held. At the end of its input it waits for as long as that takes.
- If the memory fails when a turn has to be recorded, the lane prints `FAULT`, holds the pass and
  keeps trying, even after its input has ended. It prints `PASSED` once the turn is saved, or a second
  `FAULT` if the lap ends first.
- A cancel or an admission that meets a disk error isn't retried, so its pass may get `WAIT` until the
  gate's time is up.
- A late turn is retried like any turn, but doesn't hold its pass in the meantime. If a gate is open,
  its first wait for a locked bucket ends with that gate's time, even within `--lock-wait`.
- A pass that's still being decided when a signal comes gets `WAIT`, and loses nothing. An `OPEN` that
  was already waiting for a slow display still goes out, and that gate then ends like any other.
- A lane that's ending, or whose output has failed, doesn't wait for a late turn.
- A second signal with nothing unsaved ends a lane as one signal would.
- After a second signal a lane still reads what's waiting, closes its gate and tries once to save each new
  outcome. It gives a stuck display 2 seconds, or 4 if that took part of a line, and then exits with 1.
- Two signals of one kind may count as one if they come within 20 ms, or while the lane is frozen or
  waiting for the disk. So may a first SIGHUP and a SIGTERM or Ctrl-C that come like that, since the lane
  can't tell which was sent first.
- A damaged bucket opens no gate, and isn't repaired. To start afresh, stop the lanes and remove the
  file. If it's removed while they run, they print `FAULT` until a lane's start makes a new one.
- If the file is cut short, the buckets that were lost count as damaged from then on, however it grows.
- A file from any older version still works, but stop the older lanes first. They take a bucket for a
  damaged one if it has a strike, a block or a label that they don't know.
- The file never shrinks. A split that's cut short leaves two pages unused.
