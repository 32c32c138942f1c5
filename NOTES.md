# Notes

## Rules that must always hold
1. The same pass shown at two lanes together opens only one.
2. A pass that went through a turnstile is admitted nowhere until its lap is over. Only an excuse shortens a
   lap, and only that of the pass it names. But a pass that was freed is good until its late turn is saved,
   which `PASSED` reports.
3. A skier who could have made the ride and descent is never accused of handing a pass back. So a lane that's
   behind gives no strike, and starts a lap at its decision to open, which is never after the skier went
   through. This has two limits. A hold-up of a second or less, or a freeze that the lane can't notice, isn't
   allowed for. And a turn belongs to the lane's latest `OPEN` for its pass, even if the skier used an earlier one.
4. An admission that's canceled because the turnstile never moved doesn't count against the skier.
5. A bucket split never hides a recorded passage, even if the splitter dies or the power fails.
6. A lane that's slow, frozen or dead holds up only the passes in the bucket that it has locked.
7. Every pass that's shown gets a decision, with a reason that an attendant can read.
8. A turn that names one pass never counts against another.
9. A lane that's asked once to stop, or is hung up on, leaves no gate open and no turn unsaved, unless
   its output or the disk fails.
10. Once a block is reported, no lane grants that pass an admission until it's unblocked. No turn, cancel,
    excuse, split, kill, power cut or length of time lifts it.
11. A passage earns one strike at most, and only by a `STOP`. A turn that's saved again after an excuse
    is a new passage. Strikes never refuse a pass or lengthen a wait.
12. Once a pass is reported forgotten, no split, kill or power cut brings back its old strikes. Forgetting it
    changes no other pass's answer or strikes.

## Other rules

### Passes and gates
- Any whole number below 10^18 is a valid pass, and leading zeros don't make it another one. Lanes are numbered
  from 1 to 9999. The number is only a label, so two lanes may share one.
- Only spaces, one or more, come between `turned` and its pass. Any other form gets `WAIT`, as noise does. A line
  of over 4,096 bytes, with its ending, is never a pass number, and gets one `WAIT`.
- A lane has one turnstile. While its gate is open every pass gets `WAIT`, and the gate's time isn't extended. That
  time runs from the decision, so a slow disk shortens it, even to nothing. When it's up, the lane first answers
  the lines that are waiting, up to 100,000.
- A passage has the lap of its own lane, and its pass is good again at the very end of that. Of two passages, the
  one whose lap ends later counts, whichever is saved first. In a tie, the one that's saved first stays.
- A frozen lane's open gate holds its pass until that lane wakes or is killed. A dead lane's holds it until the
  gate's time is up, and it's then free. So a death between a turn and its record can cost that ride.

### Late turns
- A late turn counts once, and not if the lane has opened for its pass since. Any other turn that names a pass
  whose gate isn't open here gets a `NOTE`, and changes nothing.
- A late turn is timed by when it's read, so a lane that's held up after a `CLOSE` can miss one.
- A late turn leaves alone any gate that's open, here or at another lane, and a cancel there doesn't erase it.
  That cancel still gets `FREE`, as does the pass's own if it was postponed.

### Lanes that are behind
- A lane is behind until it next finds no line waiting. Waiting for input never puts it behind, though a freeze of
  under a second may. A suspended machine goes unnoticed, since its timers stop too.
- A hold-up is timed from one line's reading to the next, so several short ones in a row don't add up. The time
  that a lane takes to start counts, and so does a machine that's too busy to run it.
- A lane that's held up between reading a turn and timing it counts as behind for that turn. A lap that runs from
  the decision, as a late turn's also may, can be over by the time of its `PASSED`.
- The wait for a pass's own bucket can put its lane behind, and so spare it a strike. A lane that wakes from a
  freeze gives none for 2 seconds, even if no line was waiting. A later `STOP`, at any lane, can still earn it.
- If the input is a file, all its unread lines count as waiting. The lane waits for each line's disk, even past a
  gate's time or a second signal. Once it's behind, it stays so to the end of the file.

### Strikes and the staff's commands
- `STOP` and `show` end with the pass's count of strikes, if it has any. The count stops at 999, and excusing a
  pass that already had 999 earlier strikes leaves it with 999.
- A double read's 2 seconds run until the `STOP` is decided. They also cover any time before the passage, if the
  clock was set back.
- If a strike's save fails, its `STOP` ends with `(strike may not be saved)`, and the lane's exit code will be 1.
  A strike that fails, or is cut off by a kill, isn't retried. If it's missing, the passage's next `STOP` earns
  it. If it can be read it's counted, though a power cut may still lose it.
- Strikes lapse 24 hours after an excuse, if that ended the latest lap. Setting the clock back can bring back
  strikes that had lapsed, but a turn that's read before they lapse and saved after doesn't.
- A turn that's saved after an excuse counts in full. So does a late turn that `forget` couldn't see because it
  was still to be saved. That one is the pass's first passage, and brings back no strikes.
- `BLOCKED` outranks `STOP`, and the `WAIT` for a pass that's held by another lane's gate, a dead lane's gate or
  any unsaved outcome. It earns no strike. An admission that was granted before the block runs its course.
- A `block`, `unblock`, `excuse` or `forget` that meets a fault may still have taken effect. Running it again makes
  sure, since each saves even what's unchanged. So a failing disk can fail an `excuse` of a lap that's over, or a
  `forget` of a pass that was never seen.
- If a bucket is locked or damaged, `check` and `suspects` name it, go on with the rest, and exit with 1.

### Locked buckets and faults
- If a bucket stays locked when a turn or a cancel has to be saved, the lane serves other skiers and keeps trying,
  and the pass stays held.
- If the memory fails when a turn has to be saved, the lane prints `FAULT`, holds the pass and keeps trying, even
  after its input has ended. It prints `PASSED` once the turn is saved, or a second `FAULT` if the lap ends first.
- A late turn is retried in both those ways, but doesn't hold its pass. If a gate is open, its first wait for a
  locked bucket ends with that gate's time, even within `--lock-wait`.
- A cancel or an admission that meets a disk error isn't retried, so its pass may get `WAIT` until the gate's time
  is up.
- If its input fails, a lane closes its gate and exits with 1. If its output fails, it still waits for an open
  gate's turn, and then exits with 1. With no turn, that pass is held until the gate's time is up.

### Shutting down
- After a signal a lane opens no further gate, but reads up to 100,000 lines that are waiting. A turn counts, and a
  pass gets `WAIT` and loses nothing, even one that was already being decided. An `OPEN` that was already waiting
  for a slow display still goes out, and that gate then ends like any other.
- A lane that's ending, or whose output has failed, doesn't wait for a late turn.
- After a second signal a lane still reads what's waiting, closes its gate and tries once to save each new outcome.
  If any is then unsaved, its pass gets `FAULT`, and the lane exits with 1. Otherwise it ends as after one signal.
- A second signal also gives a stuck display or standard error 2 seconds, or 4 if a display took part of a line.
  The lane then exits with 1, and its last message may be lost.
- Under `nohup`, SIGHUP is ignored.
- Two signals of one kind may count as one if they come within 20 ms, or while the lane is frozen or waiting for
  the disk. So may a first SIGHUP and a SIGTERM or Ctrl-C that come like that, since the lane can't tell which was
  sent first.

### The file
- A record is kept for a day after its lap, and while it's blocked. Then its place may go to another pass.
- If the file is removed while lanes run, they print `FAULT` until a lane's start makes a new one.
- If the file is cut short, the buckets that were lost count as damaged from then on, however it grows.
- An older lane gives no strikes, and takes a bucket for a damaged one if it has a strike, a block or a label that
  the lane doesn't know.
- The file never shrinks. A split that's cut short leaves two pages unused.
