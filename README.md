# Lift Gates, One Memory

`liftgate` catches a ski pass that's handed back. Each lane is a Linux process of its own. The lanes
share one file of recent passages, lock only the bucket that they need, and split crowded buckets
while the others keep working. There's no server.

## Running it

    stet build                # writes the program to tmp/main
    ./demo.sh tmp/main        # five lanes, some made-up skiers and one cheat

Start each lane on the same file, which has to be on a local disk. The first to start makes it.
While lanes run, don't step the clock, and don't swap the file. Either can let a pass be handed back,
and a stepped clock can also accuse an honest skier.

    printf '4711\nturned 4711\n' | tmp/main lane tmp/memory --number 1 --ride 6m --descent 4m
    echo 4711 | tmp/main lane tmp/memory --number 2 --ride 6m --descent 4m

```text
09:00:00 lane 1 OPEN 4711: no recent passage
09:00:00 lane 1 PASSED 4711: the turnstile turned. Good again at 09:10:01
09:00:40 lane 2 STOP 4711: went through lane 1, 40s ago, but the ride and descent take 10m. Handed back? Good again at 09:10:01 (1 strike)
```

A lane reads one line for each event: a pass number, `turned 4711` when the turnstile confirms, or
`cancel`. It cancels by itself after `--turnstile` (10s), and when its input ends. It prints:

| Signal | Meaning |
|-|-|
| `OPEN` | The skier is provisionally admitted. |
| `PASSED` | The turnstile turned, and the passage is on the disk. |
| `CLOSE`, then `FREE` | The gate closes unused, and then that admission holds the pass no longer. |
| `STOP` | The pass went through too recently to have come back down. |
| `BLOCKED` | The staff have blocked the pass, and the skier has to go to the ticket office. |
| `WAIT` | Try again: a gate is open, the lane is stopping, the number was unreadable, or the bucket stayed locked for `--lock-wait` (2s). |
| `FAULT` | The disk failed or the bucket is damaged, or a second signal left something unsaved. A running lane goes on with the next skier. After a turn it keeps trying, so `PASSED` may follow, and it holds the pass unless the turn was late. |
| `NOTE` | Something happened that needed no decision. |

A skier can go through just as the gate closes, so have the turnstile name its pass. A bare `turned`
counts against whichever pass the gate is open for, so it can be charged to the wrong skier.

A named turn may be late. It counts, once, if it names the pass of this lane's latest `CLOSE`, is read
within the `--turnstile` time after that `CLOSE`, and the lane hasn't opened for that pass since. A
freed pass is good until its late turn is saved, so it can open a gate in between. Any other turn that
names a pass whose gate isn't open here gets a `NOTE`, and changes nothing.

To stop a lane, end its input, or send it SIGTERM, Ctrl-C or SIGHUP. After a signal it opens no further
gate, but still reads up to 100,000 lines that are waiting: a turn counts, and a pass gets `WAIT`. Either way,
an open gate gets `CLOSE` and `FREE`, and whatever was postponed is saved, however long that takes. A second
signal gives up that wait: each pass whose turn or cancel is unsaved gets `FAULT`, and the lane exits with 1.
It also ends a lane whose display or standard error is stuck, though its last message may then be lost.
SIGHUP is never a second signal, since closing a terminal can send two. Under `nohup` it's ignored.

If the input is a file, all its unread lines count as waiting, however slow its disk.

Two more commands only read the file, and can run while the lanes work.

    tmp/main show tmp/memory 4711    # can this pass ride, and why?
    tmp/main check tmp/memory        # counts passes and buckets, and looks for damage

The exit code is 2 for a wrong command line, and 1 after a fault, an error or a failed check.

## A lane that's held up

A lane can't know how long a line has waited, so the skier gets the benefit of the doubt. A lane falls
*behind* when its display, a locked bucket, the disk or a freeze keeps it from its input for over a second at
a stretch. A shorter freeze may count too, but waiting for input doesn't. It's behind until it next finds no
line waiting.

- A lap usually runs from when the lane reads the turn. If the lane is behind then, it runs from the decision
  that opened the gate, for a late turn too. So a pass can be good again early, even by the time of its `PASSED`.
- A `STOP` earns no strike if its lane is behind, or was in the 2 seconds before. The pass is still refused, with
  the count that it had. So a cheat can miss a strike, though a later `STOP`, at any lane, can still earn it.

Shorter hold-ups aren't allowed for. Nor is a freeze that a lane can't notice, such as a suspended machine,
whose timers stop too. Either can still start a lap late, or give an honest skier a strike.

## Acting on a STOP

A passage's first `STOP` gives its pass a strike, except at a held-up lane, as above, or at the passage's
own lane within 2 seconds, since readers see passes twice. `STOP` and `show` end with the count, which stops
at 999. If the disk fails, the `STOP` ends with `(strike may not be saved)`, and the lane's exit code will
be 1. Strikes never refuse a pass, and they all lapse 24 hours after the end of its latest lap.

One strike for each passage has a limit: a turn that's saved again after an excuse counts as a new passage,
so it can earn a second. That takes a first save that failed but could be read, a `STOP`, another turn with a
longer lap and an excuse, all before the first turn's lane tries again.

    tmp/main suspects tmp/memory        # lines such as "4711: 1 strike, blocked", the most strikes first
    tmp/main block tmp/memory 4711      # 4711 is blocked
    tmp/main unblock tmp/memory 4711    # 4711 is not blocked
    tmp/main excuse tmp/memory 4711     # 4711 is excused, or has no lap to excuse
    tmp/main forget tmp/memory 4711     # 4711 is forgotten

- A block lasts until `unblock`, which leaves the lap and the strikes alone. It outranks `STOP`, and the
  `WAIT` for another lane's gate, and earns no strike. An admission that was already granted runs its course.
- An excuse is for a skier who went through but never boarded. It ends the running lap, and takes back that
  passage's strike. Earlier strikes, a block and any admission stay, and a turn that's saved later counts in full.
- `forget` is for a card that's returned to be sold again. It wipes the passage and the strikes, so the pass is
  like one that was never seen. It won't while the pass is blocked, in a lap or held by a gate: it then changes
  nothing, says why on standard error, and exits with 1. Unblock or excuse the pass first, or wait.

All five run while the lanes work, and none makes a memory. They exit with 1 after a fault, or if a bucket
stays locked for 2 seconds. If one is locked or damaged, `suspects` still lists the rest.

**Stop all older lanes before you start a new one, or use these commands.** Their memory still works. But
an older lane gives no strikes, and answers `FAULT` for every pass in a bucket that has a strike or a block.

**Removing the memory loses its blocks,** as well as its laps and strikes. Keep what `suspects` prints, and
block those passes again. It can't list the blocks in a damaged bucket.

## How it works

The file is a tree of 4 KB pages, and the bits of a pass's number lead to its bucket. A lane decides
and records under the kernel's lock on that one page. While its gate is open it also locks a byte
that stands for the pass, so other lanes can tell a slow lane from a dead one.

A split syncs two new pages at the end of the file, and only then points the old page at them. If
the splitter dies first, the old bucket is still whole. If it dies after, the next lane finishes.
Each bucket is labeled with the passes that it's for, so a page can't stand in for one that was lost.

| In src/ | What it has |
|-|-|
| passes, buckets | The rules, and a bucket's records, with no I/O |
| layout, pages | The file's format, and its locks, writes and splits |
| memory, audit | Admitting, confirming, canceling, blocking, excusing and forgetting, and `check` and `suspects` |
| lane, inputs, paces, stops, notices, main | A lane's loop, its reading, whether it's behind, its signals, its words, and the command line |

On a four-core virtual machine, eight lanes let 500,000 skiers through in about a minute, which made
a file of 190 MB. A lane needs under 3 MB of memory.

## What's proved

Each proof is about what one lane or command does, and stops at the kernel. None says that a call
succeeds or that a wait ends, so a lane that answered `FAULT` to every pass would keep them all. And
"prints" means that it tries to, since the gate may have stopped listening.

A pass's *record* is what the memory has for it: its latest passage, any admission, its strikes and any
block. A *lap* is the shortest ride and descent.

**Who may ride**
- Going by its record, a pass is refused while it's blocked, until its lap ends, and while a gate is open
  for it or a dead lane's gate may be. Nothing else in the record refuses it, so strikes never do.
- Only a confirmed passage gets a `STOP`, and never once its lap is over.
- A lane only admits a pass once those rules allow it, its gate is marked open for other lanes to see,
  and the admission is on the disk.
- Saving a turn, late or not, bars its pass for the lane's whole lap and shortens no other lap, given a
  steady clock. A late turn leaves any admission in place.
- A lap starts at the decision that opened its gate if the lane counts itself as behind, and otherwise when
  it handles the turn.
- A canceled admission leaves no trace in the record.
- A turn that's read as naming one pass is never charged to another, and leaves another's gate open.

**Strikes and the staff's commands**
- A `STOP` earns a strike unless that passage already has one, it's at the passage's own lane within
  2 seconds, or its lane counts itself as behind, then or in the 2 seconds before. The strike is either saved
  or reported as unsaved, and the pass is refused either way. A refusal changes nothing else in the record.
- Strikes lapse exactly 24 hours after the latest lap ends. A turn adds none and brings none back.
  Saving the latest passage again doesn't let it earn a second.
- No turn, cancel, strike, excuse or length of time lifts a block. `block` and `unblock` change nothing
  else in the record.
- An excuse ends the named pass's running lap now, takes back that lap's strike, and leaves the rest.
- `forget` keeps a pass just when the rules above refuse it, and then changes no record. Otherwise it
  removes that pass's record from its bucket, and leaves every other as it was.
- `block`, `unblock`, `excuse` and `forget` only report a change once it and the memory's name are on
  the disk. With a symbolic link, that's the link's name and not the file's own.

**The file**
- A pass is looked up in the bucket that its number leads to, under that bucket's lock, and never in one
  that's labeled for other passes.
- Saving a record hides no other, unless that one has no strikes left and can no longer refuse its pass.
- A split puts each record in the new bucket where its pass will be looked for. Both new buckets go past
  the end of the file, and are on the disk before it points to them. It locks no other bucket.
- The bytes that are written for a record or a new bucket decode as that record or bucket.

**What a lane prints, and how it ends**
- A lane prints `OPEN` only for an admission, `STOP` only for a passage that's too recent, `BLOCKED` only
  for a block, and `PASSED` or `FREE` only once that turn or cancel is on the disk, each for that same pass.
- Each line that it reads as a pass number gets exactly one answer.
- Once it has noted that a gate was told to open, it saves no cancel until `CLOSE` has really been written.
- It prints no `OPEN` if its latest look for a signal found one.
- A lane that ends without being killed has saved every turn that it counted, late or not, and every
  cancel, however many it had to postpone. The exceptions are a cancel after a fault or a failed print,
  a turn whose lap ended during a fault, and a pass that got `FAULT` at a lane that had a second signal.

## What's only tested

- Everything between processes: that the locks let only one of two lanes open, that a pass's byte
  stays locked for as long as its admission lasts, and that a frozen lane holds up only its bucket.
- That skiers get through, and that a lookup finds their passages, strikes, blocks and excuses after a
  kill, a power cut or a disk error.
- That no split, kill or power cut brings back a forgotten pass's strikes, even if the first try met a disk error.
- That damage is noticed, and that a damaged or shortened file lets no old passage through as it grows.
- That a late lane finds a turn that's waiting, in a file too. It's proved to read until it's told of no more
  lines before a gate times out, but only for its first 100,000 reads.
- That a lane notices each hold-up, and when it has caught up. The rule for that is proved, but not the timing
  that the lane feeds it.
- That signals are noticed and counted, that a stop then reads the waiting input and closes the gate, and that
  a second signal ends a lane whose outputs are stuck.
- That a lane looks for a signal between saving an admission and printing `OPEN`, and that it notes
  whether the gate was told to open.
- That a lane tries to save each strike that's earned, and that its lap is `--ride` plus `--descent`.
- Which named turns are late: those for the latest `CLOSE`, and in time.
- Reading the command line, the pass numbers and the named turns, the timeouts, the exit codes, the
  wording and its counts, `show`, `check` and `suspects`.

The tests run the real lanes on a simulated machine, with faults at each file operation. They also
compare them with a plain model, over days of hundreds of steps that have different laps, late turns, kills,
frozen lanes, locked buckets, reused slots, blocks, excuses, forgotten passes and a clock that's set back. The
scripts in test/ race, freeze, flood, stop and kill real processes, stall their outputs, close their terminals
and feed them uncached files. Disk errors are only simulated.

That one pass can't open two gates during a split is also tried with a disk error and a power cut together:
each write or sync fails in turn, and the power is cut before or after it. After any other error, such as a
failed read or a disk that stays full, the cut only comes once the lanes have finished.

Checksums are checked on every read, and that a record fits its cell on every write.

Surviving a power cut takes a disk that writes each sector whole, and a kernel that reports a failed
sync to everyone who has the file open, as Linux has since 4.13.
