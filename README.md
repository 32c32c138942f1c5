# Lift Gates, One Memory

`liftgate` catches a ski pass that's handed back over the fence. It refuses a pass that went through any
lane too recently for its skier to have ridden up and skied down. That shortest ride and descent is a *lap*.

Each lane is a Linux process of its own, and there's no server. The lanes share one file, the *memory*,
which has to be on a local disk. The first lane to start makes it.

## Running a lane

Build the program with `stet build`, which writes tmp/main. In this example, a skier goes through lane 1,
and the same pass is then shown at lane 2.

```sh
rm -f tmp/example
printf '4711\nturned 4711\n' | tmp/main lane tmp/example --number 1 --ride 6m --descent 4m &&
  echo 4711 | tmp/main lane tmp/example --number 2 --ride 6m --descent 4m
```

```text
09:00:00 lane 1 OPEN 4711: no recent passage
09:00:00 lane 1 PASSED 4711: the turnstile turned. Good again at 09:10:01
09:00:00 lane 2 STOP 4711: went through lane 1, under a second ago, but the ride and descent take 10m. Handed back? Good again at 09:10:01 (1 strike)
```

For a longer tour, with five lanes at once, run `./demo.sh tmp/main`.

A lane reads one line for each event. That's a pass number when a pass is shown, `turned 4711` when the
turnstile turns for it, or `cancel`. The lane cancels by itself if the turnstile hasn't turned within
`--turnstile` (10s). Each line that it prints has a keyword for the gate, and a reason for the attendant.

| Keyword | Meaning |
|-|-|
| `OPEN` | The skier is admitted, until the turnstile turns or the admission is canceled. |
| `PASSED` | The turnstile turned, and the passage is on the disk. |
| `CLOSE` | The gate closes unused. |
| `FREE` | The cancel is on the disk, so that admission no longer holds the pass. |
| `STOP` | The pass went through too recently to have come back down. |
| `BLOCKED` | The staff have blocked the pass, and the skier has to go to the ticket office. |
| `WAIT` | The skier should try again. A gate is open, the lane is shutting down, the number was unreadable, or the pass's part of the memory stayed locked for `--lock-wait` (2s). |
| `FAULT` | The disk failed, the memory is damaged, or a second signal left something unsaved. A running lane goes on with the next skier. |
| `NOTE` | Something happened that needed no decision. |

To shut a lane down, end its input, or send it SIGTERM, Ctrl-C or SIGHUP. It closes any open gate, and saves
whatever it had to postpone, however long that takes. A second signal gives up that wait, unless it's SIGHUP,
since closing a terminal can send two.

The exit code is 2 for a wrong command line, and 1 after a fault, an error or a failed check.

## The staff's commands

A passage's first `STOP` gives its pass a *strike*, except at the passage's own lane within 2 seconds, since
readers see passes twice. Strikes never refuse a pass, and they all lapse 24 hours after its latest lap ends.

These commands run while the lanes work. The comments show what they print after the example above.

```sh
tmp/main show tmp/example 4711      # 4711 can't ride: went through lane 1, …
tmp/main block tmp/example 4711     # 4711 is blocked
tmp/main suspects tmp/example       # 4711: 1 strike, blocked
tmp/main unblock tmp/example 4711   # 4711 is not blocked
tmp/main excuse tmp/example 4711    # 4711 is excused
tmp/main forget tmp/example 4711    # 4711 is forgotten
tmp/main check tmp/example          # 0 passes with a passage, in 1 bucket, at most 0 splits deep
```

- `show` says whether a pass can ride, and why. It changes nothing.
- `suspects` lists the passes that have strikes or a block, with the most strikes first. It changes nothing.
- `block` bars a pass from every lane until `unblock`. Neither changes its lap or its strikes.
- `excuse` is for a skier who went through but never boarded. It ends the lap, and takes back that lap's strike.
- `forget` is for a card that's returned to be sold again. It wipes the pass's passage and strikes. If the pass
  is blocked, in a lap or held by a gate, it changes nothing, says why on standard error, and exits with 1.
- `check` counts the passes, and looks for damage. It changes nothing.

None of them makes a memory. Each exits with 1 if a part that it needs stays locked for 2 seconds.

## Rare cases

**A turn can come late,** since a skier can go through just as the gate closes. It still counts if it names
the pass of the lane's latest `CLOSE`, and is read within the `--turnstile` time after that. A bare `turned`
counts against whichever pass the gate is open for, so have the turnstile name its pass.

**A lane can fall behind,** if its display, a lock, the disk or a freeze keeps it from its input for over a
second. It can't know how long its lines have waited, so skiers get the benefit of the doubt until it has
caught up. A lap then runs from the decision that opened the gate, and not from the turn. A `STOP` earns no
strike, then or for 2 seconds more.

**A damaged part of the memory** opens no gate, and isn't repaired. To start afresh, stop the lanes and remove
the file. That loses its laps, strikes and blocks, so keep what `suspects` prints, and block those passes
again. It lists all but the damaged part.

**To upgrade,** stop all the older lanes before you use the new program. Their memory still works.

[NOTES.md](NOTES.md) has the finer rules.

## Limits

- Don't step the clock or swap the file while lanes run. Either can let a pass be handed back, and a stepped
  clock can accuse an honest skier. Setting the clock back is unsafe even while the lanes are stopped.
- Ctrl-C on `lane | gate` stops both, so the gate never hears `CLOSE`.
- A lane that freezes while it makes the memory leaves lanes that are starting silent, and deaf to SIGTERM.
- A command other than `lane` exits with 101 if its output is on a full disk. Its change has still been made.
- A lane doesn't make a symbolic link's missing target.
- Surviving a power cut takes a disk that writes each sector whole, and a kernel that reports a failed sync to
  everyone who has the file open, as Linux has since 4.13.

## How it works

The memory is a tree of 4 KB pages, and the bits of a pass's number lead to its *bucket*. That holds the pass's
*record*: its latest passage, any admission, its strikes and any block. A lane decides and saves under the
kernel's lock on that one page. While its gate is open it also locks a byte that stands for the pass, so other
lanes can tell a slow lane from a dead one.

A crowded bucket is split while the other lanes keep working. The splitter syncs two new pages, and only then
points the old page at them. If it dies first, the old bucket is still whole. If it dies after, the next lane
finishes the split.

| In src/ | What it has |
|-|-|
| passes, buckets | The rules, and a bucket's records, with no I/O |
| layout, pages | The file's format, and its locks, writes and splits |
| memory, audit | Each lookup of a record or change to one, and the walk through every bucket |
| lane, lane/ | A lane's start and end, and its reading loop, gate and saving |
| inputs, paces, shutdowns | A lane's lines, whether it's behind, and its signals |
| notices, main | The attendant's sentences, and the command line |

On a four-core virtual machine, eight lanes let 500,000 skiers through in about a minute, which made a file of
190 MB. A lane needs under 3 MB of memory.

## What's proved

`stet prove` checks these rules. Each proof is about what one lane or command does, and stops at the kernel. None
says that a call succeeds or that a wait ends, so a lane that answered `FAULT` to every pass would keep them all.
And "prints" means that it tries to, since the gate may have stopped listening.

**Who may ride**
- Going by its record, a pass is refused while it's blocked, until its lap ends, and while a gate is open
  for it or a dead lane's gate may be. Nothing else in the record refuses it, so strikes never do.
- Only a confirmed passage gets a `STOP`, and never once its lap is over.
- A lane only admits a pass once those rules allow it, its gate is marked open for other lanes to see,
  and the admission is on the disk.
- Saving a turn, late or not, bars its pass for the lane's whole lap and shortens no other lap, given a
  steady clock. A late turn leaves any admission in place.
- A lap starts at the decision that opened its gate if the lane counts itself as behind, and otherwise when
  it handles the turn.
- A canceled admission leaves no trace in the record.
- A turn that's read as naming one pass is never charged to another, and leaves another's gate open.

**Strikes and the staff's commands**
- A `STOP` earns a strike unless that passage already has one, it's at the passage's own lane within
  2 seconds, or its lane counts itself as behind, then or in the 2 seconds before. The strike is either saved
  or reported as unsaved, and the pass is refused either way. A refusal changes nothing else in the record.
- Strikes lapse exactly 24 hours after the latest lap ends. A turn adds none and brings none back.
  Saving the latest passage again doesn't let it earn a second.
- No turn, cancel, strike, excuse or length of time lifts a block. `block` and `unblock` change nothing
  else in the record.
- An excuse ends the named pass's running lap now, takes back that lap's strike, and leaves the rest.
- `forget` keeps a pass just when the rules above refuse it, and then changes no record. Otherwise it
  removes that pass's record from its bucket, and leaves every other as it was.
- `block`, `unblock`, `excuse` and `forget` only report a change once it and the memory's name are on
  the disk. With a symbolic link, that's the link's name and not the file's own.

**The file**
- A pass is looked up in the bucket that its number leads to, under that bucket's lock, and never in one
  that's labeled for other passes.
- Saving a record hides no other, unless that one has no strikes left and can no longer refuse its pass.
- A split puts each record in the new bucket where its pass will be looked for. Both new buckets go past
  the end of the file, and are on the disk before it points to them. It locks no other bucket.
- The bytes that are written for a record or a new bucket decode as that record or bucket.

**What a lane prints, and how it ends**
- A lane prints `OPEN` only for an admission, `STOP` only for a passage that's too recent, `BLOCKED` only
  for a block, and `PASSED` or `FREE` only once that turn or cancel is on the disk, each for that same pass.
- Each line that it reads as a pass number gets exactly one answer.
- Once it has noted that a gate was told to open, it saves no cancel until `CLOSE` has really been written.
- It prints no `OPEN` if its latest look for a signal found one.
- A lane that ends without being killed has saved every turn that it counted, late or not, and every
  cancel, however many it had to postpone. The exceptions are a cancel after a fault or a failed print,
  a turn whose lap ended during a fault, and a pass that got `FAULT` at a lane that had a second signal.

## What's only tested

`stet test --scripts` tries these rules, which no proof covers.

- The locks let only one of two lanes open, a pass's byte stays locked for as long as its admission lasts, and
  a frozen lane holds up only its bucket. Nothing between processes is proved.
- Skiers get through, and their passages, strikes, blocks and excuses are found after a kill, a power cut or a
  disk error.
- No split, kill or power cut brings back a forgotten pass's strikes, even if the first try met a disk error.
- Damage is noticed, and a damaged or shortened file lets no old passage through as it grows.
- A lane finds a turn that's waiting when its gate's time is up. It's proved to read until it's told of no more
  lines, but only for its first 100,000 reads.
- A lane notices each hold-up, and when it has caught up. The rule for that is proved, but not its timing.
- Signals are noticed and counted, a shutdown reads the waiting input and closes the gate, and a second signal
  ends a lane whose outputs are stuck.
- A lane looks for a signal between saving an admission and printing `OPEN`, and notes whether the gate was
  told to open.
- A lane tries to save each strike that's earned, its lap is `--ride` plus `--descent`, and it takes the right
  turns for late ones.
- The command line and the input are read correctly. The timeouts, the exit codes, the wording and the answers
  of `show`, `check` and `suspects` are right.

The .tests files in src/ run real lanes on a simulated machine, with faults at each file operation, and compare
them with a plain model over days of hundreds of steps. The scripts in test/ race, freeze, flood and kill real
processes. Disk errors are only simulated. A power cut is only paired with a failed write or sync in the test
that one pass can't open two gates during a split. After any other error, it comes once the lanes have finished.

Checksums are checked on every read, and that a record fits its cell is checked on every write.
