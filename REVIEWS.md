# Reviews

## 2027-01-08, at 49a3c4e

I ran the built program as real processes. For 100 seconds, about 190,000 random rides, cancels, late turns
and staff commands were compared with a model, while other lanes split buckets and were killed 2,614 times.
Every answer was right, and all 416,117 passages that those lanes reported were found afterwards.

I also tried odd numbers, times, paths and time zones, lines around 4,096 bytes, passes that differ only in
their top bits, a lane fed its own output, closed streams and links. The memory was cut short, damaged,
replaced, removed and kept from growing. `forget` met a locked bucket, a kill, and failed writes and syncs,
and always left the right records. I didn't try power cuts, a stepped clock or the 24-hour lapse.

### Bugs, worst first

1. **A stalled display gets an honest skier a `STOP` and a strike.**
   - Input: run lane 1 with `--ride 5s --descent 5s`, reading a pipe and printing to a terminal. Send `7`.
     After `OPEN 7`, press Ctrl-S on the terminal, and send `7` (a double read) and `turned 7`. Press Ctrl-Q
     8 seconds later. After 4 more, show 7 at lane 2.
   - Right answer: `OPEN 7`. The skier went through 12 seconds ago, and the lap takes 10. Rule 3 in NOTES.md
     says that such a skier is never accused, and makes no exception for a slow lane.
   - It printed `STOP 7: went through lane 1, 4s ago, but the ride and descent take 10s. Handed back? … (1 strike)`,
     and `suspects` listed 7. The skier loses as long as the stall lasted, and nothing warns the attendant.
   - Freezing lane 1 before it reads the turn does the same. NOTES.md does say that a lap runs from when the
     turn is read, so that line and rule 3 disagree. For a frozen lane, the owner may have to choose between
     rules 2 and 3.
2. **A lane that freezes while it makes the memory leaves the others silent, and deaf to SIGTERM.** This
   can only happen in the moment when a new memory is made.
   - Input: with no memory, start lane 1 under `strace -f -e inject=fsync:signal=STOP:when=1`. Start lane 2,
     and show it 7. After 20 seconds, send lane 2 SIGTERM twice, a second apart.
   - Right answer: `WAIT 7` after `--lock-wait`, or an exit with an error, since every pass gets a decision
     (rule 7). And README.md says that a signal stops a lane. This one has nothing to save.
   - Lane 2 wrote `waiting for the lock on …` to standard error, gave 7 no answer, and outlived both signals.
     It only answered and ended once lane 1 was killed.
3. **The staff's commands exit with 101 if their output is on a full disk.**
   - Input: `suspects MEMORY > /dev/full`, with one suspect.
   - Right answer: exit code 1, which README.md gives for a fault or an error.
   - It wrote `The program couldn't write its standard output.`, and exited with 101. So did `show`, `check`,
     `block`, `unblock`, `excuse` and `forget`. The changes had taken effect.

### For the owner to decide

I saw each of these. README.md or NOTES.md allows them, but they could hurt.

- **`forget` refuses a card that's blocked, in a lap or at a gate.** If the office misses the refusal and
  sells the card, its new holder gets the old strikes. This is the open question in NOTES.md.
- **A late turn can land on a forgotten card.** Send a lane `7` and `cancel`, forget 7, and send `turned 7`.
  Another lane then gives 7 a `STOP` and a strike, for the old holder's ride.
- **A locked bucket can lose a late turn that was sent in time.** With `--turnstile 1s`, lock 7's bucket after
  `OPEN`, send `turned 7` right after `CLOSE`, and unlock 1.5 seconds later. The turn gets `NOTE`, and 7 can be
  handed back. With the default times, it happened with five passes of that bucket ahead of the turn.
- **A memory behind a symbolic link gets less care.** `block` syncs the link's folder and not the file's. That
  matters only if the file's maker was killed and the power then fails. And if the link's target is missing,
  a lane doesn't make it, but exits with `no such file or folder`.

These are already settled in tickets, and behave as described: a bare `turned` can be charged to the next
skier, a freed pass can open a second gate before its late turn is saved, a killed lane loses its unsaved
turn, and an older copy of the file is taken without warning. `suspects` can't list a damaged bucket's
blocks, and says that the bucket is damaged.

### What's called proved

In a scratch copy, all 190 claims were still proved with these four slips together. The committed code has
none of them. README.md now calls each of these parts only tested.

- `Lane.decide` notes that the gate wasn't told to open when it was. A cancel can then be saved with no `CLOSE`.
- `Lane.decide` looks for a signal after it prints `OPEN`, and not before.
- `memory.admit` never tries to save lane 2's strikes, and answers that they may not be saved.
- `main` takes the ride less the descent for the lap.

## 2027-01-08, a second look, at 295b8d7

I ran the built program where the review above didn't. All of these gave the right answers:

- **Time.** With a faked clock, 27,000 random rides and staff commands matched a model, 791 of them within a
  microsecond of the 24-hour lapse. I also tried 1,002 strikes, midnight, 2038 and Zurich's changes of time.
- **Power cuts.** From the real writes and syncs of 311 rides and commands, with 7 splits, I made 1,168 files
  that had lost random unsynced sectors. None lost a reported change or brought back a forgotten strike.
- **System errors.** In 402 runs of a lane through a split, one open, read, write, sync or lock failed.
- **Upgrades.** Five older versions filled one memory in turn. Today's found all their passages, and could
  excuse and forget them.
- **Readers.** A terminal, a socket and a non-blocking pipe sent turns a byte at a time, around stops and
  timeouts. Terminals and a socket were also cut off with a gate open.
- **Size.** 500,000 skiers took 39 seconds and 190 MB. A lane stayed at 2.5 MB over 2.4 million lines.

### Bugs, worst first

1. **A lane that reads a file can lose a waiting turn when it's stopped.** I saw this when the file wasn't in
   the kernel's cache, as after a reboot. I never saw it with a pipe, a terminal or a socket.
   - Input: with no memory, and on ext4, run these. strace only sends SIGTERM as `OPEN 10215` is printed.

         seq 10000 10999 | awk '{ print; print "turned " $1 }' > in
         sync in; dd if=in iflag=nocache count=0
         strace -o /dev/null -P $PWD/out -e inject=write:signal=TERM:when=431 \
           tmp/main lane memory --number 1 --ride 6m --descent 4m < in > out

   - Right answer: `PASSED 10215`, since its turn is the next line, and then `WAIT` for the other 784 passes.
     README.md says that after a signal a lane reads up to 100,000 waiting lines, and that a turn counts.
     See also rules 7 and 10 in NOTES.md. Without the `dd`, all 20 runs gave that answer.
   - In 7 runs of 20, it printed `CLOSE 10215` and `FREE 10215`, answered nothing more, and exited with 0 and
     no warning. Lane 2 then gave `OPEN 10215`.
   - With no strace and a SIGTERM after 20 ms, all 20 runs answered only 216 of the 1,000 passes.
   - A gate's timeout can miss a turn too. I used `--turnstile 1us`, no signal, and an uncached file of 1,000
     rides with 4,000 spaces before each turn. All 10 runs lost one passage, and none did once it was cached.
2. **A second signal doesn't end a lane whose stuck display is also its standard error.** That's so for a lane
   that's run in a terminal, or with `2>&1`.
   - Input: run a lane that reads a pipe, with both outputs on one terminal. Send `7`. After `OPEN 7`, press
     Ctrl-S. Send SIGTERM twice, half a second apart.
   - Right answer: NOTES.md says that it "gives a stuck display 2 seconds, and then exits with 1". It does
     that when standard error goes elsewhere.
   - It was still running 8 seconds later, and a third SIGTERM killed it. A full pipe or socket did the same.

### For the owner to decide

I saw each of these. README.md or NOTES.md allows them, or doesn't say, but they could hurt.

- **A skier who gives up on a slow lane gets a strike.** With 7's bucket locked, show lane 1 `7` twice and
  then `8`, from another bucket. After 2.5 seconds with no answer, 8 goes through lane 2. Lane 1 then reaches
  the old line, and prints `STOP 8 … Handed back? … (1 strike)`. A frozen lane does the same when it wakes.
  So a locked bucket does hold up other passes in the queue, which rule 6 seems to rule out.
- **One wait for a locked bucket uses up the time for a double read,** since both are 2 seconds. With 8's gate
  open and 7's bucket locked, send `turned 8`, `7` and `8` together. Pass 8 gets a strike.
- **SIGHUP, as from a closed terminal, kills a lane.** An open gate got no `CLOSE`. A postponed turn was lost
  after the lane had said that it "will be written later", and its pass got `OPEN` within the lap.
- **Ctrl-C on `lane | gate` stops both, so the gate never hears `CLOSE`.** With `cat` as the gate, the last
  line was `OPEN 7`, and 7 was free at once.
- **A skier who goes through just as a lane stops isn't recorded.** After SIGTERM and `CLOSE 7`, `turned 7`
  got no answer, though the lane was still waiting for 7's bucket. It printed `FREE 7` and exited with 0.
- **Stopping the lanes doesn't make it safe to step the clock,** though README.md only warns of running lanes.
  With the clock set back an hour, a skier who came back after 55 minutes got `STOP` and a strike. With it at
  1970, as after a boot with no clock, a pass got `OPEN` within its lap. After that ride its strike was gone,
  even once the clock was right.
- **The staff can't free a pass from a frozen lane's gate.** After the gate's time, lanes still say that
  lane 1 "has just opened for this pass", `excuse` finds no lap, and `forget` refuses.
