# Reviews

## 2027-01-08, at 49a3c4e

I ran the built program as real processes. For 100 seconds, about 190,000 random rides, cancels, late turns
and staff commands were compared with a model, while other lanes split buckets and were killed 2,614 times.
Every answer was right, and all 416,117 passages that those lanes reported were found afterwards.

I also tried odd numbers, times, paths and time zones, lines around 4,096 bytes, passes that differ only in
their top bits, a lane fed its own output, closed streams and links. The memory was cut short, damaged,
replaced, removed and kept from growing. `forget` met a locked bucket, a kill, and failed writes and syncs,
and always left the right records. I didn't try power cuts, a stepped clock or the 24-hour lapse.

### Bugs, worst first

1. **A stalled display gets an honest skier a `STOP` and a strike.**
   - Input: run lane 1 with `--ride 5s --descent 5s`, reading a pipe and printing to a terminal. Send `7`.
     After `OPEN 7`, press Ctrl-S on the terminal, and send `7` (a double read) and `turned 7`. Press Ctrl-Q
     8 seconds later. After 4 more, show 7 at lane 2.
   - Right answer: `OPEN 7`. The skier went through 12 seconds ago, and the lap takes 10. Rule 3 in NOTES.md
     says that such a skier is never accused, and makes no exception for a slow lane.
   - It printed `STOP 7: went through lane 1, 4s ago, but the ride and descent take 10s. Handed back? … (1 strike)`,
     and `suspects` listed 7. The skier loses as long as the stall lasted, and nothing warns the attendant.
   - Freezing lane 1 before it reads the turn does the same. NOTES.md does say that a lap runs from when the
     turn is read, so that line and rule 3 disagree. For a frozen lane, the owner may have to choose between
     rules 2 and 3.
2. **A lane that freezes while it makes the memory leaves the others silent, and deaf to SIGTERM.** This
   can only happen in the moment when a new memory is made.
   - Input: with no memory, start lane 1 under `strace -f -e inject=fsync:signal=STOP:when=1`. Start lane 2,
     and show it 7. After 20 seconds, send lane 2 SIGTERM twice, a second apart.
   - Right answer: `WAIT 7` after `--lock-wait`, or an exit with an error, since every pass gets a decision
     (rule 7). And README.md says that a signal stops a lane. This one has nothing to save.
   - Lane 2 wrote `waiting for the lock on …` to standard error, gave 7 no answer, and outlived both signals.
     It only answered and ended once lane 1 was killed.
3. **The staff's commands exit with 101 if their output is on a full disk.**
   - Input: `suspects MEMORY > /dev/full`, with one suspect.
   - Right answer: exit code 1, which README.md gives for a fault or an error.
   - It wrote `The program couldn't write its standard output.`, and exited with 101. So did `show`, `check`,
     `block`, `unblock`, `excuse` and `forget`. The changes had taken effect.

### For the owner to decide

I saw each of these. README.md or NOTES.md allows them, but they could hurt.

- **`forget` refuses a card that's blocked, in a lap or at a gate.** If the office misses the refusal and
  sells the card, its new holder gets the old strikes. This is the open question in NOTES.md.
- **A late turn can land on a forgotten card.** Send a lane `7` and `cancel`, forget 7, and send `turned 7`.
  Another lane then gives 7 a `STOP` and a strike, for the old holder's ride.
- **A locked bucket can lose a late turn that was sent in time.** With `--turnstile 1s`, lock 7's bucket after
  `OPEN`, send `turned 7` right after `CLOSE`, and unlock 1.5 seconds later. The turn gets `NOTE`, and 7 can be
  handed back. With the default times, it happened with five passes of that bucket ahead of the turn.
- **A memory behind a symbolic link gets less care.** `block` syncs the link's folder and not the file's. That
  matters only if the file's maker was killed and the power then fails. And if the link's target is missing,
  a lane doesn't make it, but exits with `no such file or folder`.

These are already settled in tickets, and behave as described: a bare `turned` can be charged to the next
skier, a freed pass can open a second gate before its late turn is saved, a killed lane loses its unsaved
turn, and an older copy of the file is taken without warning. `suspects` can't list a damaged bucket's
blocks, and says that the bucket is damaged.

### What's called proved

In a scratch copy, all 190 claims were still proved with these four slips together. The committed code has
none of them. README.md now calls each of these parts only tested.

- `Lane.decide` notes that the gate wasn't told to open when it was. A cancel can then be saved with no `CLOSE`.
- `Lane.decide` looks for a signal after it prints `OPEN`, and not before.
- `memory.admit` never tries to save lane 2's strikes, and answers that they may not be saved.
- `main` takes the ride less the descent for the lap.
