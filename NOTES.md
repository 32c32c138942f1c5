# Notes

## Open questions
- **A lane dies with its gate open. Did the skier go through?** Nobody can know. The skier gets the
  benefit of the doubt: the pass is held until the turnstile's time is up, and is then free. So a
  lane that dies between the turn and its record can cost the resort one ride.
- **How recent is "recent"?** A pass's place in the file may be given to another pass a day after
  its last ride could have ended. Until then it's always kept.

## Rules that must always hold
1. The same pass shown at two lanes together opens only one.
2. A pass that went through a turnstile opens no gate until its ride and descent could be over.
3. A skier who could have made the ride and descent is never accused of handing a pass back.
4. An admission that's canceled because the turnstile never moved doesn't count against the skier.
5. A bucket split never hides a recorded passage, even if the splitter dies or the power fails.
6. A lane that's slow, frozen or dead holds up only the passes in the bucket that it has locked.
7. Every pass that's shown gets a decision, with a reason that an attendant can read.
