# Notes

## Open questions about the spec
None.

## Rules that must always hold
1. The survivors are the ones that I'd get by sorting every unfinished candidate and applying the same limits, in the same order. Of two equal scores, the one that I passed first wins. So the beam is never wider than I asked, no parent has more survivors than my cap, and a state is there only once, by its best unfinished candidate.
2. The results are the ones that I'd get by sorting every candidate that ever finished, keeping each state's best, and stopping at the number that I last set. Ties go to the earlier step, and then to the earlier arrival.
3. A survivor's or a result's path is the chain of candidates that really led to it.
4. A step that was announced as settled never changes, and every survivor's path and every result's begins with the settled steps. A step is announced as soon as they all agree on it.
5. Only an accepted step changes the survivors or their paths, and a call that's refused changes nothing at all.
6. Dropping results one by one costs about what dropping them at once does, plus a little for each call, however long or wide the search, before the end or after it.
7. What a search holds depends on what it still has, and not on its past peak or on a limit that it isn't using. README.md says how soon the rest is given back.

## Other rules
- 0.0 and -0.0 are a tie, and a survivor or a result keeps the one that it was given.
- An infinite score is ranked like any other, so a candidate at minus infinity survives, or is a result, if there's room.
- Survivors' states are merged within a step only, so a state may come back in a later step.
- Paths agree on a step only if it's the same candidate. A result and a survivor that have the same state don't agree on it.
