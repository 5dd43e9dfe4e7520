# Notes

## Open questions about the spec
- **Which way is better?** The spec's cutoff rises, so a higher score is better. A route finder passes its costs negated.
- **Does a state get a second chance?** "Only the best candidate for each state is considered" is taken at its word: if the cap turns away a state's best candidate, the state is out, even though a worse one came from a parent with room.
- **What is a "complete" path?** It's taken to be a survivor's whole trail, from the first step to the latest. The package has no idea of a goal or an end token. A caller that has one reads the path when a survivor reaches it.
- **Does the cap apply to the first step?** It does, since the spec makes no exception. So a cap of 1 is a greedy search.
- **What if a step has no candidates?** It's refused, and the beam is kept, so that the caller can still read the paths that reached the dead end.
- **May the scores or states come from an attacker?** It's assumed that they don't. Chosen ones can't change an answer, but they can make a step far slower, as the README says. Ruling that out would take a secret seed from the caller, or a slower way to find the settled steps.
- **May a search go on without end?** Every settled step is kept, since a path has to be complete, so memory grows by 24 bytes a step. An endless stream would need a call that hands over the settled steps and forgets them.

## Rules that must always hold
1. The survivors are the ones that I'd get by sorting every candidate and applying the same limits, in the same order. Of two equal scores, the one that I passed first wins.
2. No state is in the beam twice, and none is there by way of anything but its best candidate.
3. The beam is never wider than I asked, and no parent has more survivors than my cap.
4. A survivor's path is the chain of candidates that really led to it.
5. A step that was announced as settled never changes, and every survivor's path begins with the settled steps. A step is announced as soon as all the survivors agree on it.
6. A step that's refused leaves the search as it was.

## Other rules
- 0.0 and -0.0 are a tie. A survivor keeps the score that it was given.
- An infinite score is ranked like any other, so a candidate at minus infinity survives if there's room.
- If several candidates are invalid, the refusal names the first.
- States are merged within a step only. A state may come back in a later step.
