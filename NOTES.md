# Notes

## Open questions about the spec
None.

## Rules that must always hold
1. The survivors are the ones that I'd get by sorting every unfinished candidate and applying the same limits, in the same order. Of two equal scores, the one that I passed first wins.
2. No state is in the beam twice, and none is there by way of anything but its best unfinished candidate. A candidate that finishes is never in the beam.
3. The beam is never wider than I asked, and no parent has more survivors than my cap.
4. The results are the ones that I'd get by sorting every candidate that ever finished, keeping each state's best, and stopping at the number that I last set, so I never have more than that. Ties go to the earlier step, and then to the earlier arrival.
5. A survivor's or a result's path is the chain of candidates that really led to it.
6. A step that was announced as settled never changes, and every survivor's path and every result's begins with the settled steps. A step is announced as soon as they all agree on it.
7. A step or a change that's refused leaves the search as it was, results included.
8. Changing the number of results never changes the survivors or their paths.
9. Dropping results one by one costs about what dropping them at once does, plus a little for each call, however long or wide the search, before the end or after it.
10. What a search holds depends on what it still has, and not on its past peak or on a limit that it isn't using. README.md says how soon the rest is given back.

## Other rules
- A higher score is better. A route finder passes its costs negated.
- A state gets no second chance: if the cap turns away its best candidate, it's out, even though a worse one came from a parent with room.
- A survivor's complete path is its whole trail, from the first step to the latest. The package has no idea of a goal, so the caller says which candidates finish.
- The cap applies to the first step too, so a cap of 1 is a greedy search.
- A step with no candidates is refused, and the beam is kept, so that the caller can still read the paths that reached the dead end.
- Scores and states are assumed not to come from an attacker. Chosen ones can't change an answer, but they can make a step far slower.
- Every settled step is kept, so a search can't go on without end.
- 0.0 and -0.0 are a tie. A survivor or a result keeps the score that it was given.
- An infinite score is ranked like any other, so a candidate at minus infinity survives, or is a result, if there's room.
- If several candidates are invalid, the refusal names the first, whether or not it finishes.
- Survivors' states are merged within a step only, so a state may come back in a later step. Results' states are merged across steps.
- Paths agree on a step only if it's the same candidate. A result and a survivor that have the same state don't agree on it.
- A step whose candidates all finish ends the search, and every later step is refused as ended.
- Being able to stop is only advice, and a step that's taken anyway is accepted.
- A higher number of results is accepted just if every state that has finished is still a result. A worse candidate for a result's state doesn't count as left out.
- A change of the number of results shows at once in the settled steps and the advice on stopping. It isn't a step, and doesn't end a search or reopen one.
- With up to 1,000 results wanted, finishing candidates may make the handwriting reader take three times as long, or four under a cap if a letter picked at random finishes.
