# Reviews

## 2027-01-09, at c60a061
One bug, which is about time. No wrong answer or panic was found.

### Bug: after the end, dropping results one by one can take minutes
It was seen where the best result finished early, as is usual if scores fall along a path.

**Input.** With n = 50,000:

```stet
var search = Beam.new(1, results_wanted: n)
for i in 1..=n { search.advance([F32(-i), F32(-i)], [0, u64(i)], [0, 0], finishing: [1]) }
search.advance([F32(-n - 1)], [0], [0], finishing: [0])  // This ends the search.
for count in reverse 1..n { search.set_results_wanted(count) }
```

**The right answer.** The last line takes well under a second. The ticket lets the number change after the end, and README.md says that "dropping a result takes about 0.3 microseconds, and a million take about a second if they're dropped one by one".

**What it did.** The last line took **372 seconds**, after a search of 0.15. Twice as many take over four times as long, so a million would take days. The one result that's left is right. These are seconds, from `stet build`:

| n | One by one, after the end | One by one, without the step that ends it | Straight to 1, after the end |
|-:|-:|-:|-:|
| 5,000 | 2.6 | 0.004 | 0.002 |
| 10,000 | 11 | 0.002 | 0.002 |
| 20,000 | 48 | 0.004 | 0.006 |
| 50,000 | 372 | 0.012 | 0.010 |

A long search needs few results to show it. Take a million steps of width 1 with 1,000 wanted, where the best finishes in the first step, and 999 worse ones end the search. Dropping those one by one took 80 seconds, and all at once 0.03.

### For the owner to decide
None of these is counted as a bug.
- **Raising the number of results is often refused** (the open question in NOTES.md). With the default of 1, a single step in which two states finish is enough to refuse every later raise. So the ticket's reader can go from three readings to one, but not back.
- **One poor result can stop all settling.** A result at -50 in the first step kept every step unsettled for the next 1,000, with the survivor at 0. If it's the only result, no number drops it. README.md warns of the delay.
- **A long search with results loses small differences.** The caller can't subtract the best score, and at -20,000,000 an F32 makes a tie of costs of 0.75 and 0.25. The worse came first, and became the result.
- **Two times grow past README.md's figures at very large sizes.** Under a beam 100,000 wide, each call that drops a result took 40 microseconds, or 4 seconds for 100,000. One step with 20 million results took 153 seconds, where the plain sort took 14, and one with a million took 3.

### What was tried
- About 105,000 random searches of 2 million steps in all, against a model written for this review, half built with AVX-512 and half without. Every path, the settled steps, `can_stop` and each refusal matched. They had ties, both zeros, infinities, subnormals, six kinds of NaN, parents and states at the ends of their types, the largest limits, and changes of the number between steps and after the end.
- 630 shapes of a million candidates, timed: rising, tied and infinite scores, states that collide in the first hash, caps, and up to half a million finishing positions. No step took over 0.25 seconds.
- The other gaps that README.md names, which are as it says. Chosen scores made steps 20 times slower, and a rising score changed a result after `can_stop`.
- Memory after lowering 2 million results to 1. It's given back at once after the end. Before the end, 32 more steps took it from 440 MB to 64 if the newest result was the best, and from 500 only to 300 if the oldest was, which README.md allows.
- Dropping the handwriting reader's results one by one after the end, which was quick, with 1,000 and with 82,000.
- README.md's three examples and the demo run, and the examples print what it says. slow/importer.sh passes, but took nearly 4 minutes, where README.md says about one.
