# Reviews

## 2027-01-09, at c60a061
One bug, which is about time. No wrong answer or panic was found.

### Bug: after the end, dropping results one by one can take minutes
It was seen where the best result finished early, as is usual if scores fall along a path.

**Input.** With n = 50,000:

```stet
var search = Beam.new(1, results_wanted: n)
for i in 1..=n { search.advance([F32(-i), F32(-i)], [0, u64(i)], [0, 0], finishing: [1]) }
search.advance([F32(-n - 1)], [0], [0], finishing: [0])  // This ends the search.
for count in reverse 1..n { search.set_results_wanted(count) }
```

**The right answer.** The last line takes well under a second. The ticket lets the number change after the end, and README.md says that "dropping a result takes about 0.3 microseconds, and a million take about a second if they're dropped one by one".

**What it did.** The last line took **372 seconds**, after a search of 0.15. Twice as many take over four times as long, so a million would take days. The one result that's left is right. These are seconds, from `stet build`:

| n | One by one, after the end | One by one, without the step that ends it | Straight to 1, after the end |
|-:|-:|-:|-:|
| 5,000 | 2.6 | 0.004 | 0.002 |
| 10,000 | 11 | 0.002 | 0.002 |
| 20,000 | 48 | 0.004 | 0.006 |
| 50,000 | 372 | 0.012 | 0.010 |

A long search needs few results to show it. Take a million steps of width 1 with 1,000 wanted, where the best finishes in the first step, and 999 worse ones end the search. Dropping those one by one took 80 seconds, and all at once 0.03.

### For the owner to decide
None of these is counted as a bug.
- **Raising the number of results is often refused** (the open question in NOTES.md). With the default of 1, a single step in which two states finish is enough to refuse every later raise. So the ticket's reader can go from three readings to one, but not back.
- **One poor result can stop all settling.** A result at -50 in the first step kept every step unsettled for the next 1,000, with the survivor at 0. If it's the only result, no number drops it. README.md warns of the delay.
- **A long search with results loses small differences.** The caller can't subtract the best score, and at -20,000,000 an F32 makes a tie of costs of 0.75 and 0.25. The worse came first, and became the result.
- **Two times grow past README.md's figures at very large sizes.** Under a beam 100,000 wide, each call that drops a result took 40 microseconds, or 4 seconds for 100,000. One step with 20 million results took 153 seconds, where the plain sort took 14, and one with a million took 3.

### What was tried
- About 105,000 random searches of 2 million steps in all, against a model written for this review, half built with AVX-512 and half without. Every path, the settled steps, `can_stop` and each refusal matched. They had ties, both zeros, infinities, subnormals, six kinds of NaN, parents and states at the ends of their types, the largest limits, and changes of the number between steps and after the end.
- 630 shapes of a million candidates, timed: rising, tied and infinite scores, states that collide in the first hash, caps, and up to half a million finishing positions. No step took over 0.25 seconds.
- The other gaps that README.md names, which are as it says. Chosen scores made steps 20 times slower, and a rising score changed a result after `can_stop`.
- Memory after lowering 2 million results to 1. It's given back at once after the end. Before the end, 32 more steps took it from 440 MB to 64 if the newest result was the best, and from 500 only to 300 if the oldest was, which README.md allows.
- Dropping the handwriting reader's results one by one after the end, which was quick, with 1,000 and with 82,000.
- README.md's three examples and the demo run, and the examples print what it says. slow/importer.sh passes, but took nearly 4 minutes, where README.md says about one.

## 2027-01-09, a second review, at 81e3490
One new bug, a small one about memory. No wrong answer or panic was found. The bug above is still open: with n = 10,000, the last line took 11 seconds.

### Bug: an ended search keeps memory for steps that are on no path
It was seen where a long search ends, and its only result finished early.

**Input.** With n = 10,000,000:

```stet
var search = Beam.new(2)
search.advance([0.0, 0.0, 0.0], [1, 2, 3], [0, 0, 0], finishing: [2])
for _ in 0..n { search.advance([0.0, 0.0], [1, 2], [0, 1]) }  // Two paths stay in dispute.
search.advance([0.0], [1], [0])
search.advance([-1.0], [4], [0], finishing: [0])  // This ends the search, and isn't a result.
```

**The right answer.** The search then holds a few megabytes at most. All that's left is one result, whose path is one settled step. README.md says that "a peak isn't kept", that steps which drop out are freed, and that just "a few megabytes, or a few kilobytes for each place in the beam, may be kept for reuse".

**What it did.** Its answers are right, but the program stayed at **321 MB**, down from 1,023. No later step can free that. Replacing the search with a new one took it to 1 MB, so it's the search that holds it. These are resident sizes, from `stet build`:

| Search | MB after the end |
|-|-:|
| As above | 321 |
| With 2 results wanted, lowered to 1 after the end | 321 |
| With parent 1 in the fourth line, so that the other path wins | 81 |
| With parents `[0, 0]` in the loop, so that the survivors have no long dispute | 81 |

It grows with the steps, and a million left 34 MB. So it matters to a caller that keeps long searches after they've ended.

### For the owner to decide
Neither is counted as a bug.
- **A width that means "no limit" keeps its peak.** README.md lets a few kilobytes be kept for each place in the beam, used or not. With a width of `Int.max_value()`, one step of 10 million candidates still held 375 MB after 1,000 steps of one candidate each. With a width of 64, such a step left under 1 MB.
- **The tests of memory can't see all of it.** They measure a copy of the search, which leaves out its lists' spare capacity, as beam.tests says. README.md lists "a peak's memory is given back" as tested, with no such limit.

### What was tried
The first review's random searches were short, and all from `stet build`. So this one tried long searches, other builds and the largest step, from a program that adds the package.
- About 4,000 random searches of 40 million steps in all, against a new model. They had up to 20,000 steps, widths up to 17,000, and disputes up to 17,000 steps long. Each kept changing the shape of its steps, went back to saved copies of itself, changed its number of results, and carried on after refused steps. The survivors and each refusal's words matched at every step, and the results, paths, settled steps and `can_stop` at 400,000 points.
- Those were spread over a release, `--dev`, `--min`, JavaScript, Wasm, and a build without AVX-512 that ran searches on four threads. The Wasm run crashed Node under Node's experimental WASI module, and the same file and searches passed without that module. ARM, Mac and Windows weren't tried, since their runtimes aren't installed here.
- A step of 2^31 - 1 candidates with the best at its far end: plain, under a cap, with finishing ones, and with a NaN or a bad parent last. Each was right, in 2 to 33 seconds, and a step of 2^31 was refused.
- 231 shapes of long search, each timed at two lengths, in a plain build, `--dev` and JavaScript. They had beams that grow, shrink or rotate, and results that slide or come in bursts. None took over 3.3 seconds, at up to 900,000 steps.
- A million candidates that each become a result, at 108 numbers of results around the sizes where a table grows. None took over 1.3 seconds.
- Resident memory after ten kinds of step of 10 million candidates, refused ones among them, and after a dispute of 10 million steps that a survivor wins. It was given back as README.md says.
- `stet release` passes, both on the package and on the program that adds it.
