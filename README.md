# beam
A Stet package that keeps the best few candidates at each step of a search, as a route finder or a handwriting reader does. You pass it each step's scores, states and parents. It merges duplicate states, keeps the leaders, remembers the path behind each, and tells you which opening steps they all agree on.

Add it to a program with `stet add PATH/TO/THIS/FOLDER search/beam`. It uses no ports. Your first `stet prove` checks the proofs that your calls rely on, and `stet prove deps` checks them all. Together they take about a minute.

```stet
import search/beam { Beam }

fn main() {
  var search = Beam.new(width: 2)

  // Every candidate of the first step has parent 0, which is the start.
  search.advance(scores: [-1.0, -3.0, -2.0], states: [7, 8, 9], parents: [0, 0, 0])
  Console.print("{search.survivors().map(step => step.state)}")  // [7, 9]

  // Parent 0 is now state 7, and parent 1 is state 9. Both reach state 4, and the better one keeps it.
  search.advance(scores: [-6.0, -2.5, -3.0], states: [4, 4, 5], parents: [0, 1, 1])
  Console.print("{search.best_path().map(step => step.state)}")  // [9, 4]
  Console.print("{search.settled().map(step => step.state)}")    // [9]
}
```

demo/main.stet is a small handwriting reader to start from. Build it with `stet build demo/main.stet -o tmp/demo`.

## Calls
| Call | What it does |
|-|-|
| `Beam.new(width, start: 0, cap: none)` | Begins a search from the state `start`. With a `cap`, at most that many of a step's survivors share a parent. |
| `advance(scores, states, parents)` | Takes a step. Scores are F32s, states are any u64s, and a parent is a u32 position in `survivors()`. |
| `survivors()` | The beam, best first. Each has its `score`, `state` and `parent`, and its `arrival`, which is its position among the candidates that you passed. |
| `best_path()`, `best_paths(count)`, `path(rank)` | Whole paths, with one survivor for each step taken. |
| `settled()` | The opening steps on which all the survivors agree. These never change. |
| `unsettled(rank)` | The rest of one survivor's path. |

The survivors are what you'd get by sorting the candidates by score, with ties going to the earlier one, and then going down the list: skip a candidate if a better one had its state, skip it if its parent has reached the cap, and stop at `width`.

- **Higher is better,** so negate costs. A score is that of the whole path, and the package adds nothing to it. An F32 holds about seven digits, so in a long search, subtract the best survivor's score as you go.
- **The cap applies to the first step too,** which has one parent. A beam grows by at most that factor at each step, so a cap of 1 keeps it one wide.
- **A step is refused** if it has no candidates, 2^31 or more, lists of different sizes, a NaN score or a parent that isn't in the beam. The search can go on afterward.
- **Memory** is up to about 1.5 kB for each place in the beam, and 24 bytes for each settled step, since those are all kept. Each unsettled step on some survivor's path takes 28 bytes. Steps that drop out are freed in batches, the oldest last, so two or three times that many are usually held. If the cap turns away many of a step's best, that step can also take up to 100 bytes for each of its candidates.
- **A peak isn't kept.** What a large step took is given back within two steps that need far less, and what a long dispute took within 16 steps of its being settled, or later if a newer one is still open. A few megabytes, or a few kilobytes for each place in the beam, may be kept for reuse.

## Speed
Vector masks discard the candidates below a rising cutoff, 64 at a time, and sorting networks rank the rest. The cutoff starts from a guess, which a sample of the scores provides. The top of src/pruner.stet explains the design.

These times are the best of three runs on one core of a shared EPYC with AVX-512, where times vary by up to 2x. Without AVX-512 the first four take up to 1.6 times as long. They're from bench/load.stet, and count only the time in the package.

| Search | Width | Candidates in a step | Microseconds a step | With a cap |
|-|-:|-:|-:|-:|
| A handwriting reader | 256 | 25,600 | 8.8 | 11 |
| A route finder | 2,000 | 16,000 | 29 | 31 |

The next are nanoseconds for each candidate, from bench/main.stet. "Plain" is the sort in tests/plain.stet, which keeps no paths.

| Search | Width | Candidates in a step | Package | Plain | With a cap |
|-|-:|-:|-:|-:|-:|
| Words of a large vocabulary | 16 | 512,000 | 0.2 | 92 | 0.6 |
| Letters | 100 | 8,000 | 0.4 | 37 | 0.7 |
| A hidden Markov model | 200 | 51,200 | 0.3 | 51 | 0.4 |
| A narrow beam | 8 | 240 | 2.6 | 25 | |
| A tiny step | 2 | 4 | 46 | 25 | |
| Routes on a grid, with fractional costs | 1,000 | 9,000 | 2.5 | 47 | 2.8 |
| A very wide beam | 100,000 | 2,000,000 | 11 | 152 | |
| Scores that only rise | 100 | 100,000 | 0.2 | 1.0 | |
| Scores that all tie | 100 | 100,000 | 0.3 | 1.3 | 10 |

Two shapes of step have shortcuts, which give the same survivors:
- Under a cap of at most 8, each parent has the same number of candidates, at least 32, and they come together. It helps most if their states count up.
- Many candidates are near the top, and both the states and the scores are in a narrow range, as on a grid with whole-number costs.

A cap that turns away nearly all of the best makes a step slower. These are from bench/caps.stet, in nanoseconds a candidate. test/cap_speed.sh fails if one takes more than its limit, which is a share of the plain sort's time.

| Step | Width | Cap | Candidates | Package | Plain | Limit |
|-|-:|-:|-:|-:|-:|-:|
| A first step | 64 | 16 | 50,000 | 0.2 | 85 | 10% |
| A first step | 64 | 16 | 1,000,000 | 0.3 | 200 | 3% |
| A first step, with 1,000 different scores | 1,000 | 3 | 10,000,000 | 1.3 | 460 | 3% |
| Three parents | 1,000 | 3 | 1,000,000 | 0.4 | 200 | 3% |
| Three parents, of which one has no children | 64 | 16 | 1,000,000 | 3.5 | 200 | 10% |
| Each of 1,000 parents far ahead of the next | 1,000 | 3 | 1,000,000 | 13 | 75 | 50% |
| One parent takes all the states of the other | 64 | 16 | 1,000,000 | 15 | 130 | 100% |

In the last, every candidate has to be merged and ranked. Its time for each candidate grows with the step, as a sort's does: ten million take about 40 ns each, and 350 MB.

The script also fails if the package is slower than the plain sort on any of 90 capped searches whose parents have 8 to 100 children each (bench/capped_searches.stet). They take 0.4 to 15 ns a candidate. If the scores all tie, the plain sort has nothing to do, and under a cap it can be ten times quicker than the package.

States are hashed without a secret, so someone who chooses them can slow a step down, but can't change its result. Nor is there a secret in which survivor the trail follows to find the settled steps. Someone who chooses the scores can end that one's line at every step, and each of those steps then visits every unsettled node. With 2,000 separate paths of 2,000 steps, that takes 2 ms a step in place of 50 microseconds. Ending the best, the worst or a random one doesn't have that effect.

## What's proved
These hold for every input, whichever way the package chooses the survivors. The claims are in beam.stet and proved.stet, and src/model.stet says what a survivor is.
- **The survivors are the plain sort's,** in its order. The plain sort is tests/plain.stet. Each survivor is the candidate at its `arrival`, and no state's best is left out unless better ones have filled the beam or its parent's cap.
- No state is in the beam twice, or by way of any but its best candidate. The beam is never empty or wider than the width, and no parent is over its cap.
- **A survivor's path is its parent's path and then itself,** however the trail has been swept. `path`, `best_path` and `best_paths` return just those, and `unsettled` returns the part after the settled steps.
- **A settled step never changes,** whichever method is called. Every path begins with the settled steps, and the paths don't all go on with the same step, so a step is announced as soon as they agree on it.
- Exactly the invalid steps are refused, and for a true reason, which names the first candidate at fault if it names one. A refusal leaves the survivors, their paths and the settled steps as they were.
- **No call of a Beam panics or loops forever.** Only a width or a cap below 1, or a negative count of paths, doesn't fit its type, and passing one is a panic in the caller.

The proofs don't cover running out of memory, and they're about the source, so they trust the compiler and Stet's own library.

## What's checked as it runs
The sorting networks are proved to lose no key, but not to put the keys in order. So each sort checks the order, and would fall back on the standard sort. The shortcuts likewise check that a step fits them, and otherwise leave it to the scan. Such a check can cost time, but can't fail a call or change an answer.

## What's only tested
- That the networks do sort, and that the shortcuts accept the steps that they're meant for.
- That a sweep frees every node that's on no path, and that a peak's memory is given back.
- That the built vector instructions give the same answers. test/real_size.sh runs them with and without AVX-512, on up to two million candidates, and checks long searches against the answers of the package's first version.
- That a program that adds the package can prove its claims again, by slow/importer.sh. The gate doesn't run that, so run it after changing a proof.
- The limits on time under a cap, by test/cap_speed.sh. The other times, and the memory, were measured by hand.
