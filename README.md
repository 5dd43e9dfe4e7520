# beam
A Stet package that keeps the best few candidates at each step of a search, as a route finder or a handwriting reader does. You pass it each step's scores, states and parents. It merges duplicate states, keeps the leaders, remembers the path behind each, and tells you which opening steps they all agree on. It also keeps the best paths that have finished.

Add it to a program with `stet add PATH/TO/THIS/FOLDER search/beam`. It uses no ports. Your first `stet prove` checks the proofs that your calls rely on, and `stet prove deps` checks them all. Together they take two or three minutes.

```stet
import search/beam { Beam }

fn main() {
  var search = Beam.new(width: 2)

  // Every candidate of the first step has parent 0, which is the start.
  search.advance(scores: [-1.0, -3.0, -2.0], states: [7, 8, 9], parents: [0, 0, 0])
  Console.print("{search.survivors().map(step => step.state)}")  // [7, 9]

  // Parent 0 is now state 7, and parent 1 is state 9. Both reach state 4, and the better one keeps it.
  search.advance(scores: [-6.0, -2.5, -3.0], states: [4, 4, 5], parents: [0, 1, 1])
  Console.print("{search.best_path().map(step => step.state)}")  // [9, 4]
  Console.print("{search.settled().map(step => step.state)}")    // [9]
}
```

demo/main.stet is a small handwriting reader to start from. Build it with `stet build demo/main.stet -o tmp/demo`.

## A search that finishes
With a step, pass the positions of the candidates that reach a goal or end a word. The best of those, over all the steps, are the results.

```stet
import search/beam { Beam }

fn main() {
  var search = Beam.new(width: 2, results_wanted: 2)

  // State 9 is a goal, so candidate 1 finishes. It takes no place in the beam.
  search.advance([-1.0, -2.0, -3.0], [7, 9, 8], [0, 0, 0], finishing: [1])
  Console.print("{search.survivors().map(step => step.state)}")  // [7, 8]

  // A better way to state 9 displaces that result, and state 6 is another goal.
  search.advance([-1.5, -2.0, -2.5], [9, 6, 4], [0, 0, 0], finishing: [0, 1])
  for rank, result in search.results() {
    path = search.result_path(rank) else panic("every result has a path")
    Console.print("{path.map(step => step.state)} {result.score}")  // [7, 9] -1.5, and [7, 6] -2
  }

  // The only survivor is behind both results, and all three begin with state 7.
  Console.print("{search.can_stop()}")                         // true
  Console.print("{search.settled().map(step => step.state)}")  // [7]
}
```

- **A poor result delays settling.** Every result has to agree on a step, however far behind the survivors it is, so it holds back the settled steps until it's displaced or dropped. Ask for no more results than you'll use, and leave out a finishing candidate that's too poor to want.
- **Don't subtract the best score as you go.** That spoils comparing results across steps, since each step's scores then have a different zero.
- **`can_stop` is only advice,** which is sound if scores never rise along a path. You can take more steps anyway.
- **A step whose candidates all finish ends the search.** There are then no survivors, `best_path()` is empty, and the results alone decide the settled steps.

## Changing the number of results
You can change it at any time, even after the end. A lower number drops the worst results, so they no longer hold back the settled steps or keep the search from stopping.

```stet
import search/beam { Beam }

fn main() {
  var search = Beam.new(width: 2, results_wanted: 3)
  search.advance([-1.0, -5.0, -3.0], [7, 9, 8], [0, 0, 0], finishing: [1])
  search.advance([-1.5, -2.5, -2.0], [4, 5, 6], [0, 0, 0], finishing: [2])
  search.advance([-1.75, -3.0, -3.5], [3, 1, 2], [0, 0, 0], finishing: [0])
  Console.print("{search.results().map(step => step.state)}")  // [3, 6, 9]
  Console.print("{search.settled().size} {search.can_stop()}")  // 0 false

  // There's now only room to show the best.
  search.set_results_wanted(1)
  Console.print("{search.results().map(step => step.state)}")  // [3]
  Console.print("{search.settled().map(step => step.state)}")  // [7, 4]
  Console.print("{search.can_stop()}")                         // true
}
```

**Start with the most that you may need.** A higher number makes room for more, but only while every state that has finished is still a result. Once one has been turned away, displaced or dropped, the new room would be owed to a path that's gone, so a higher number is refused with `:results_left_out`. A number below 1 is refused with `:below_one`. A refusal changes nothing.

## Calls
| Call | What it does |
|-|-|
| `Beam.new(width, start: 0, cap: none, results_wanted: 1)` | Begins a search from the state `start`. With a `cap`, at most that many of a step's survivors share a parent. |
| `advance(scores, states, parents, finishing: [])` | Takes a step. Scores are F32s, states are any u64s, and a parent is a u32 position in `survivors()`. `finishing` has the u32 positions of the candidates that finish, in any order, and a repeat counts once. |
| `survivors()` | The beam, best first. Each has its `score`, `state` and `parent`, and its `arrival`, which is its position among the candidates that you passed. |
| `best_path()`, `best_paths(count)`, `path(rank)` | Survivors' whole paths, with one survivor for each step taken. |
| `settled()` | The opening steps on which all the survivors and results agree. These never change. |
| `unsettled(rank)` | The rest of one survivor's path. |
| `results()` | The last step of each result, best first. |
| `result_path(rank)`, `result_unsettled(rank)` | A result's whole path, or its part after the settled steps. There's none for a rank out of range. |
| `results_wanted()`, `set_results_wanted(count)` | Reads or changes the most results that are kept. A change can fail with a `ChangeRefusal`. |
| `can_stop()` | Whether the search has ended, or the results are full and the best survivor's score is no higher than the last one's. |

The survivors are what you'd get by sorting the unfinished candidates by score, with ties going to the earlier one, and then going down the list: skip a candidate if a better one had its state, skip it if its parent has reached the cap, and stop at `width`.

The results are what you'd get by sorting every candidate that ever finished, with ties going to the earlier step and then the earlier arrival, skipping one if a better one had its state, and stopping at `results_wanted`. The cap doesn't apply to them.

- **Higher is better,** so negate costs. A score is that of the whole path, and the package adds nothing to it. An F32 holds about seven digits, so in a long search, subtract the best survivor's score as you go, unless you use results.
- **The cap applies to the first step too,** which has one parent. A beam grows by at most that factor at each step, so a cap of 1 keeps it one wide.
- **A step is refused** if the search has ended, or else if it has lists of different sizes, no candidates, 2^31 or more, a NaN score or a parent that isn't in the beam, or else if a finishing position isn't a candidate's. A refusal changes nothing.
- **Memory** is up to about 1.5 kB for each survivor, whatever width you asked for, and 24 bytes for each settled step, since those are all kept. Each unsettled step on some survivor's or result's path takes 28 bytes, and a result takes about 200 once it comes. Steps that drop out, a displaced or dropped result's among them, are freed in batches, the oldest last, so two or three times that many are usually held. If the cap turns away many of a step's best, that step can also take up to 100 bytes for each of its candidates. A step in which some finish takes up to 16 more for each candidate, and about 40 for each that finishes.
- **A peak isn't kept.** What a large step took is given back within two steps that need far less, and what a long dispute took within 16 steps of its being settled, or later if a newer one is still open. A few megabytes may be kept for reuse, and a few kilobytes for each survivor that the beam has lately had. So once the beam narrows, the rest is given back within 32 steps. Before the end, it's later steps that free a dropped result's path.
- **A search that has ended** holds just its results, the steps on their paths and a few megabytes. A lower number of results then frees steps itself, in batches, so that it never holds over three times the 28 bytes for each unsettled step that's left.
- **Stet's runtime keeps some of what's freed,** for the rest of your program to reuse. So the program can have up to about 60 MB more resident than these figures say.

## Speed
Vector masks discard the candidates below a rising cutoff, 64 at a time, and sorting networks rank the rest. The cutoff starts from a guess, which a sample of the scores provides. The top of src/pruner.stet explains the design.

These times are the best of three runs on one core of a shared EPYC with AVX-512, where times vary by up to 2x. Without AVX-512 the first four take up to 1.6 times as long. They're from bench/load.stet, and count only the time in the package.

| Search | Width | Candidates in a step | Microseconds a step | With a cap |
|-|-:|-:|-:|-:|
| A handwriting reader | 256 | 25,600 | 8.8 | 11 |
| A route finder | 2,000 | 16,000 | 29 | 31 |

The next are nanoseconds for each candidate, from bench/main.stet. "Plain" is the sort in tests/plain.stet, which keeps no paths.

| Search | Width | Candidates in a step | Package | Plain | With a cap |
|-|-:|-:|-:|-:|-:|
| Words of a large vocabulary | 16 | 512,000 | 0.2 | 92 | 0.6 |
| Letters | 100 | 8,000 | 0.4 | 37 | 0.7 |
| A hidden Markov model | 200 | 51,200 | 0.3 | 51 | 0.4 |
| A narrow beam | 8 | 240 | 2.6 | 25 | |
| A tiny step | 2 | 4 | 46 | 25 | |
| Routes on a grid, with fractional costs | 1,000 | 9,000 | 2.5 | 47 | 2.8 |
| A very wide beam | 100,000 | 2,000,000 | 11 | 152 | |
| Scores that only rise | 100 | 100,000 | 0.2 | 1.0 | |
| Scores that all tie | 100 | 100,000 | 0.3 | 1.3 | 10 |

Two shapes of step have shortcuts, which give the same survivors:
- Under a cap of at most 8, each parent has the same number of candidates, at least 32, and they come together. It helps most if their states count up.
- Many candidates are near the top, and both the states and the scores are in a narrow range, as on a grid with whole-number costs.

A cap that turns away nearly all of the best makes a step slower. These are from bench/caps.stet, in nanoseconds a candidate. test/cap_speed.sh fails if one takes more than its limit, which is a share of the plain sort's time.

| Step | Width | Cap | Candidates | Package | Plain | Limit |
|-|-:|-:|-:|-:|-:|-:|
| A first step | 64 | 16 | 50,000 | 0.2 | 85 | 10% |
| A first step | 64 | 16 | 1,000,000 | 0.3 | 200 | 3% |
| A first step, with 1,000 different scores | 1,000 | 3 | 10,000,000 | 1.3 | 460 | 3% |
| Three parents | 1,000 | 3 | 1,000,000 | 0.4 | 200 | 3% |
| Three parents, of which one has no children | 64 | 16 | 1,000,000 | 3.5 | 200 | 10% |
| Each of 1,000 parents far ahead of the next | 1,000 | 3 | 1,000,000 | 13 | 75 | 50% |
| One parent takes all the states of the other | 64 | 16 | 1,000,000 | 15 | 130 | 100% |

In the last, every candidate has to be merged and ranked. Its time for each candidate grows with the step, as a sort's does: ten million take about 40 ns each, and 350 MB.

The script also fails if the package is slower than the plain sort on any of 90 capped searches whose parents have 8 to 100 children each (bench/capped_searches.stet). They take 0.4 to 15 ns a candidate. If the scores all tie, the plain sort has nothing to do, and under a cap it can be ten times quicker than the package.

With one finishing candidate for each survivor, the handwriting reader takes this many times as long. test/finishing_speed.sh fails if one is over 3, or over 4 for a letter picked at random under a cap, with 1, 100 or 1,000 results wanted. The table is for 1, and 1,000 add about 0.3.

| Which candidate finishes | No cap | With a cap |
|-|-:|-:|
| The same letter for each survivor | 1.6 | 1.4 |
| A letter picked at random | 1.6 | 2.6 |
| An extra one | 1.6 | 2.4 |

A candidate that becomes a result takes about 0.3 microseconds, or 2 to 4 among a million results. So the reader can pass three times if it keeps 10,000 results or more, and takes up to 15 times as long if it keeps all that finish. A result takes no longer as paths grow: a million steps of width 1 that each displace one, with nothing settled, take 0.6 seconds in all.

Dropping a result takes about 0.3 microseconds, however wide the beam is, and a million take about a second if they're dropped one by one, in any order of finishing. The first drop after a step may also visit every unsettled step once. After the end, drops also free the paths, which takes up to about 50 nanoseconds for each step if they're made one by one, or two to four times as long as all at once.

States are hashed without a secret, so someone who chooses them can slow a step down, but can't change its result. Nor is there a secret in which survivor the trail follows to find the settled steps. Someone who chooses the scores can end that one's line at every step, and each of those steps then visits every unsettled node. With 2,000 separate paths of 2,000 steps, that takes 2 ms a step in place of 50 microseconds. Ending the best, the worst or a random one doesn't have that effect.

## What's proved
These hold for every input. The claims are in beam.stet and proved.stet, src/model.stet says what a survivor is, and src/finish.stet what a result is. "The plain sort" is the sorting described under Calls, which tests/plain.stet writes out.
- **The survivors are the ones that the plain sort picks** from the unfinished candidates, in the same order. Each is the candidate at its `arrival`. A state's best is only left out if better ones have filled the beam or its parent's cap.
- No state is in the beam twice, and each is there by its best unfinished candidate. The beam is never wider than you asked, and no parent is over its cap. The beam is empty just when every candidate of a step has finished.
- **The results are the ones that the plain sort picks** from every candidate that finished in an accepted step, in the same order.
- **There are never more results than the number you last set,** and only `set_results_wanted` changes that number.
- **Changing the number leaves the survivors and their paths as they were.** It keeps the best results, in their order and with their paths, and the other rules here hold straight after it. Setting the same number changes nothing.
- A change is refused in just two cases, and says which: the number is below 1, or it's higher and a state that finished is missing from the results. That state would be owed a place. A refused change leaves the search as it was.
- **A survivor's or a result's path is its parent's path and then itself.** `path`, `best_path`, `best_paths` and `result_path` return those paths, and `unsettled` and `result_unsettled` return the part after the settled steps.
- **A settled step never changes,** whatever you call. Every survivor's and result's path begins with the settled steps, and a step is settled as soon as they all agree on it.
- `can_stop` answers as the table under Calls says. Once it's true, a step with no score above the best survivor's leaves the results as they were, and `can_stop` still true.
- A step is refused just if it's invalid, and the reason given is true. If that names a candidate or a finishing position, it's the first one at fault. After the end the reason is always `:ended`, and a bad finishing position is only named if nothing else is wrong. A refused step leaves the survivors, the results, their paths and the settled steps as they were.
- **No call of a Beam panics or loops forever, if its arguments fit their types.** Your program does panic if it gives `Beam.new` a width, a cap or a number of results below 1, or gives `best_paths` a negative count.

The proofs say nothing of how long a call takes or how much memory it uses, and don't cover running out of memory. They're about the source, so they trust the compiler and Stet's own library.

## What's checked as it runs
The sorting networks are proved to lose no key, but not to put the keys in order. So each sort checks the order, and would fall back on the standard sort. The shortcuts likewise check that a step fits them, and otherwise leave it to the scan. Such a check can cost time, but can't fail a call or change an answer.

## What's only tested
- That the networks do sort, and that the shortcuts accept the steps that they're meant for.
- That a sweep frees every node that's on no path, a displaced or dropped result's included.
- That a peak's memory is given back, and that an ended search holds no more than its results need. test/memory.sh reads what the running program has resident, on Linux, after searches of up to ten million steps or survivors.
- That the built vector instructions give the same answers. test/real_size.sh runs them with and without AVX-512, on up to two million candidates, and checks long searches against the answers of the package's first version.
- That a program that adds the package can prove its claims again, by slow/importer.sh. The gate doesn't run that, so run it after changing a proof.
- The limits on time under a cap, by test/cap_speed.sh, with finishing candidates, by test/finishing_speed.sh, and for dropping results one by one, by test/dropping_speed.sh. The other times and sizes were measured by hand.
