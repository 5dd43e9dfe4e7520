# beam
This is a Stet package for searches that extend many guesses at each step and keep only the best few, as a route finder or a handwriting reader does. The guesses that you offer in a step are its *candidates*. The ones that the package keeps are the *survivors*, and together they're the *beam*.

The package remembers the path behind each survivor, and the best paths that have reached a goal. It also tells you which opening steps all of those paths agree on. Those steps are *settled*: they never change, so you can show them or act on them while the search goes on.

## Running a search
Add the package to your program with `stet add PATH/TO/THIS/FOLDER search/beam`. It needs no permissions.

At each step, you give every candidate a score, a state and a parent. The score is that of its whole path, and higher is better. The state is any number that says where the path has got to, and only the best candidate for each state is considered. The parent is the position of the survivor that the candidate extends.

```stet
import search/beam { Beam }

fn main() {
  var search = Beam.new(width: 2)

  // Every candidate of the first step has parent 0, which is the start.
  search.advance(scores: [-1.0, -3.0, -2.0], states: [7, 8, 9], parents: [0, 0, 0])
  Console.print("{search.survivors().map(step => step.state)}")  // [7, 9]

  // Parent 0 is now state 7, and parent 1 is state 9. Both reach state 4, and the better one keeps it.
  search.advance(scores: [-6.0, -2.5, -3.0], states: [4, 4, 5], parents: [0, 1, 1])
  Console.print("{search.best_path().map(step => step.state)}")  // [9, 4]
  Console.print("{search.settled().map(step => step.state)}")    // [9]
}
```

The survivors are what you'd get from a *plain sort* of the candidates by score, with ties going to the earlier one. Going down that list, a candidate is skipped if a better one had its state, or if its parent already has as many survivors as the optional `cap` allows. The list stops at `width`.

demo/main.stet is a small handwriting reader to start from. Build it with `stet build demo/main.stet -o tmp/demo`.

## A search that finishes
With a step, you can pass the positions of the candidates that reach a goal or end a word. Those candidates *finish*, and take no place in the beam. The best of them, over all the steps, are the *results*.

```stet
import search/beam { Beam }

fn main() {
  var search = Beam.new(width: 2, results_wanted: 2)

  // State 9 is a goal, so candidate 1 finishes.
  search.advance([-1.0, -2.0, -3.0], [7, 9, 8], [0, 0, 0], finishing: [1])
  Console.print("{search.survivors().map(step => step.state)}")  // [7, 8]

  // A better way to state 9 displaces that result, and state 6 is another goal.
  search.advance([-1.5, -2.0, -2.5], [9, 6, 4], [0, 0, 0], finishing: [0, 1])
  for rank, result in search.results() {
    path = search.result_path(rank) else panic("every result has a path")
    Console.print("{path.map(step => step.state)} {result.score}")  // [7, 9] -1.5, and [7, 6] -2
  }

  // The only survivor is behind both results, and all three begin with state 7.
  Console.print("{search.can_stop()}")                         // true
  Console.print("{search.settled().map(step => step.state)}")  // [7]

  // There's now only room to show the best result.
  search.set_results_wanted(1)
  Console.print("{search.results().map(step => step.state)}")  // [9]
}
```

The results are what you'd get from a plain sort of every candidate that ever finished, with ties going to the one that you passed first. A candidate is skipped if a better one had its state, and the list stops at `results_wanted`. The cap doesn't apply to results.

You can change the number of results at any time, and the settled steps and `can_stop` show the change at once. A lower number drops the worst results for good. A change isn't a step, and it neither ends a search nor reopens one.

A step whose candidates all finish *ends* the search. There are then no survivors, the results alone decide the settled steps, and every later step is refused.

## Calls
| Call | What it does |
|-|-|
| `Beam.new(width, start: 0, cap: none, results_wanted: 1)` | Begins a search from the state `start`. |
| `advance(scores, states, parents, finishing: [])` | Takes a step, or fails with a `Refusal`. Scores are F32s, states are u64s, and positions are u32s. The finishing ones can be in any order, and a repeat counts once. |
| `survivors()` | Returns the beam, best first. Each survivor has its `score`, `state` and `parent`, and its `arrival`, which is its position among the candidates that you passed. |
| `best_path()`, `best_paths(count)`, `path(rank)` | Return survivors' whole paths, from the first step to the latest. The best has rank 0. After the end, `best_path()` is empty. |
| `settled()` | Returns the settled steps. |
| `unsettled(rank)` | Returns the rest of one survivor's path. |
| `results()` | Returns the last step of each result, best first. |
| `result_path(rank)`, `result_unsettled(rank)` | Return a result's whole path, or its part after the settled steps. Like `path` and `unsettled`, they return none for a rank out of range. |
| `results_wanted()`, `set_results_wanted(count)` | Read or change the most results that are kept. A change can fail with a `ChangeRefusal`. |
| `can_stop()` | Says whether the search has ended, or the results are full and the best survivor's score is no higher than the last result's. |

## What to watch for
- **Negate your costs,** since a higher score is better.
- **A score holds only about seven digits.** In a long search, subtract the best survivor's score as you go. But don't do that if you use results, since they're compared across steps.
- **The cap applies to the first step too,** which has one parent. A beam grows by at most that factor at each step, so a cap of 1 keeps it one wide.
- **A state gets no second chance.** If the cap turns away its best candidate, a worse one from another parent doesn't take its place.
- **A step can be refused.** That happens if the search has ended, or else if the step has lists of different sizes, no candidates, 2^31 or more, a NaN score or a parent that isn't in the beam, or else if a finishing position isn't a candidate's. A refusal changes nothing, so at a dead end you can still read the paths.
- **A poor result delays settling,** since every result has to agree on a step until it's displaced or dropped. Ask for no more results than you'll use, and leave out a finishing candidate that's too poor to want.
- **Start with the most results that you may need.** A higher number is accepted only while every state that has finished is still a result, and is otherwise refused with `:results_left_out`. A number below 1 is refused with `:below_one`.
- **`can_stop` is only advice,** which is sound if scores never rise along a path. You can take more steps anyway.
- **Don't let an attacker choose the scores or the states.** That can't make an answer wrong, but it can make a step far slower.

## What's proved
These hold for every input. The claims are in beam.stet, proved.stet and src/results.stet.
- **The survivors are the ones that the plain sort picks** from the unfinished candidates, in the same order. Each is the candidate at its `arrival`.
- No state is in the beam twice, and each is there by its best unfinished candidate. The beam is never wider than you asked, and no parent is over its cap. The beam is empty just when every candidate of a step has finished.
- **The results are the ones that the plain sort picks** from every candidate that finished in an accepted step, in the same order. There are never more than the number you last set, and only `set_results_wanted` changes that number.
- **A survivor's or a result's path is its parent's path and then itself,** and the calls return those paths, or their parts after the settled steps.
- **A settled step never changes,** whatever you call. Every survivor's and result's path begins with the settled steps, and a step is settled as soon as they all agree on it.
- **Changing the number of results leaves the survivors and their paths as they were.** It keeps the best results, in their order and with their paths, and the other rules here hold straight after it. Setting the same number changes nothing.
- A step or a change is refused in just the cases above, and the reason given is true. If that names a candidate or a finishing position, it's the first one at fault, whether or not that candidate finishes. A refusal leaves the survivors, the results, their paths and the settled steps as they were.
- `can_stop` answers as the table of calls says. Once it's true, a step with no score above the best survivor's leaves the results as they were, and `can_stop` still true.
- **No call of a Beam panics or loops forever, if its arguments fit their types.** Your program does panic if it gives `Beam.new` a width, a cap or a number of results below 1, or gives `best_paths` a negative count.

The proofs say nothing of time or memory, and don't cover running out of memory. They're about the source, so they trust the compiler and Stet's own library. In your program, the first `stet prove` checks the proofs that your calls rely on, and `stet prove deps` checks them all. Together they take two or three minutes.

## What's only tested
- The package's fast sort is proved to lose nothing, but that it puts things in order is only tested. So the order is checked on every call, and the standard sort would take over if it were wrong.
- Two shapes of step have shortcuts, which check on every call that the step fits them. That they accept the steps that they're meant for is only tested. Like the sort's check, theirs can cost time, but can't change an answer.
- The processor's vector instructions are tested to give the same answers, with and without AVX-512, on up to two million candidates.
- That a program that adds the package can prove its own claims is tested on one such program.
- Everything in the next section is only tested or measured, including that the steps which are on no path are freed.

TESTING.md says where each test is.

## Time and memory
A large step usually takes a few nanoseconds for each candidate, or less. It takes longer if the cap turns away nearly all of the best, or if many candidates finish. PERFORMANCE.md has the figures for time and memory, and the limits that the tests check.

Every settled step is kept, so a search can't go on without end. Apart from those, a search holds memory for its survivors, its results and the steps on their paths, and it doesn't keep a peak:
- What a large step took is given back within two steps that need far less. Once a wide beam narrows, the room for its survivors is given back within 32 steps.
- Paths that disagree for a long time all have to be kept. That memory is given back within 16 steps of their being settled, or later if the paths have disagreed again since.
- Before the end, it's later steps that free a dropped result's path. After the end, a search holds little more than its results and their paths, and dropping results frees their steps in batches.
- A search may keep a few megabytes for reuse, and Stet's runtime may keep up to about 60 MB of what's freed for the rest of your program.
