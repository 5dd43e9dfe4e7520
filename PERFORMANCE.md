# Time and memory
These are the detailed figures, and the limits that the scripts in test/ check. None of them is proved, and those that no script checks were measured by hand. README.md explains the terms.

## Memory
| For each | A search holds |
|-|-|
| Survivor, whatever width you asked for | Up to about 1.5 kB |
| Settled step | 24 bytes |
| Unsettled step on some survivor's or result's path | 28 bytes |
| Result, once it comes | About 200 bytes |
| Candidate of a step in which the cap turns away many of the best | Up to 100 bytes |
| Candidate of a step in which some finish | Up to 16 bytes more, and about 40 if it finishes |

Steps that drop out, a displaced or dropped result's among them, are freed in batches, the oldest last. So two or three times as many unsettled steps are usually held as are on the paths.

README.md says how soon a peak is given back. A few megabytes may be kept for reuse, and a few kilobytes for each survivor that the beam has lately had.

A search that has ended holds just its results, the steps on their paths and a few megabytes. A lower number of results then frees steps itself, in batches, so that it never holds over three times the 28 bytes for each unsettled step that's left.

Stet's runtime keeps some of what's freed, for the rest of your program to reuse. So the program can have up to about 60 MB more resident than these figures say.

test/memory.sh reads what a running program has resident. Most of its searches first make the runtime release what it has kept. It fails if the program reaches one of these limits:

| Search | Limit |
|-|-|
| One that has ended, at each of several numbers of results | 24 bytes for each settled step, 84 for each unsettled one, 200 for each result, and 10 MB |
| A very large step, and then 32 steps of one candidate | 5 MB, and 84 bytes for each unsettled step |
| Ten million candidates under a cap of 16, and then two steps of one | 5 MB |
| Ten million survivors, and then 1,000 steps of one | 10 MB |
| Two paths that differ for ten million steps, 17 steps after one has won | 300 MB |
| The same once it has ended, with that path among its results | 850 MB |
| The same once it has ended, with just a result of one step | 10 MB |

## Speed
Vector masks discard the candidates below a rising cutoff, 64 at a time, and sorting networks rank the rest. The cutoff starts from a guess, which a sample of the scores provides. The top of src/pruner.stet explains the design.

### Ordinary steps
These times are the best of three runs on one core of a shared EPYC with AVX-512, where times vary by up to 2x. Without AVX-512 the first four take up to 1.6 times as long. They're from bench/load.stet, and count only the time in the package.

| Search | Width | Candidates in a step | Microseconds a step | With a cap |
|-|-:|-:|-:|-:|
| A handwriting reader | 256 | 25,600 | 8.8 | 11 |
| A route finder | 2,000 | 16,000 | 29 | 31 |

The next are nanoseconds for each candidate, from bench/main.stet. "Plain" is the sort in tests/plain.stet, which keeps no paths.

| Search | Width | Candidates in a step | Package | Plain | With a cap |
|-|-:|-:|-:|-:|-:|
| Words of a large vocabulary | 16 | 512,000 | 0.2 | 92 | 0.6 |
| Letters | 100 | 8,000 | 0.4 | 37 | 0.7 |
| A hidden Markov model | 200 | 51,200 | 0.3 | 51 | 0.4 |
| A narrow beam | 8 | 240 | 2.6 | 25 | |
| A tiny step | 2 | 4 | 46 | 25 | |
| Routes on a grid, with fractional costs | 1,000 | 9,000 | 2.5 | 47 | 2.8 |
| A very wide beam | 100,000 | 2,000,000 | 11 | 152 | |
| Scores that only rise | 100 | 100,000 | 0.2 | 1.0 | |
| Scores that all tie | 100 | 100,000 | 0.3 | 1.3 | 10 |

Two shapes of step have shortcuts, which give the same survivors:
- Under a cap of at most 8, each parent has the same number of candidates, at least 32, and they come together. It helps most if their states count up.
- Many candidates are near the top, and both the states and the scores are in a narrow range, as on a grid with whole-number costs.

### Under a cap
A cap that turns away nearly all of the best makes a step slower. These are from bench/caps.stet, in nanoseconds a candidate. test/cap_speed.sh fails if one takes more than its limit, which is a share of the plain sort's time.

| Step | Width | Cap | Candidates | Package | Plain | Limit |
|-|-:|-:|-:|-:|-:|-:|
| A first step | 64 | 16 | 50,000 | 0.2 | 85 | 10% |
| A first step | 64 | 16 | 1,000,000 | 0.3 | 200 | 3% |
| A first step, with 1,000 different scores | 1,000 | 3 | 10,000,000 | 1.3 | 460 | 3% |
| Three parents | 1,000 | 3 | 1,000,000 | 0.4 | 200 | 3% |
| Three parents, of which one has no children | 64 | 16 | 1,000,000 | 3.5 | 200 | 10% |
| Each of 1,000 parents far ahead of the next | 1,000 | 3 | 1,000,000 | 13 | 75 | 50% |
| One parent takes all the states of the other | 64 | 16 | 1,000,000 | 15 | 130 | 100% |

In the last, every candidate has to be merged and ranked. Its time for each candidate grows with the step, as a sort's does: ten million take about 40 ns each, and 350 MB.

The script also fails if the package is slower than the plain sort on any of 90 capped searches whose parents have 8 to 100 children each (bench/capped_searches.stet). They take 0.4 to 15 ns a candidate. If the scores all tie, the plain sort has nothing to do, and under a cap it can be ten times quicker than the package.

### With finishing candidates
With one finishing candidate for each survivor, the handwriting reader takes this many times as long. test/finishing_speed.sh fails if one is over 3, or over 4 for a letter picked at random under a cap, with 1, 100 or 1,000 results wanted. The table is for 1, and 1,000 add about 0.3.

| Which candidate finishes | No cap | With a cap |
|-|-:|-:|
| The same letter for each survivor | 1.6 | 1.4 |
| A letter picked at random | 1.6 | 2.6 |
| An extra one | 1.6 | 2.4 |

A candidate that becomes a result takes about 0.3 microseconds, or 2 to 4 among a million results. So the reader can pass three times if it keeps 10,000 results or more, and takes up to 15 times as long if it keeps all that finish. A result takes no longer as paths grow: a million steps of width 1 that each displace one, with nothing settled, take 0.6 seconds in all. The script fails if that search takes 3 seconds, or 20 with 10,000 results wanted, or 40 with all of them, or if the last steps of one take three times as long as its first.

### Dropping results
Dropping a result takes about 0.3 microseconds, however wide the beam is, and a million take about a second if they're dropped one by one, in any order of finishing. The first drop after a step may also visit every unsettled step once. After the end, drops also free the paths, which takes up to about 50 nanoseconds for each step if they're made one by one, or two to four times as long as all at once.

test/dropping_speed.sh fails if dropping a generated search's results one by one takes more than ten times as long as all at once, plus 5 microseconds for each call and a quarter of a second. It also allows 1 second for 50,000 results along a path or 1,000 that share a million steps, 2 seconds for 400,000 under a beam that wide, and 20 seconds for a million.

### Input that is chosen to be slow
States are hashed without a secret, so someone who chooses them can slow a step down, but can't change its result. Nor is there a secret in which survivor the package follows to find the settled steps. Someone who chooses the scores can end that one's line at every step, and each of those steps then visits every unsettled step. With 2,000 separate paths of 2,000 steps, that takes 2 ms a step in place of 50 microseconds. Ending the best, the worst or a random one doesn't have that effect.
