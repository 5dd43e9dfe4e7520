# Where the tests are
`stet test` runs the .tests files. `stet test --scripts` also runs the scripts in test/. The gate is .ci/run, which proves the claims and then runs both.

## Tests in Stet
Each module in src/ has its own tests beside it. These use the package as a caller does:

| To test | Look in |
|-|-|
| Survivors, ties, the cap, paths, settled steps and invalid steps | beam.tests |
| Candidates that finish, the results, `can_stop` and the end of a search | tests/finishing.tests |
| Changing the number of results | tests/results_wanted.tests |
| All of those at once, on generated searches, against the plain version | tests/whole_searches.tests |
| How much memory a search holds | tests/memory.tests |

The .stet files in tests/ are helpers, which the programs in bench/ use too:
- plain.stet is the plain version, which sorts everything. It must not use any of the package's code.
- steps.stet has `Step`, which is a step's three lists, and the short ways to take a step or read a path.
- samples.stet makes single steps of many shapes, searches.stet is a handwriting reader and a route finder, and lanes.stet draws long searches with results.

## Scripts
test/ is for what only a built program shows, which is its speed, its memory and its real vector instructions. Each script there builds and runs programs from bench/, so every one of those can fail the gate. PERFORMANCE.md gives their limits.

| Script | Program in bench/ | It fails if |
|-|-|-|
| test/cap_speed.sh | caps.stet, capped_searches.stet | A step under a cap is too slow. |
| test/finishing_speed.sh | finishing.stet | Finishing candidates make a search too slow. |
| test/dropping_speed.sh | dropping.stet | Dropping results one by one is too slow. |
| test/memory.sh | memory.stet | The program has too much memory resident. It needs Linux. |
| test/real_size.sh | main.stet, load.stet | An answer differs from the plain version's, or from that of the package's first version, with AVX-512 or without. |

Only main.stet and load.stet are benchmarks, whose times have no limit. The other five are really tests, and they check their answers too.

slow/importer.sh checks that a program that adds the package can prove its claims. It takes too long for the gate, so run it after changing a claim or a proof.
