# Working on lanesort
lanesort.stet and one_core.stet hold the public calls, and core/ holds the code behind them. NOTES.md has the rules that every change has to keep, and README.md says which of them are proved.

## How it works
It's a quicksort (core/quicksort.stet), which sorts the two sides of a split on different cores. It leaves alone any part that holds no wanted rank (core/ranks.stet).
- **core/pivot.stet** sorts a sample of 32 to 2,048 keys and takes its median. For a partial sort it aims just past the wanted ranks.
- **core/partition.stet** compares a row of 8 keys with the pivot at once, squeezes it toward both ends with one shuffle, and stores it at both ends of the list. **core/spread.stet** shares a long partition among the cores, and **core/sift.stet** does it when few keys have to move.
- **core/small.stet** finishes a part of up to 4,096 keys. It turns them into short codes, which the sorting network of **core/network.stet** puts in order.
- **core/heapsort.stet** takes over a part that has been through about log2(n) lopsided splits, so the worst case is n log n.

A descending sort makes the same splits with its comparisons turned around (core/directions.stet). The network only ascends, so its few keys are mirrored before and after, while they're in the cache.

Three kinds of long column take a shortcut, except in `one_core`:
- A sorted run is merged with what follows it (core/order.stet and core/merge.stet).
- Keys that are all near their places are sorted a block at a time (core/nearly.stet).
- Keys with few distinct values and no indexes are counted (core/tally.stet).

Ties by index are a second stage (core/ties.stet), which sorts the indexes of each group of equal keys that has a wanted rank. It needs those groups in one piece. A split never parts one, and core/group_merge.stet keeps a merge from doing so.

## Where the checks are
| Place | What's there |
|-|-|
| core/NAME.tests | The tests of core/NAME.stet, which can see its private names. core/checks.tests has the inputs and slow models that all the .tests files share. |
| tests/ | The tests of the public calls, with a file for each subject. calls.tests and expectations.tests have their helpers. |
| test/ | Shell scripts, for what only a built program shows: real vectors and cores, long lists, memory, stack, and a user's own build. Stet looks for scripts only here. |
| trials/ | The programs that those scripts build. answers.stet checks their answers and the benchmark's, and hostile.stet makes input that defeats the pivots. |
| bench/ | The benchmark. It checks its answers, so scripts run it too. |
| proved.stet | Calls with every type, so that the generic claims are proved for them all. Stet saves its longest searches in proofs/. |

`stet test` runs the .tests files, and with `--scripts` the scripts too. Some of those read README.md, for its examples and its advice on stack and JavaScript. Before a change lands, run `sh .ci/run`, which also proves the claims.

core/promises.stet, core/checks.tests and trials/answers.stet look like the code that they check. Keep them apart from it, so that one slip can't change both.
