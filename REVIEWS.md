# Reviews

## 2027-01-08, at 040ba95
**No bug was found.**

### What was tried
All of it ran on x86-64, in programs that weren't committed.
- **Random calls.** Eight calls on each of 395,000 columns, through `stet add`: whole sorts, ranges and lists of ranks, in both modules and directions, with every type of key, with and without indexes and ties by index. Of those columns, 5,000 had up to 4.5 million keys and 30,000 up to 600,000. Sizes were often at the code's thresholds. Columns had ties, joined runs, late keys, rare outliers, the ends of each type, both zeros, subnormals, infinities and NaNs. Indexes were also repeated, negative or huge. Every rank and band was right, and a checksum found no entry lost or changed. 4,000 of the long columns gave the very same results on four cores with AVX-512 as on three without it.
- **The longest lists.** 2^32 - 1 and 2^32 + 1,000 u8 keys, on each side of the limit for counting values, came out right in under a second.
- **Bad arguments.** Ranks that are negative, huge, past the end or out of order, and lists of different sizes, were refused.
- **Tasks.** Sorts were right in six tasks at once, in isolated tasks, and in a task that was already canceled. A caller of `one_core` proved its `claim never allocates`.
- **Four percentiles against four calls,** on 16 shapes of 30 million keys with each choice, and on the benchmark's columns. One call usually took about half as long. It was slower in a few timings on this noisy machine, but never consistently.

Not tried: other processors, JavaScript, and threads with small stacks.

### Named gaps, for the owner to decide
- **Crafted input can make a call much slower.** The pivots' samples are in fixed places. 30 million keys from bench/hostile.stet, aimed at the four percentiles, took 2.1 s where random keys take 10 ms. The answer was right, and SPEC.md only rules out quadratic time. It matters if strangers supply the keys.
- **The order of the result, and that no key is lost, are only tested.** Nothing above found a fault there.

## 2027-01-08, again, at e385c7b
**One bug was found, in speed. No answer was wrong.**

### Bug: with ties by index, four percentiles can take twice as long as four calls
- **Input.** A sorted column of 30 million response times, with 100,000 new ones added. Row i has the u32 index i. Its key is i / 29,900 for i below 29,900,000, and i * 7,919 mod 1,000 from there on. Call `lanesort.sort_at_indexed` with the ranks [15,000,000, 27,000,000, 29,700,000, 29,970,000] and `ties: :by_index`.
- **Right answer.** It takes no longer than `sort_ranks_indexed` called for each rank in turn, with the same ties. TICKET.md says "My four percentiles should take no longer than the four separate calls do", and README.md names no exception to that.
- **What it did.** It found the same rows, but more slowly. These are medians of 21 rounds in milliseconds, for one call / four calls. Each timing had a fresh copy of the column, and the two took turns to go first.

| Keys | Four cores | Rounds that one call lost | `STET_CORES=1` | Rounds lost |
|-|-:|-:|-:|-:|
| u16 | 15.6 / 8.1 | 21 | 43.7 / 21.7 | 21 |
| u32 | 20.2 / 15.7 | 21 | 51.0 / 41.6 | 21 |
| Int | 32.1 / 28.8 | 20 | 87.3 / 87.4 | 10 |

Two sorted columns that are joined show it too. With the u16 key i / 25 for i below 750,000, and (i - 750,000) / 975 from there on, it took 21.2 / 11.7, and lost every round. On similar columns one call won with 1,000 new keys, without ties by index, and in `one_core`.

### What else was tried
All of it ran on x86-64, through callers and `export` wrappers that weren't committed. The C, JavaScript and Wasm callers used every type of key but i128.
- **Calls from C.** A million random calls on 102,000 columns of up to 5 million keys, in both modules and with every choice, agreed with C++'s sort. They had NaNs of either sign and any payload, lists that touched unreadable pages, and up to 300,000 ranks. The host also flushed subnormals, rounded toward zero or trapped on invalid operations.
- **The calls from before the ticket.** Half of those calls were made at dd3412a too, and left every key and index in the same place. On u32 columns of 20 to 10 million keys, their times differed by no more than the noise.
- **JavaScript and Wasm.** 39,000 random calls were right. So were 30 million keys, and 4.5 million that were built to recurse deeply.
- **Patterns that might line up with the samples.** 1,961 periodic, strided or hashed columns. The slowest took about three times the mean for a whole sort, and four times for the percentiles.
- **A Stet caller's own builds.** Its `stet test` sorted 3 million rows in 2 s, and its `stet run` sorted 30 million.

Not tried: other processors.

### Gaps, for the owner to decide
- **A thread needs more stack than README.md's 270 KB suggests.** From C, sorting 4.5 million random Int keys with indexes aborted the process with "Depth" on threads of 128 to 350 KiB, and worked on 400 KiB. In random calls the calling thread used at most 140 KB, so the rest seems to be Stet's margin. It only matters to a host with small threads.
- **A JavaScript build is very slow.** 30 million F64 keys took 98 s, against 1.6 s as Wasm and 4.8 s for JavaScript's own sort. Stet also warned that the JavaScript for four functions failed its own check, and called that a bug in Stet. README.md mentions JavaScript builds, but doesn't advise Wasm.
