# Reviews

## 2027-01-08, at 040ba95
**No bug was found.**

### What was tried
All of it ran on x86-64, in programs that weren't committed.
- **Random calls.** Eight calls on each of 395,000 columns, through `stet add`: whole sorts, ranges and lists of ranks, in both modules and directions, with every type of key, with and without indexes and ties by index. Of those columns, 5,000 had up to 4.5 million keys and 30,000 up to 600,000. Sizes were often at the code's thresholds. Columns had ties, joined runs, late keys, rare outliers, the ends of each type, both zeros, subnormals, infinities and NaNs. Indexes were also repeated, negative or huge. Every rank and band was right, and a checksum found no entry lost or changed. 4,000 of the long columns gave the very same results on four cores with AVX-512 as on three without it.
- **The longest lists.** 2^32 - 1 and 2^32 + 1,000 u8 keys, on each side of the limit for counting values, came out right in under a second.
- **Bad arguments.** Ranks that are negative, huge, past the end or out of order, and lists of different sizes, were refused.
- **Tasks.** Sorts were right in six tasks at once, in isolated tasks, and in a task that was already canceled. A caller of `one_core` proved its `claim never allocates`.
- **Four percentiles against four calls,** on 16 shapes of 30 million keys with each choice, and on the benchmark's columns. One call usually took about half as long. It was slower in a few timings on this noisy machine, but never consistently.

Not tried: other processors, JavaScript, and threads with small stacks.

### Named gaps, for the owner to decide
- **Crafted input can make a call much slower.** The pivots' samples are in fixed places. 30 million keys from bench/hostile.stet, aimed at the four percentiles, took 2.1 s where random keys take 10 ms. The answer was right, and SPEC.md only rules out quadratic time. It matters if strangers supply the keys.
- **The order of the result, and that no key is lost, are only tested.** Nothing above found a fault there.
