#!/bin/sh
# The .tests files run vector code a lane at a time. This runs the optimized code on the processor's
# real vectors, through the benchmark, which fails on any wrong answer.
set -e

folder=$(mktemp -d)
trap 'rm -rf "$folder"' EXIT

stet build bench/main.stet -o "$folder/bench"

# The usual columns and then the unusual ones, at the size that the package is for.
"$folder/bench" 20000003 Int u32 F64 F32 i16
"$folder/bench" 20000003 values equal rising falling organ sawtooth place odd magnitude

# Several cores still partition lists of this size.
"$folder/bench" --choices 2200003
"$folder/bench" --lists 2200003
