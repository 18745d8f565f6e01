#!/bin/sh
# The other tests run vector code a lane at a time. This runs the optimized code on the processor's
# real vectors, at the size that the package is for. The benchmark fails on any wrong answer.
set -e

folder=$(mktemp -d)
trap 'rm -rf "$folder"' EXIT

stet build bench/main.stet -o "$folder/bench"
"$folder/bench" 20000003 Int u32 F64 F32 i16
