#!/bin/sh
# Checks the code that a processor without AVX-512 runs. The benchmark fails on any wrong answer.
set -e

folder=$(mktemp -d)
trap 'rm -rf "$folder"' EXIT

stet build bench/main.stet --no-avx512 -o "$folder/bench"
"$folder/bench" 1000003
"$folder/bench" --choices 1000003
