#!/bin/sh
# Like large.sh, for the benchmark's unusual columns.
set -e

folder=$(mktemp -d)
trap 'rm -rf "$folder"' EXIT

stet build bench/main.stet -o "$folder/bench"
"$folder/bench" 20000003 values equal rising falling organ sawtooth place odd magnitude
