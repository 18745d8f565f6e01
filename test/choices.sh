#!/bin/sh
# Like large.sh, for descending order and ties by index. Several cores partition lists of this size.
set -e

folder=$(mktemp -d)
trap 'rm -rf "$folder"' EXIT

stet build bench/main.stet -o "$folder/bench"
"$folder/bench" --choices 2200003
