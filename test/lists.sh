#!/bin/sh
# Like large.sh, for lists of ranks. Several cores partition lists of this size.
set -e

folder=$(mktemp -d)
trap 'rm -rf "$folder"' EXIT

stet build bench/main.stet -o "$folder/bench"
"$folder/bench" --lists 2200003
