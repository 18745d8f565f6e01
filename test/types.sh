#!/bin/sh
# Checks whole and partial sorts of every type of key, on long lists. Then expects the very same
# results, ties included, on other numbers of cores.
set -e

folder=$(mktemp -d)
trap 'rm -rf "$folder"' EXIT

stet build trials/types.stet -o "$folder/types"
STET_CORES=4 "$folder/types" > "$folder/expected"
test "$(wc -l < "$folder/expected")" -eq 176
for cores in 1 2 7; do
  STET_CORES=$cores "$folder/types" unchecked > "$folder/printed"
  diff "$folder/expected" "$folder/printed"
done
