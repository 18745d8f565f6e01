#!/bin/sh
# Checks whole and partial sorts of every type of key, on long lists. Then expects the very same
# results, ties included, on other numbers of cores.
set -e

folder=$(mktemp -d)
trap 'rm -rf "$folder"' EXIT

stet build trials/types.stet -o "$folder/types"

try_types() {
  # The checks take one core, so the other runs go on beside them.
  others=""
  for cores in 1 2 7; do
    STET_CORES=$cores "$folder/types" "$@" unchecked > "$folder/on_$cores" &
    others="$others $!"
  done

  STET_CORES=4 "$folder/types" "$@" > "$folder/expected"
  for other in $others; do wait "$other"; done
  test "$(wc -l < "$folder/expected")" -eq 220
  for cores in 1 2 7; do diff "$folder/expected" "$folder/on_$cores"; done
}

try_types

# Again in descending order, with ties by index.
try_types choices
