#!/bin/sh
# Expects the sorts to need no second copy of a list. Each thread has its own stack and tables, so
# the number of them is fixed.
set -e

folder=$(mktemp -d)
trap 'rm -rf "$folder"' EXIT

stet build trials/memory.stet -o "$folder/memory"
STET_CORES=4 "$folder/memory"
