#!/bin/sh
# Calls the package from C, on a thread that has just the stack that README.md gives.
set -e

folder=$(mktemp -d)
trap 'rm -rf "$folder"' EXIT

kib=$(sed -n 's/.*Up to about \([0-9]*\) KB of that is on each thread.*/\1/p' README.md)
test -n "$kib"

built=$folder/built
stet build trials/stack.stet --lib c -o "$built"
cc -O2 -iquote "$built" trials/stack.c "$built/stack_rt.c" "$built/libstack.a" -pthread \
  -o "$folder/host"

STET_CORES=4 "$folder/host" "$kib"
