#!/bin/sh
# Calls the package from C, on a thread that has just the stack that README.md gives.
set -e

folder=$(mktemp -d)
trap 'rm -rf "$folder"' EXIT

mib=$(sed -n 's/.*Give the calling thread \([0-9]*\) MiB of stack.*/\1/p' README.md)
test -n "$mib"
kib=$((mib * 1024))

built=$folder/built
stet build trials/stack.stet --lib c -o "$built"
cc -O2 -iquote "$built" trials/stack.c "$built/stack_rt.c" "$built/libstack.a" -pthread \
  -o "$folder/host"

# The header says what the frames take, for all eleven types of key, apart from recursion.
frames=$(sed -n 's/^#define stack_stet_stack //p' "$built/stack.h")
test "$frames" -le $((kib * 1024 / 2)) || { echo "the frames alone take $frames bytes"; exit 1; }

STET_CORES=4 "$folder/host" "$kib"

# Half of it has to be enough, so that there's room to spare.
for cores in 1 4; do STET_CORES=$cores "$folder/host" $((kib / 2)); done
