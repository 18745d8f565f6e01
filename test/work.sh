#!/bin/sh
# Runs input that's built to be slow through the optimized code, on several cores.
set -e

folder=$(mktemp -d)
trap 'rm -rf "$folder"' EXIT

stet build trials/work.stet -o "$folder/work"
"$folder/work"
