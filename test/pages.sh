#!/bin/sh
# Checks pages and percentiles of 3 million rows with ties by index, in both modules.
set -e

folder=$(mktemp -d)
trap 'rm -rf "$folder"' EXIT

stet build trials/pages.stet -o "$folder/pages"
"$folder/pages"
