#!/bin/sh
# Builds the demo as README.md says to, and compares what it prints.
set -e

folder=$(mktemp -d)
trap 'rm -rf "$folder"' EXIT

stet build demo/main.stet -o "$folder/demo"
"$folder/demo" > "$folder/printed"
diff - "$folder/printed" <<END
fastest: request 832790, 3.24 ms
fastest: request 208043, 3.29 ms
fastest: request 216104, 3.71 ms
p50: request 362671, 40.00 ms
p99: request 158628, 130.45 ms
slowest: request 969908, 426.10 ms
unanswered: 989
END
