#!/bin/sh
# Calls the package from JavaScript, in the kind of build that README.md advises.
set -e

if ! command -v node > /dev/null; then
  echo "it needs node" > "$SKIP_FILE"
  exit 0
fi

package=$PWD
folder=$(mktemp -d)
trap 'rm -rf "$folder"' EXIT

kind=$(sed -n 's/.*From JavaScript, build with `--lib \([a-z]*\)`.*/\1/p' README.md)
test -n "$kind" || { echo "README.md advises no build"; exit 1; }

build() {
  stet build "$1" --lib "$kind" -o "$2" > "$folder/told" 2>&1 || { cat "$folder/told"; exit 1; }
  if grep 'failed its own check' "$folder/told"; then exit 1; fi
}

cd "$folder"
stet new floats package empty > /dev/null
cd floats
stet add "$package" local/lanesort > /dev/null 2>&1
cat > floats.stet <<'END'
import local/lanesort

export fn sort(edit keys: [F64]) { lanesort.sort(edit keys) }
END

build floats.stet dist
node --input-type=module <<'END'
import assert from "node:assert";
import { sort } from "./dist/index.js";

const keys = Float64Array.from({ length: 3_000_000 }, (_, at) => Math.sin(at * at));
const expected = keys.slice().sort();
sort(keys);
assert(keys.every((key, at) => key === expected[at]));
END

# Every type of key and choice has to work there too, within the engine's small stack.
cd "$package"
build trials/stack.stet "$folder/stack"
cd "$folder"
node --input-type=module <<'END'
import assert from "node:assert";
import { trySorts } from "./stack/index.js";

assert(trySorts());
END
