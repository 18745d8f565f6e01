#!/bin/sh
# Builds a program that has added the package, and expects no warning. The package's own callers
# can't show that, since its `allow` notes cover them.
set -e

package=$PWD
folder=$(mktemp -d)
trap 'rm -rf "$folder"' EXIT

cd "$folder"
stet new app tool empty > /dev/null
cd app
stet add "$package" local/lanesort > /dev/null 2>&1

build_without_warning() {
  stet build > ../told 2>&1 || { cat ../told; exit 1; }
  if grep -i warning ../told; then exit 1; fi
}

cat > src/main.stet <<'END'
import local/lanesort

fn place(edit keys: List<Int>, ranks: List<Int>) { lanesort.sort_at(edit keys, ranks) }

fn main() {
  var keys = List.filled_by(1000, at => at * 37 % 1000)
  ranks = Env.args().filter_map(word => word.to_int())
  place(edit keys, ranks)
  Console.print("{ranks.map(rank => keys[rank])}")
}
END

build_without_warning
test "$(tmp/main 500 900 990 999)" = "[500, 900, 990, 999]"
status=0
tmp/main 900 500 2> /dev/null || status=$?
test "$status" -eq 101
