#!/bin/sh
# Expects a bad list of ranks to stop a program that has added the package, and to say why.
set -e

package=$PWD
folder=$(mktemp -d)
trap 'rm -rf "$folder"' EXIT

cd "$folder"
stet new app tool empty > /dev/null
cd app
stet add "$package" local/lanesort > /dev/null 2>&1

for module in lanesort lanesort/one_core; do
  cat > src/main.stet <<END
import local/$module as sorter

fn main() {
  var keys: List<Int> = [3, 1, 2]
  sorter.sort_at(edit keys, Env.args().filter_map(word => word.to_int()))
}
END

  stet build > ../told 2>&1 || { cat ../told; exit 1; }
  status=0
  tmp/main 1 1 0 2> ../said || status=$?
  test "$status" -eq 101
  grep "the ranks must be in order, and among the keys" ../said
done
