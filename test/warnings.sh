#!/bin/sh
# Builds a program that has added the package, and expects no warning. The package's own callers
# can't show that, since its `allow` notes cover them.
set -e

package=$PWD
folder=$(mktemp -d)
trap 'rm -rf "$folder"' EXIT

cd "$folder"
stet new app tool empty > /dev/null
cd app
stet add "$package" local/lanesort > /dev/null 2>&1

build_without_warning() {
  stet build > ../told 2>&1 || { cat ../told; exit 1; }
  if grep -i warning ../told; then exit 1; fi
}

cat > src/main.stet <<'END'
import local/lanesort

fn place(edit keys: List<Int>, ranks: List<Int>) { lanesort.sort_at(edit keys, ranks) }

fn main() {
  var keys = List.filled_by(1000, at => at * 37 % 1000)
  ranks = Env.args().filter_map(word => word.to_int())
  place(edit keys, ranks)
  Console.print("{ranks.map(rank => keys[rank])}")
}
END

build_without_warning
test "$(tmp/main 500 900 990 999)" = "[500, 900, 990, 999]"
status=0
tmp/main 900 500 2> /dev/null || status=$?
test "$status" -eq 101

# Every call, in a loop, with arguments of which the compiler knows nothing. No call follows
# another, whose check would then stand in for its own.
cat > ../calls <<'END'

fn call_each(
  edit keys: [F64],
  edit rows: [u32],
  requests: [(Size, Size, List<Int>)],
  direction: sorter.Direction,
  ties: sorter.Ties,
) {
  for turn, (from, to, ranks) in requests {
    match turn {
      0 => sorter.sort(edit keys, direction)
      1 => sorter.sort_first(edit keys, to, direction)
      2 => sorter.sort_smallest(edit keys, to)
      3 => sorter.sort_ranks(edit keys, from, to, direction)
      4 => sorter.sort_at(edit keys, ranks, direction)
      5 => sorter.sort_indexed(edit keys, edit rows, direction, ties)
      6 => sorter.sort_first_indexed(edit keys, edit rows, to, direction, ties)
      7 => sorter.sort_smallest_indexed(edit keys, edit rows, to)
      8 => sorter.sort_ranks_indexed(edit keys, edit rows, from, to, direction, ties)
      else => sorter.sort_at_indexed(edit keys, edit rows, ranks, direction, ties)
    }
  }
}

fn main() {
  numbers = Env.args().filter_map(word => word.to_int())
  var keys = numbers.map(F64), rows = numbers.filter_map(number => u32.of(number))
  requests = numbers.map(number => (Size(number), Size(number % 7), numbers))
  for direction in sorter.Direction.all {
    for ties in sorter.Ties.all { call_each(edit keys, edit rows, requests, direction, ties) }
  }
}
END

calls=$(sed -n 's/^pub fn \([a-z_]*\).*/\1/p' "$package/lanesort.stet" "$package/one_core.stet")
for call in $calls; do
  grep -q "sorter.$call(" ../calls || { echo "$call isn't tried"; exit 1; }
done

for module in lanesort lanesort/one_core; do
  echo "import local/$module as sorter" | cat - ../calls > src/main.stet
  build_without_warning
done
