#!/bin/sh
# Adds the package to a new program, and limits the warning that its author is given. The guards
# that stay are those whose proofs need a sum or a bit trick. proved.stet shows that none can fail.
# The one call of `panic` refuses a bad list of ranks.
set -e

package=$PWD
folder=$(mktemp -d)
trap 'rm -rf "$folder"' EXIT

cd "$folder"
stet new app tool empty > /dev/null
cd app
stet add "$package" local/lanesort > ../told 2>&1
cat ../told

grep -q 'has 1 call of `panic` and' ../told
guards=$(sed -n 's/.* and \([0-9]*\) unproved guard.*/\1/p' ../told)
test "$guards" -le 16
