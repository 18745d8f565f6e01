#!/bin/sh
# Adds the package to a new program, and limits the warning that its author is given. The guards
# that stay are those whose proofs need a sum or a bit trick. proved.stet shows that none can fail.
set -e

package=$PWD
folder=$(mktemp -d)
trap 'rm -rf "$folder"' EXIT

cd "$folder"
stet new app tool empty > /dev/null
cd app
stet add "$package" local/lanesort > ../told 2>&1
cat ../told

if grep -q 'of `panic`' ../told; then exit 1; fi
guards=$(sed -n 's/.* has \([0-9]*\) unproved guard.*/\1/p' ../told)
test "$guards" -le 16
