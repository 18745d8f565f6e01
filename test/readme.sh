#!/bin/sh
# Runs each example of README.md in a program that has added the package. It has to print what the
# comments beside its `Console.print`s say.
set -e

package=$PWD
folder=$(mktemp -d)
trap 'rm -rf "$folder"' EXIT

cd "$folder"
awk '/^```stet/ { file = "example" ++count; next } /^```/ { file = "" } file { print > file }' \
  "$package/README.md"
test -f example4

stet new app tool empty > /dev/null
cd app
stet add "$package" local/lanesort > /dev/null 2>&1
for example in ../example*; do
  cp "$example" src/main.stet
  stet run src/main.stet > ../printed
  sed -n 's|.*Console.print(.*  // ||p' "$example" | diff - ../printed
done
