#!/bin/sh
# Runs the README's examples in a program of its own, which mustn't have to prove the package's
# claims again. It would if a `pub` function had a `proved require`.
set -eu
package=$PWD
folder=$(mktemp -d)
trap 'rm -rf "$folder"' EXIT

stet new "$folder/float" tool empty
cd "$folder/float"
stet add "$package" samba/floatlights
rm -f src/main.tests

# Takes an example's number, and the lines that it should print.
try_example() {
  awk -v wanted="$1" '/^```/ { inside = /^```stet/ && ++number == wanted; next } inside' \
    "$package/README.md" > src/main.stet
  test "$(stet run src/main.stet | tr '\n' ,)" = "$2"
  stet prove > "$folder/printed" 2>&1
  cat "$folder/printed"
  if grep -q '^Proved' "$folder/printed"; then exit 1; fi
}

try_example 1 "1 dimmed,255,140,"
try_example 2 "[65536, 40607],[56798, 49152],0 below,"
try_example 3 "25958,35958,45958,51915,25958,"
