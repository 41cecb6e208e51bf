#!/bin/sh
# Runs the README's example in a program of its own, which mustn't have to prove the package's
# claims again. It would if a `pub` function had a `proved require`.
set -eu
package=$PWD
folder=$(mktemp -d)
trap 'rm -rf "$folder"' EXIT

stet new "$folder/float" tool empty
cd "$folder/float"
stet add "$package" samba/floatlights
rm -f src/main.tests
sed -n '/^```stet/,/^```$/p' "$package/README.md" | grep -v '^```' > src/main.stet
test "$(stet run src/main.stet | tr '\n' ,)" = "1 dimmed,255,140,"
stet prove > "$folder/printed" 2>&1
cat "$folder/printed"
! grep -q '^Proved' "$folder/printed"
