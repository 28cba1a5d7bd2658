#!/bin/sh
# Adds the package to a new program, as a user would, and runs the README's example there.
set -e
package=$(pwd)
program=$(mktemp -d)
trap 'rm -rf "$program"' EXIT

cd "$program"
stet new . tool empty
stet add "$package" games/walls
sed -n '/^```stet/,/^```$/p' "$package/README.md" | grep -v '^```' > src/main.stet
stet run src/main.stet > printed
grep -qx '128 walls are legal' printed
test "$(grep -c 'delays runner 1 by 1$' printed)" = 16
test "$(tail -n 7 printed)" = "9 steps to go
8 steps to go
7 steps to go after 1 turn
The same key: false
The same key: true
0 turns to take back
The rules are 23533db0a165558f"

# A `proved require` on a `pub` function would have every user prove the package for their board.
stet prove > proved
if grep '^Proved' proved; then exit 1; fi
