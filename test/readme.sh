#!/bin/sh
# Does what a new user does: adds the package to a program, pastes in README.md's examples, releases
# one and runs all. An importer proves the package's `proved require`s again, with fewer facts to
# go on, so the package's own gate can pass while no program that uses it can be released.
set -eu

package=$PWD
program=$(mktemp -d)
trap 'rm -rf "$program"' EXIT

# Prints the README's nth block of code.
block() { awk -v n="$1" '/^```/ { fences++; next } fences == 2 * n - 1' "$package/README.md"; }

cd "$program"
stet new . tool empty >/dev/null
stet add "$package" local/textfit >/dev/null
block 1 >src/main.stet
stet release
out/main >printed
block 2 | diff - printed

block 3 >src/main.stet
stet run src/main.stet >printed
block 4 | diff - printed

block 5 >src/main.stet
stet run src/main.stet >printed
block 6 | diff - printed
