#!/bin/sh
# Does what a new user does: adds the package to a program, pastes in README.md's examples, releases
# one and runs all. An importer proves the package's `proved require`s again, with fewer facts to
# go on, so the package's own gate can pass while no program that uses it can be released.
set -eu

package=$PWD
program=$(mktemp -d)
trap 'rm -rf "$program"' EXIT

# Prints the README's nth block of code.
block() { awk -v n="$1" '/^```/ { fences++; next } fences == 2 * n - 1' "$package/README.md"; }

cd "$program"
block 1 | sed 's|PATH/TO/TEXTFIT|"$1"|' | sh -eus "$package" >/dev/null
block 2 >src/main.stet
stet run src/main.stet >printed
block 3 | diff - printed
stet release
out/main >printed
block 3 | diff - printed

block 4 >src/main.stet
stet run src/main.stet >printed
block 5 | diff - printed

block 6 >src/main.stet
stet run src/main.stet >printed
block 7 | diff - printed
