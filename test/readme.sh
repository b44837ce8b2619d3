#!/bin/sh
# Follows the README's example in a new program, and checks that it prints what the README shows.
set -e

. test/common.sh

readme=$(pwd)/README.md

# Prints one of the README's blocks of code, counting from 1.
block() { awk -v wanted="$1" '/^```/ { fences++; next } fences == 2 * wanted - 1' "$readme"; }

ln -s "$(pwd)" "$work/twobit"
cd "$work"
eval "$(block 1)"
block 2 > toy.fa
block 3 > src/main.stet
eval "$(block 4)"

# The program is run again, to have its output apart from the other commands'.
stet run > "$work/printed"
block 5 | diff - "$work/printed"
