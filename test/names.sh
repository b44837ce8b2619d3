#!/bin/sh
# Switches the names of large genomes in the built package, and checks the time and the memory. The
# benchmark checks each of its answers.
set -e

. test/common.sh
skip_without_proc status

stet build bench/names.stet -o "$work/names"
cd "$work"

# A copy of even one chromosome would add 4%.
run ./names human
[ "$milliseconds" -lt 50 ]
[ "$peak" -le $((held + held / 50)) ]

run ./names draft
[ "$milliseconds" -lt 1000 ]

# No switch can replace more names than this one does.
run ./names every
[ "$milliseconds" -lt 20000 ]
