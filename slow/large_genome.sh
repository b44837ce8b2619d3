#!/bin/sh
# Runs the benchmark on more than 2^32 letters, which is more than a human genome has. It needs about
# 14 GB of memory. Run it from the top of the package.
set -e

. test/common.sh

stet build bench/long_sequence.stet -o "$work/bench"
"$work/bench" 4400 ambiguous
