#!/bin/sh
# Runs the real vector instructions, with and without AVX-512, on as many letters as the longest human
# chromosome. The benchmark checks each of its answers.
set -e

. test/common.sh

stet build bench/long_sequence.stet -o "$work/widest"
stet build bench/long_sequence.stet --no-avx512 -o "$work/narrow"
for kind in plain ambiguous noisy; do
  "$work/widest" 250 "$kind"
  "$work/narrow" 20 "$kind"
done
