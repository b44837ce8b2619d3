#!/bin/sh
# Checks that opening and loading a saved genome takes no longer than reading its FASTA, by the
# medians of runs side by side. It needs four cores and a quiet machine, so it can't share one with
# the gate's scripts. Run it from the top of the package.
set -e

. test/common.sh

stet build bench/files.stet -o "$work/files"
cd "$work"
export STET_CORES=4

# Prints the median of one figure in a file of nine reports.
median() { sed -n "s/^$1=//p" "$2" | sort -n | sed -n 5p; }

slower=0

# Takes a kind of genome, its number of sequences, their size and a line's. Sets loading's `peak`.
compare() {
  ./files make "$@" > /dev/null
  ./files convert > /dev/null  # This checks that what's loaded equals what was read.
  rm -f reads loads
  for _ in 1 2 3 4 5 6 7 8 9; do
    ./files read >> reads
    ./files load >> loads
  done

  reading=$(median milliseconds reads) loading=$(median milliseconds loads)
  peak=$(median peak loads)
  echo "$*: read in $reading ms, and loaded in $loading ms and $peak bytes"
  [ "$loading" -le "$reading" ] || slower=$((slower + 1))
}

compare reads 2000000 22 0
compare reads 5000000 150 0
[ "$peak" -le 1600000000 ]

# Work that's done for each sequence shows at one end of these, and for each letter at the other.
compare plain 1000000 0 60
for kind in plain masked noisier; do
  for shape in '1000000 22' '1000000 150' '1000000 300' '200000 1000' '5000 40000' '4 50000000'; do
    compare $kind $shape 60
  done
done

echo "$slower loaded more slowly"
[ "$slower" -eq 0 ]
