#!/bin/sh
# Changes a large FASTA file while the built package reads it from a real disk, and reads a real pipe.
set -e

. test/common.sh
skip_without_proc io

stet build tests/programs/changing_fasta.stet -o "$work/changing_fasta"
cd "$work"

# Its time is long ago, so that a write changes that however coarse the disk's clock is.
make_large_file() {
  { echo '>chr1'; yes "$(printf '%060d' 0 | tr 0 A)" | head -n 5000000; } > in.fa
  touch -t 202001010000 in.fa
}

# Takes what a read has to print, and then any change to make during it.
expect() {
  found=$(echo $(./changing_fasta $2))
  echo "${2:-no change}: $found"
  [ "$found" = "$1" ]
}

make_large_file
expect 'changed refused' grow
expect 'chr1 306000000 AAAA..AAAA 306000000'

make_large_file
expect 'changed refused' overwrite
expect 'chr1 300000000 CAAA..AAAC 299999998'

make_large_file
expect 'changed refused' cut

printf '>chr1\nCC\n' > other.fa
for change in rename delete replace; do
  make_large_file
  expect 'changed chr1 300000000 AAAA..AAAA 300000000' $change
done

printf '>a\nAC' > in.fa
expect 'a 2 AC..AC 1'

rm in.fa
mkfifo in.fa
{ printf '>a\nAC'; sleep 1; printf 'GT\n'; } > in.fa &
expect 'a 4 ACGT..ACGT 1'
wait
