#!/bin/sh
# Saves a genome of a human's size, and checks the file's size, the time and memory of a fetch, and
# that loading is no slower than reading FASTA. It needs 4 GB of disk and a quiet machine. Run it
# from the top of the package.
set -e

work=$(mktemp -d)
trap 'rm -rf "$work"' EXIT

stet build bench/files.stet -o "$work/files"
cd "$work"

# Runs a job, and sets `milliseconds`, `peak` and, for convert, `packed`.
run() {
  ./files "$@" > report
  echo "$*:" $(cat report)
  set -- $(cat report)
  milliseconds=$1 peak=$(($2 * 1024)) packed=$3
}

run make masked 24 130000000 60
run convert
[ "$(wc -c < genome.saved)" -le $((packed + packed / 100)) ]

run fetch
[ "$milliseconds" -lt 20 ]
[ "$peak" -lt 8000000 ]

run read
reading=$milliseconds
run load
[ "$milliseconds" -le "$reading" ]
