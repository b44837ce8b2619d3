#!/bin/sh
# Saves a genome of a human's size, and checks the file's size, the time and memory of a fetch, and
# that loading is no slower than reading FASTA. It needs 4 GB of disk and a quiet machine. Run it
# from the top of the package.
set -e

. test/common.sh

stet build bench/files.stet -o "$work/files"
cd "$work"

run ./files make masked 24 130000000 60
run ./files convert
[ "$(wc -c < genome.saved)" -le $((packed + packed / 100)) ]

run ./files fetch
[ "$milliseconds" -lt 20 ]
[ "$peak" -lt 8000000 ]

run ./files read
reading=$milliseconds
run ./files load
[ "$milliseconds" -le "$reading" ]
