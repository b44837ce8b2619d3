#!/bin/sh
# Runs FASTA and saved genomes through the built package, on a real disk, and checks their time,
# memory and size. The benchmark checks each of its answers. slow/human_file.sh has a whole genome.
set -e

. test/common.sh
skip_without_proc status

stet build bench/files.stet -o "$work/files"
cd "$work"

# A draft assembly goes from FASTA to a region of every contig in under 10 seconds.
run ./files make masked 200000 1000 60
run ./files convert
[ "$milliseconds" -lt 10000 ]

# Millions of short reads load as they were read. slow/loading.sh times that.
run ./files make reads 2000000 22 0
run ./files convert

# A chromosome on one line is never held as text.
run ./files make masked 1 300000000 0
[ "$peak" -lt 150000000 ]
run ./files read
[ "$peak" -lt 150000000 ]

run ./files convert
[ "$(wc -c < genome.saved)" -le $((packed + packed / 100)) ]
run ./files fetch
[ "$peak" -lt 8000000 ]
