#!/bin/sh
# Runs FASTA and saved genomes through the built package, on a real disk, and checks their time,
# memory and size. The benchmark checks each of its answers. slow/human_file.sh has a whole genome.
set -e

if [ ! -r /proc/self/status ]; then
  echo "it needs Linux's /proc" > "$SKIP_FILE"
  exit 0
fi

work=$(mktemp -d)
trap 'rm -rf "$work"' EXIT

stet build bench/files.stet -o "$work/files"
cd "$work"

# Runs a job, and sets `milliseconds`, `peak` and, for convert, `packed`.
run() {
  ./files "$@" > report
  echo "$*:" $(cat report)
  set -- $(cat report)
  milliseconds=$1 peak=$(($2 * 1024)) packed=$3
}

# A draft assembly goes from FASTA to a region of every contig in under 10 seconds.
run make masked 200000 1000 60
run convert
[ "$milliseconds" -lt 10000 ]

# Millions of short reads load as they were read. slow/loading.sh times that.
run make reads 2000000 22 0
run convert

# A chromosome on one line is never held as text.
run make masked 1 300000000 0
[ "$peak" -lt 150000000 ]
run read
[ "$peak" -lt 150000000 ]

run convert
[ "$(wc -c < genome.saved)" -le $((packed + packed / 100)) ]
run fetch
[ "$peak" -lt 8000000 ]
