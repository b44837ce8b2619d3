#!/bin/sh
# Switches the names of large genomes in the built package, and checks the time and the memory. The
# benchmark checks each of its answers.
set -e

if [ ! -r /proc/self/status ]; then
  echo "it needs Linux's /proc" > "$SKIP_FILE"
  exit 0
fi

work=$(mktemp -d)
trap 'rm -rf "$work"' EXIT

stet build bench/names.stet -o "$work/names"

# Runs a job, and sets `milliseconds`, `held` and `peak`.
run() {
  "$work/names" "$1" > "$work/report"
  echo "$1:" $(cat "$work/report")
  set -- $(cat "$work/report")
  milliseconds=$1 held=$2 peak=$3
}

# A copy of even one chromosome would add 4%.
run human
[ "$milliseconds" -lt 50 ]
[ "$peak" -le $((held + held / 50)) ]

run draft
[ "$milliseconds" -lt 1000 ]

# No switch can replace more names than this one does.
run every
[ "$milliseconds" -lt 20000 ]
