#!/bin/sh
# Runs a tenth of a day's work with and without AVX-512, and on one core. The digests of its answers
# are those that the package gave before it was tuned.
set -e

. test/common.sh

stet build bench/day.stet -o "$work/widest"
stet build bench/day.stet --no-avx512 -o "$work/narrow"
cat > "$work/expected" <<END
pack lines: 671b68c1cc973f88
read regions: 81ccb9b26012fda7
extract regions: 2393ed8c888180fc
look up letters: 4300ba67b90c14d8
join transcripts: 69aacd48cb29dd5e
opposite chromosomes: c2030971b33b341b
cut and join: ca0650a8b7b0d8c5
rebuild with changes: d3ab64c1d23eb97c
unpack chromosomes: c7fa809a09fd3ef3
pack reads: 00000000026b523c
opposite reads, as text: dc71cc8be4bcbb21
in all: 310000000 letters
END

check() {
  "$@" 10 > "$work/report"
  sed -E 's/ +[0-9.]+ s +/: /' "$work/report" | diff "$work/expected" -
}

check "$work/widest"
check "$work/narrow"
check env STET_CORES=1 "$work/widest"
