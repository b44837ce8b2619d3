#!/bin/sh
# Checks the memory that kept sequences really take, as a percentage of what `storage()` says. The
# allocator rounds small lists up the most.
set -e

. test/common.sh
skip_without_proc status

stet build bench/memory.stet -o "$work/memory"
check_way() {
  percent=$("$work/memory" "$1" "$2")
  echo "$1, $2 letters: $percent%"
  [ "$percent" -le "$3" ]
}

check() {
  for way in pack lines extract join; do check_way "$way" "$1" "$2"; done
}

# A read of 150 bases has 40 bytes of codes, inside a Sequence of 48.
check 150 125
check 2000 150
check 100000 125
check 18000000 125
check 140000000 125

# The caller's scratch space, which the allocator keeps, makes up 17 of these points.
check_way reused 140000000 135
