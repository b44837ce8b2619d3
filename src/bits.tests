import random

test byte_size {
  0  => 0
  1  => 8
  64 => 8
  65 => 16
}

// The bits start out set, since `find` mustn't depend on what was there.
pub fn matching(text: [u8], is_wanted: fn(u8) -> Bool) -> List<u8> {
  var found = List.filled(byte_size(text.size), u8(0xff))
  find(text, edit found, is_wanted)
  found
}

test "matching sets the bits of the bytes that pass, and leaves the padding clear" {
  size = each(0..200)
  text = List.filled_by(size, at => u8(at * at % 7))
  found = matching(text, byte => byte < 2)
  expect found.size == byte_size(size)
  for at in 0..8 * found.size { expect has(found, at) == (at < size and text[at] < 2) }
}

test "a run is counted once, even if it crosses words" {
  expect run_count([]) == 0
  expect run_count(matching("x.x.xx", byte => byte == 'x')) == 3
  expect run_count(matching("x".repeat(200), byte => byte == 'x')) == 1
  expect run_count(matching(".".repeat(64) + "x.x", byte => byte == 'x')) == 2
}

fn as_list(bits: [u8]) -> List<Bool> { List.filled_by(8 * bits.size, at => has(bits, at)) }

// Returns the bits of a string that has `part` at `at`, with set bits before it and none after.
fn placed(part: [Bool], at: Size) -> List<Bool> {
  var all = List.filled(at, true) + part
  all.grow_to(8 * byte_size(all.size), false)
  all
}

type BitCount = Int where 0 <= it <= 700

// The source ends with the last word that's copied, so reading too far would panic.
fn check_transfers(seed: u8, start: Size, count: Size, at: Size) {
  var rng = random.new(seed)
  from = rng.bytes(byte_size(start + count))
  part = as_list(from)[start..start + count].list()
  target = matching(List.filled_by(at + count, i => u8(Int(i < at))), byte => byte == 1)

  var forward = copy target
  transfer(from, start, count, edit forward, at)
  expect as_list(forward) == placed(part, at)

  var backward = copy target
  transfer_mirrored(from, start, count, edit backward, at)
  expect as_list(backward) == placed(part.reversed(), at)
}

test "bits are copied between any two positions" (seed: u8, start: u8, count: BitCount, at: u8) {
  check_transfers(seed, start, count, at)
}

test "bits are copied to and from the edges of words" {
  check_transfers(
    1,
    each(0, 1, 63, 64),
    each(0, 1, 63, 64, 65, 127, 128, 129, 640),
    each(0, 1, 63, 64),
  )
}

expect reverse_pairs(0b11_10_01) == 0b01_10_11 << 58

test "fill changes just the bits in its range" (start: u8, count: BitCount, is_set: Bool) {
  end = Int(start) + count
  var bits = List.filled(byte_size(end), if is_set { u8(0) } else { 0xff })
  fill(edit bits, start, end, is_set)
  expect as_list(bits) == List.filled_by(8 * bits.size, at => (start <= at < end) == is_set)
}

test "distance_to_set finds the first set bit from a position on" (bits: List<u8>, start: u8) {
  expect distance_to_set(bits, start).map(distance => start + distance)
    == List.filled_by(8 * bits.size, at => at >= start and has(bits, at)).find(true)
}
