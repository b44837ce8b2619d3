test byte_size {
  0  => 0
  1  => 8
  64 => 8
  65 => 16
}

test "matching sets the bits of the bytes that pass, and leaves the padding clear" {
  size = each(0..200)
  text = List.filled_by(size, at => u8(at * at % 7))
  found = matching(text, byte => byte < 2)
  expect found.size == byte_size(size)
  for at in 0..8 * found.size { expect has(found, at) == (at < size and text[at] < 2) }
}

test "a run is counted once, even if it crosses words" {
  expect run_count([]) == 0
  expect run_count(matching("x.x.xx", byte => byte == 'x')) == 3
  expect run_count(matching("x".repeat(200), byte => byte == 'x')) == 1
  expect run_count(matching(".".repeat(64) + "x.x", byte => byte == 'x')) == 2
}
