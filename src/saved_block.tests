import random
import ../tests/samples { Cut, Sample, Style, between, every_byte, letters_in }
import ../twobit { pack }

fn unpacked(saved: [u8], size: Offset, start: Offset, end: Offset) -> List<u8>? {
  var text = List.filled(end - start, u8(0))
  if unpack(saved, size, start, edit text) { text } else { none }
}

test "any part of any block reads back" (sample: Sample, a: Cut, b: Cut) {
  text = sample.letters()
  sequence = pack(text)
  for index, block in text.chunks(block_size).list() {
    saved = sequence.block_to_save(index)
    (start, end) = between(a, b, block.size)
    expect unpacked(saved, block.size, 0, block.size) == block.list()
    expect unpacked(saved, block.size, start, end) == block[start..end].list()
  }
}

test "a block with a bitmap for every byte reads back, and isn't over the largest size" {
  var rng = random.new(1)
  text = each(copy every_byte, rng.bytes(block_size))
  saved = pack(text).block_to_save(0)
  expect saved.size <= largest_size
  expect unpacked(saved, text.size, 0, text.size) == text
}

test "a block whose records can't be followed is refused" {
  codes = List.filled(8, u8(0))
  run: List<u8> = ['N', 0x80, 4, 0x80, 1, 0, 3, 0]
  expect unpacked(codes + run, 4, 0, 4) == "ANNA".bytes.list()
  expect unpacked(codes[..7], 4, 0, 4) is none

  broken: List<List<u8>> = [
    run[..7].list(),
    run + run,
    ['N', 0x80, 4, 0x80, 3, 0, 1, 0],     // The run ends before it starts.
    ['N', 0x80, 4, 0x80, 1, 0, 1, 0x80],  // It ends past any block.
    ['N', 0x80, 2, 0x80, 1, 0],           // It has no end.
    ['N', 0x80, 1, 0x80, 1],              // It has half an edge.
    ['N', 0x81, 4, 0x80, 1, 0, 3, 0],     // The bitmap is too short.
  ]

  expect unpacked(codes + each(broken), 4, 0, 4) is none
}

test "the record of lowercase has to come first, though its header has a later letter than N" {
  codes = List.filled(8, u8(0))
  lowercase: List<u8> = ['a', 0x80, 4, 0x80, 0, 0, 2, 0]
  unknown: List<u8> = ['N', 0x80, 4, 0x80, 1, 0, 3, 0]
  expect unpacked(codes + lowercase + unknown, 4, 0, 4) == "anNA".bytes.list()
  expect unpacked(codes + unknown + lowercase, 4, 0, 4) is none
  expect unpacked(codes + lowercase + lowercase, 4, 0, 4) is none
}

test "a forged block is refused, or gives the same letters however it's read" (seed: u32) {
  var rng = random.new(seed)
  for style in Style.all {
    size = rng.between(1, 700)
    var saved = pack(letters_in(style, size, edit rng)).block_to_save(0)
    for _ in 0..rng.between(1, 3) {
      saved[rng.between(codes_size(size) - 1, saved.size - 1)] = u8(rng.below(256))
    }

    start = rng.below(size)
    expect unpacked(saved, size, start, size)
      == unpacked(saved, size, 0, size).map(whole => whole[start..].list())
  }
}
