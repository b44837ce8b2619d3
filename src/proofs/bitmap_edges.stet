part of bitmap_edges

// Says that a word, which isn't the first, has no edge.
spec fn is_level(bitmap: [u8], word: Int) -> Bool {
  opaque

  word > 0 and every i in 64 * word..64 * word + 64 { bit(bitmap, i) == bit(bitmap, i - 1) }
}

proof fn word_is_level(bitmap: [u8], word: Int) {
  require 0 < word < bitmap.size / 8

  spec (own, previous) = (bitmap.load_le64(8 * word), bitmap.load_le64(8 * word - 8))
  claim bits.changes(own, previous) != 0 or is_level(bitmap, word)

  bits.loaded_bits(bitmap, 8 * word)
  bits.loaded_bits(bitmap, 8 * word - 8)
}

proof fn no_edges_between(picture: [u8], was_marked: Bool, at: Int, from: Int, to: Int) {
  require 0 <= from <= to, every i in from..to { not is_edge(picture, was_marked, i) }

  claim edges_before(picture, was_marked, at, to) == edges_before(picture, was_marked, at, from)
}

proof fn level_words_add_nothing(bitmap: [u8], was_marked: Bool, at: Int, from: Int, to: Int) {
  require 0 <= from <= to, every word in from..to { is_level(bitmap, word) }

  claim edges_before(bitmap, was_marked, at, 64 * to)
    == edges_before(bitmap, was_marked, at, 64 * from)

  prove every i in 64 * from..64 * to { not is_edge(bitmap, was_marked, i) } by {
    unfold is_level(bitmap, i / 64)
  }

  no_edges_between(bitmap, was_marked, at, 64 * from, 64 * to)
}

proof fn edges_fit(picture: [u8], was_marked: Bool, at: Int, end: Int) {
  require 0 < end <= 8 * picture.size

  claim edges_before(picture, was_marked, at, end).size
    <= 2 * runs_before(picture, 8 * picture.size) + 1

  runs_have_two_edges(picture, was_marked, at, end)
}

proof fn padding_ends_a_run(earlier: [u16], bitmap: [u8], at: Int, count: Int) {
  require rises_below(earlier, at),
    at >= 0,
    count >= 0,
    at + count <= block_size,
    is_padded(bitmap, count)

  spec edges = earlier + edges_before(bitmap, earlier.size % 2 == 1, at, count)
  spec all = earlier + edges_before(bitmap, earlier.size % 2 == 1, at, 8 * bitmap.size)
  claim all == edges or all == edges + [u16(at + count)]
  claim edges.size == 0 or edges[edges.size - 1] < at + count

  if count < 8 * bitmap.size {
    no_edges_between(bitmap, earlier.size % 2 == 1, at, count + 1, 8 * bitmap.size)
  }
}
