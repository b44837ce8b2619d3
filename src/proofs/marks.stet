part of marks

// Says that a word, which isn't the first, has no edge.
spec fn is_level(bitmap: [u8], word: Int) -> Bool {
  opaque

  word > 0 and every i in 64 * word..64 * word + 64 { bit(bitmap, i) == bit(bitmap, i - 1) }
}

proof fn word_is_level(bitmap: [u8], word: Int) {
  require 0 < word < bitmap.size / 8

  spec (own, previous) = (bitmap.load_le64(8 * word), bitmap.load_le64(8 * word - 8))
  claim bits.changes(own, previous) != 0 or is_level(bitmap, word)

  bits.loaded_bits(bitmap, 8 * word)
  bits.loaded_bits(bitmap, 8 * word - 8)
}

pub proof fn no_edges_between(picture: [u8], was_marked: Bool, at: Int, from: Int, to: Int) {
  require 0 <= from <= to, every i in from..to { not is_edge(picture, was_marked, i) }

  claim edges_before(picture, was_marked, at, to) == edges_before(picture, was_marked, at, from)
}

proof fn level_words_add_nothing(bitmap: [u8], was_marked: Bool, at: Int, from: Int, to: Int) {
  require 0 <= from <= to, every word in from..to { is_level(bitmap, word) }

  claim edges_before(bitmap, was_marked, at, 64 * to)
    == edges_before(bitmap, was_marked, at, 64 * from)

  prove every i in 64 * from..64 * to { not is_edge(bitmap, was_marked, i) } by {
    unfold is_level(bitmap, i / 64)
  }

  no_edges_between(bitmap, was_marked, at, 64 * from, 64 * to)
}

// `word` has the edges from `position` on, and `next` is its first from `done` on, or 64.
pub proof fn next_edge(
  picture: [u8],
  was_marked: Bool,
  at: Int,
  position: Int,
  word: u64,
  done: Int,
  next: Int,
) {
  require at >= 0, position >= 0, at + position <= block_size, 0 <= done <= next <= 64
  require every k in 0..64 {
    has_bit(word, k) == is_edge(picture, was_marked, position + k)
  }

  require next == 64 or has_bit(word, next), every k in done..next { not has_bit(word, k) }

  spec earlier = edges_before(picture, was_marked, at, position + done)
  claim edges_before(picture, was_marked, at, position + min(next + 1, 64))
    == if next == 64 { earlier } else { earlier + [u16(at + position + next)] }

  prove every i in position + done..position + next { not is_edge(picture, was_marked, i) }
}

pub proof fn runs_have_two_edges(picture: [u8], was_marked: Bool, at: Int, end: Int) {
  require end > 0

  claim edges_before(picture, was_marked, at, end).size
    == 2 * runs_before(picture, end)
      - Int(bit(picture, end - 1))
      + if not was_marked { 0 } else if bit(picture, 0) { -1 } else { 1 }

  if end > 1 { runs_have_two_edges(picture, was_marked, at, end - 1) }
}

proof fn edges_fit(picture: [u8], was_marked: Bool, at: Int, end: Int) {
  require 0 < end <= 8 * picture.size

  claim edges_before(picture, was_marked, at, end).size
    <= 2 * runs_before(picture, 8 * picture.size) + 1

  runs_have_two_edges(picture, was_marked, at, end)
}

proof fn edges_go_on(earlier: [u16], picture: [u8], at: Int, end: Int) {
  require rises_below(earlier, at), at >= 0, end >= 0, at + end <= 65_536
  decreases end

  spec edges = earlier + edges_before(picture, earlier.size % 2 == 1, at, end)
  claim goes_on_from(earlier, edges, at, at + end)
  claim (edges.size % 2 == 1)
    == if end == 0 { earlier.size % 2 == 1 } else { bit(picture, end - 1) }
  claim every i in at..at + end { covers(edges, i) == bit(picture, i - at) }

  if end > 0 { edges_go_on(earlier, picture, at, end - 1) }
}

proof fn padding_ends_a_run(earlier: [u16], bitmap: [u8], at: Int, count: Int) {
  require rises_below(earlier, at),
    at >= 0,
    count >= 0,
    at + count <= block_size,
    is_padded(bitmap, count)

  spec edges = earlier + edges_before(bitmap, earlier.size % 2 == 1, at, count)
  spec all = earlier + edges_before(bitmap, earlier.size % 2 == 1, at, 8 * bitmap.size)
  claim all == edges or all == edges + [u16(at + count)]
  claim edges.size == 0 or edges[edges.size - 1] < at + count

  if count < 8 * bitmap.size {
    no_edges_between(bitmap, earlier.size % 2 == 1, at, count + 1, 8 * bitmap.size)
  }
}

pub proof fn edges_are_right(picture: [u8], size: Int) {
  require 0 <= size <= block_size, is_padded(picture, size)

  spec edges = edges_of(picture, size)
  claim are_whole(edges, size) and edges.size == 2 * runs_before(picture, size)
  claim every i in 0..block_size { covers(edges, i) == bit(picture, i) }
  claim runs_before(picture, size) == runs_before(picture, 8 * picture.size)
  claim (edges.size == 0) == every i in 0..size { not bit(picture, i) }

  edges_go_on([], picture, 0, size + 1)
  runs_have_two_edges(picture, false, 0, size + 1)
  bits.runs_grow(picture, 0, size)
}

proof fn full_block_has_one_run(picture: [u8], size: Int) {
  require 0 <= size <= block_size, is_padded(picture, size)

  claim (suits_runs(picture, size) and edges_of(picture, size) == [0, block_size])
    == every i in 0..block_size { bit(picture, i) }

  edges_are_right(picture, size)
}

// Says that one of the first `count` runs has a position in this eighth.
spec fn is_met(edges: [u16], count: Int, eighth: Int) -> Bool {
  require 2 * count <= edges.size

  any run in 0..count {
    edges[2 * run] / 4096 <= eighth <= (edges[2 * run + 1] - 1) / 4096
  }
}

proof fn meeting_is_touching(edges: [u16], picture: [u8], size: Int, eighth: Int) {
  require 0 <= eighth < 8, size <= block_size, are_whole(edges, size)
  require every i in 0..block_size { covers(edges, i) == bit(picture, i) }

  claim is_met(edges, edges.size / 2, eighth) == touches(picture, eighth)

  prove every run in 0..edges.size / 2 {
    if edges[2 * run] / 4096 <= eighth <= (edges[2 * run + 1] - 1) / 4096 {
      touches(picture, eighth)
    }
  } by {
    spec at = max(Int(edges[2 * run]), 4096 * eighth)
    runs.rank_is(edges, at, 2 * run + 1)
  }
}

pub proof fn edges_read_back(bytes: [u8], at: Int, edges: [u16]) {
  require appears_at(bytes, bytes_of(edges), at)

  claim every i in 0..edges.size { runs.u16_at(bytes, at + 2 * i) == edges[i] }
}

pub proof fn stores_one_picture(a: [u8], b: [u8], size: Int, at: Int) {
  require 0 <= at < size <= block_size, is_padded(a, size), is_padded(b, size)
  require suits_runs(a, size) == suits_runs(b, size), stored(a, size) == stored(b, size)

  claim bit(a, at) == bit(b, at)

  if suits_runs(a, size) {
    edges_are_right(a, size)
    edges_are_right(b, size)
    edges_read_back(stored(a, size), 0, edges_of(a, size))
    edges_read_back(stored(a, size), 0, edges_of(b, size))
  }
}

pub proof fn adds_edge_bytes(edges: [u16], edge: u16) {
  claim bytes_of(edges + [edge]) == bytes_of(edges) + [u8.wrap(edge), u8.wrap(edge >> 8)]
}

// `word` has the edges from `position` on.
pub proof fn counts_edges(picture: [u8], position: Int, word: u64) {
  require position >= 0,
    every k in 0..64 { has_bit(word, k) == is_edge(picture, false, position + k) }

  claim edges_before(picture, false, 0, position + 64).size
    == edges_before(picture, false, 0, position).size + word.count_ones()

  prove every k in 0..=64 {
    edges_before(picture, false, 0, position + k).size
      == edges_before(picture, false, 0, position).size + bits.ones_before(word, k)
  }
}

pub proof fn has_all_edges(picture: [u8], size: Int, end: Int) {
  require is_padded(picture, size), 0 <= size < end

  claim edges_before(picture, false, 0, end) == edges_of(picture, size)
}
