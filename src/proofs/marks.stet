part of marks

// `word` has the edges from `position` on, and `next` is its first from `done` on, or 64.
pub proof fn next_edge(
  picture: [u8],
  was_marked: Bool,
  at: Int,
  position: Int,
  word: u64,
  done: Int,
  next: Int,
) {
  require at >= 0, position >= 0, at + position <= block_size, 0 <= done <= next <= 64
  require every k in 0..64 {
    has_bit(word, k) == is_edge(picture, was_marked, position + k)
  }

  require next == 64 or has_bit(word, next), every k in done..next { not has_bit(word, k) }

  spec earlier = edges_before(picture, was_marked, at, position + done)
  claim edges_before(picture, was_marked, at, position + min(next + 1, 64))
    == if next == 64 { earlier } else { earlier + [u16(at + position + next)] }

  prove every i in position + done..position + next { not is_edge(picture, was_marked, i) }
}

pub proof fn runs_have_two_edges(picture: [u8], was_marked: Bool, at: Int, end: Int) {
  require end > 0

  claim edges_before(picture, was_marked, at, end).size
    == 2 * runs_before(picture, end)
      - Int(bit(picture, end - 1))
      + if not was_marked { 0 } else if bit(picture, 0) { -1 } else { 1 }

  if end > 1 { runs_have_two_edges(picture, was_marked, at, end - 1) }
}

pub proof fn edges_go_on(earlier: [u16], picture: [u8], at: Int, end: Int) {
  require rises_below(earlier, at), at >= 0, end >= 0, at + end <= 65_536
  decreases end

  spec edges = earlier + edges_before(picture, earlier.size % 2 == 1, at, end)
  claim goes_on_from(earlier, edges, at, at + end)
  claim (edges.size % 2 == 1)
    == if end == 0 { earlier.size % 2 == 1 } else { bit(picture, end - 1) }
  claim every i in at..at + end { covers(edges, i) == bit(picture, i - at) }

  if end > 0 { edges_go_on(earlier, picture, at, end - 1) }
}

pub proof fn edges_are_right(picture: [u8], size: Int) {
  require 0 <= size <= block_size, is_padded(picture, size)

  spec edges = edges_of(picture, size)
  claim are_whole(edges, size) and edges.size == 2 * runs_before(picture, size)
  claim every i in 0..block_size { covers(edges, i) == bit(picture, i) }
  claim runs_before(picture, size) == runs_before(picture, 8 * picture.size)
  claim (edges.size == 0) == every i in 0..size { not bit(picture, i) }

  edges_go_on([], picture, 0, size + 1)
  runs_have_two_edges(picture, false, 0, size + 1)
  bits.runs_grow(picture, 0, size)
}

pub proof fn edges_read_back(bytes: [u8], at: Int, edges: [u16]) {
  require appears_at(bytes, bytes_of(edges), at)

  claim every i in 0..edges.size { runs.u16_at(bytes, at + 2 * i) == edges[i] }
}

pub proof fn stores_one_picture(a: [u8], b: [u8], size: Int, at: Int) {
  require 0 <= at < size <= block_size, is_padded(a, size), is_padded(b, size)
  require suits_runs(a, size) == suits_runs(b, size), stored(a, size) == stored(b, size)

  claim bit(a, at) == bit(b, at)

  if suits_runs(a, size) {
    edges_are_right(a, size)
    edges_are_right(b, size)
    edges_read_back(stored(a, size), 0, edges_of(a, size))
    edges_read_back(stored(a, size), 0, edges_of(b, size))
  }
}

pub proof fn adds_edge_bytes(edges: [u16], edge: u16) {
  claim bytes_of(edges + [edge]) == bytes_of(edges) + [u8.wrap(edge), u8.wrap(edge >> 8)]
}

// `word` has the edges from `position` on.
pub proof fn counts_edges(picture: [u8], position: Int, word: u64) {
  require position >= 0,
    every k in 0..64 { has_bit(word, k) == is_edge(picture, false, position + k) }

  claim edges_before(picture, false, 0, position + 64).size
    == edges_before(picture, false, 0, position).size + word.count_ones()

  prove every k in 0..=64 {
    edges_before(picture, false, 0, position + k).size
      == edges_before(picture, false, 0, position).size + bits.ones_before(word, k)
  }
}

pub proof fn has_all_edges(picture: [u8], size: Int, end: Int) {
  require is_padded(picture, size), 0 <= size < end

  claim edges_before(picture, false, 0, end) == edges_of(picture, size)
}
