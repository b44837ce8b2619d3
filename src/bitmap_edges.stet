// Finds the edges of a bitmap's runs, and draws a bitmap from edges.

must only panic explicitly

part proofs/bitmap_edges

import masks
import cpu/simd512
import ./bits { bit, is_padded, runs_before }
import ./marks { edges_before, edges_go_on, is_edge, next_edge, runs_have_two_edges }
import ./runs { Offset, block_size, covers, goes_on_from, rises_below }

// Appends the edges of a bitmap of `count` positions, which has `run_count` runs and begins at
// `at`.
pub simd fn append_edges(
  edit edges: List<u16>,
  bitmap: [u8],
  count: Offset,
  run_count: Int,
  at: Offset,
) {
  proved require rises_below(edges, at), at + count <= block_size
  proved require is_padded(bitmap, count), run_count == runs_before(bitmap, 8 * bitmap.size)

  claim goes_on_from(old edges, edges, at, at + count)
  claim every i in at..at + count { covers(edges, i) == bit(bitmap, i - at) }

  simd512.enable()
  spec was_marked = edges.size % 2 == 1
  spec var done = 0
  var found = edges.size
  before = u64(edges.size % 2) << 63
  edges.grow_by(2 * run_count + 2, 0)
  for first in 0..bitmap.size / 8 by 64 {
    invariant done == min(first, bitmap.size / 8)
    invariant is_filled(old edges, edges, found, bitmap, at, 64 * done)

    var words = words_to_look_at(bitmap, first)
    spec end = min(first + 64, bitmap.size / 8)
    while words != 0 {
      invariant first <= done <= end and is_filled(old edges, edges, found, bitmap, at, 64 * done)
      invariant every k in 0..64 {
        if has_bit(words, k) {
          done <= first + k < end
        } else {
          not (done <= first + k < end) or is_level(bitmap, first + k)
        }
      }

      i = first + masks.first_set_bit(words)
      words = masks.clear_first_set_bit(words)

      proof level_words_add_nothing(bitmap, was_marked, at, done, i)
      previous = if i == 0 { before } else { bits.word_at(bitmap, 8 * i - 8) }
      changes = bits.changes(bits.word_at(bitmap, 8 * i), previous)
      prove has_bit(previous, 63) == if i == 0 { was_marked } else { bit(bitmap, 64 * i - 1) }

      found =
        put_edges(edit edges, found, changes, at, 64 * i, proof_only(old edges), proof_only(bitmap))
      spec done = i + 1
    }

    proof level_words_add_nothing(bitmap, was_marked, at, done, end)
    spec done = end
  }

  // The bitmap's padding doesn't end a run, which may go on in what's added next.
  edges.truncate(found)
  proof padding_ends_a_run(old edges, bitmap, at, count)
  if edges.last() == u16(at + count) { edges.pop() }
  proof edges_go_on(old edges, bitmap, at, count)
}

// Says that the first `found` of `edges` are the earlier ones and then the bitmap's up to `end`,
// and that there's room for the rest.
spec fn is_filled(
  earlier: [u16],
  edges: [u16],
  found: Int,
  bitmap: [u8],
  at: Int,
  end: Int,
) -> Bool {
  edges.size == earlier.size + 2 * runs_before(bitmap, 8 * bitmap.size) + 2
    and 0 <= found < edges.size
    and edges[..found] == earlier + edges_before(bitmap, earlier.size % 2 == 1, at, end)
}

// Stores the edges of the word at `position` after the first `count`, and returns how many there
// are then.
inline fn put_edges(
  edit edges: List<u16>,
  count: Size,
  word: u64,
  at: Offset,
  position: Offset,
  earlier: ProofOnly<List<u16>>,
  bitmap: ProofOnly<List<u8>>,
) -> Size {
  spec was_marked = earlier.size % 2 == 1
  proved require at + position < block_size, position + 64 <= 8 * bitmap.size
  proved require is_filled(earlier, edges, count, bitmap, at, position)
  proved require every k in 0..64 {
    has_bit(word, k) == is_edge(bitmap, was_marked, position + k)
  }

  claim is_filled(earlier, edges, result, bitmap, at, position + 64)

  // How many edges a word has is hard to predict, so its first two are stored without a branch.
  // If it has fewer, a later edge overwrites what was stored.
  var found = count, changes = word
  spec var done = 0
  for pair in 0..32 {
    invariant min(2 * pair, 64) <= done <= 64
      and is_filled(earlier, edges, found, bitmap, at, position + done)
    invariant every k in 0..64 { has_bit(changes, k) == (k >= done and has_bit(word, k)) }

    for half in 0..2 {
      invariant min(2 * pair + half, 64) <= done <= 64
        and is_filled(earlier, edges, found, bitmap, at, position + done)
      invariant every k in 0..64 { has_bit(changes, k) == (k >= done and has_bit(word, k)) }

      next = masks.first_set_bit(changes)
      proof next_edge(bitmap, was_marked, at, position, word, done, next)
      proof edges_fit(bitmap, was_marked, at, position + min(next + 1, 64))
      edges[found] = u16(at + position + next)
      found += Int(changes != 0)
      changes = masks.clear_first_set_bit(changes)
      spec done = min(next + 1, 64)
    }

    if changes == 0 { break }
  }

  proof next_edge(bitmap, was_marked, at, position, word, done, 64)
  found
}

// Returns a bit for each of 64 words from `first` on, which is set if the word may have an edge.
inline fn words_to_look_at(bitmap: [u8], first: Size) -> u64 {
  require 8 * first <= bitmap.size

  claim every k in 0..64 {
    is_inside = first + k < bitmap.size / 8
    if has_bit(result, k) { is_inside } else { not is_inside or is_level(bitmap, first + k) }
  }

  rest = bitmap[8 * first..]
  if rest.size < 8 * 64 { return (u64(1) << (rest.size / 8)) - 1 }

  var words = [u64(0); 64]
  for k in 0..64 { words[k] = rest.load_le64(8 * k) }
  uneven = masks.bitmask_x64(k => bits.changes(words[k], words[max(k - 1, 0)]) != 0)
  prove every k in 1..64 { has_bit(uneven, k) or is_level(bitmap, first + k) } by {
    prove words[k] == bitmap.load_le64(8 * (first + k))
      and words[k - 1] == bitmap.load_le64(8 * (first + k) - 8)
    word_is_level(bitmap, first + k)
  }

  1 | uneven
}

pub fn bitmap_of(edges: [u16], size: Offset) -> List<u8> {
  proved require rises_below(edges, size + 1)

  claim is_padded(result, size)
  claim every i in 0..size { bit(result, i) == covers(edges, i) }

  var bitmap = bits.zeros(size)
  draw(edit bitmap, edges, size)
  bitmap
}

// Sets the bits of some runs. If the last of them has no end, it ends at `size`.
pub fn draw(edit bitmap: [u8], edges: [u16], size: Offset) {
  proved require rises_below(edges, size + 1), bits.room_for(size) <= bitmap.size

  claim every i in 0..8 * bitmap.size {
    bit(bitmap, i) == (bit(old bitmap, i) or (i < size and covers(edges, i)))
  }

  for run in 0..(edges.size + 1) / 2 {
    (from, to) = (edges[2 * run], edges.get(2 * run + 1) else u16(size))
    bits.fill(edit bitmap, from, to, true)
  }
}
