// Which positions of a block have some property, such as being lowercase or being an N. This
// module reads them, and src/marks_draft.stet makes them.

must only panic explicitly

part proofs/marks

import cpu/simd512
import ./bits { bit, is_padded, runs_before }
import ./letters { Strand }
import ./plain
import ./runs { Offset, Runs, are_whole, block_size, covers, goes_on_from, rank, rises_below }

// Marks as they're stored, in whichever form is smaller.
pub type Marks = runs(Runs) | bitmap([u8])

pub const bytes_per_run = 4

// How marks have to be stored. A `picture` is their bitmap, in a block of `size` positions.

// Says that the marks take no more room as runs than as a bitmap.
pub spec fn suits_runs(picture: [u8], size: Int) -> Bool {
  4 * runs_before(picture, size) <= (size + 63) / 64 * 8
}

// Says that a position differs from the one before it. `was_marked` is for the one before the
// first.
pub spec fn is_edge(picture: [u8], was_marked: Bool, at: Int) -> Bool {
  bit(picture, at) != if at == 0 { was_marked } else { bit(picture, at - 1) }
}

// The edges that come before `end`, each moved by `distance`.
pub spec fn edges_before(picture: [u8], was_marked: Bool, distance: Int, end: Int) -> [u16] {
  if end <= 0 { return [] }

  earlier = edges_before(picture, was_marked, distance, end - 1)
  if is_edge(picture, was_marked, end - 1) {
    earlier + [as_edge(distance + end - 1)]
  } else {
    earlier
  }
}

spec fn as_edge(at: Int) -> u16 {
  if 0 <= at < 65_536 { u16(at) } else { 0 }
}

pub spec fn edges_of(picture: [u8], size: Int) -> [u16] {
  opaque

  edges_before(picture, false, 0, size + 1)
}

pub spec fn bytes_of(edges: [u16]) -> [u8] {
  opaque

  claim result.size == 2 * edges.size

  range_list(0, 2 * edges.size)
    .map(i => u8.wrap(if i % 2 == 0 { edges[i / 2] } else { edges[i / 2] >> 8 }))
}

// The marks' bytes, in whichever form is smaller.
pub spec fn stored(picture: [u8], size: Int) -> [u8] {
  if suits_runs(picture, size) { bytes_of(edges_of(picture, size)) } else { picture }
}

// Says that a position in this eighth of the block is marked.
pub spec fn touches(picture: [u8], eighth: Int) -> Bool {
  any i in 4096 * eighth..4096 * eighth + 4096 { bit(picture, i) }
}

pub fn prefers_runs(run_count: Int, size: Offset) -> Bool {
  require -8 <= run_count <= block_size

  bytes_per_run * run_count <= bits.byte_size(size)
}

// Says that the marks can be read up to `end`.
pub spec fn Marks.reaches(self, end: Int) -> Bool {
  match self {
    :runs(own) => own.is_valid()
    :bitmap(bitmap) => bitmap.size % 8 == 0 and end <= 8 * bitmap.size
  }
}

pub spec fn Marks.is_marked(self, at: Int) -> Bool {
  match self {
    :runs(own) => covers(own.edges(), at)
    :bitmap(bitmap) => bit(bitmap, at)
  }
}

pub inline fn Marks.has(self, at: Offset) -> Bool {
  proved require @reaches(at + 1)

  claim result == @is_marked(at)

  match self {
    :runs(own) => own.edges_up_to(at) % 2 == 1
    :bitmap(bitmap) => bits.has(bitmap, at)
  }
}

// What becomes of a marked letter: it keeps the bits of `kept`, and gains those of `gained`.
pub data Change { kept: u8, gained: u8 }

pub inline fn Change.made_to(self, letter: u8) -> u8 { (letter & @kept) | @gained }

// Applies `change` to each marked letter of `text`, which holds one strand of the block's letters
// from `start` on.
pub simd fn Marks.apply(self, start: Offset, strand: Strand, edit text: [u8], change: Change) {
  require start + text.size <= block_size
  proved require @reaches(start + text.size)

  claim every k in 0..text.size {
    is_marked = @is_marked(plain.place(start, text.size, strand, k))
    text[k] == if is_marked { change.made_to((old text)[k]) } else { (old text)[k] }
  }

  simd512.enable()
  match self {
    :runs(own) => {
      end = start + text.size
      for run in own.edges_up_to(start) / 2..own.edge_count / 2 {
        invariant every k in 0..text.size {
          passed = rank(own.edges(), plain.place(start, text.size, strand, k))
          text[k]
            == if passed % 2 == 1 and passed < 2 * run {
              change.made_to((old text)[k])
            } else {
              (old text)[k]
            }
        }

        from = max(own.edge(2 * run), start)
        if from >= end { break }

        to = min(own.edge(2 * run + 1), end)
        first = if strand is :forward { from - start } else { end - to }
        bits.change_range(edit text, first, first + to - from, letter => change.made_to(letter))
      }
    }
    :bitmap(bitmap) => bits.change_where_set(
      bitmap,
      start,
      strand is :opposite,
      edit text,
      letter => change.made_to(letter),
    )
  }
}
