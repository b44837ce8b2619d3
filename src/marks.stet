// Which positions of a block have some property, such as being lowercase or being an N.

import masks
import ./bits
import ./letters { Strand }

// The most letters that a block holds. It's the largest power of two that fits in a u16, as the end
// of a run has to.
pub const block_size = 32_768

// A position in a block, or a number of its letters.
pub type Offset = Int where 0 <= it <= block_size

// Runs are a rising list of edges: where the first run starts, where it ends, where the second
// starts, and so on. Runs are never empty and never touch, so equal marks have equal edges.
type Form = runs(List<u16>) | bitmap(List<u8>)

// The marks of `size` positions, in whichever form is smaller.
pub type Marks { size: Offset, form: Form }
  claim match @form {
    :runs(edges) => 2 * edges.size <= (@size + 63) / 64 * 8
    :bitmap(bitmap) =>
      bitmap.size == (@size + 63) / 64 * 8 and bitmap.size < 4 * bits.run_count(bitmap)
  }

pub Marks is Equal

const bytes_per_run = 4

fn prefers_runs(run_count: Int, size: Offset) -> Bool {
  bytes_per_run * run_count <= bits.byte_size(size)
}

pub fn Marks.from_bitmap(take bitmap: List<u8>, size: Offset) -> Marks {
  require bitmap.size == bits.byte_size(size)

  run_count = bits.run_count(bitmap)
  if prefers_runs(run_count, size) {
    Marks { size, form: :runs(edges_of(bitmap, run_count)) }
  } else {
    bitmap.shrink_to_fit()
    Marks { size, form: :bitmap(bitmap) }
  }
}

fn Marks.from_edges(take edges: List<u16>, size: Offset) -> Marks {
  require edges.size % 2 == 0

  if prefers_runs(edges.size / 2, size) {
    edges.shrink_to_fit()
    Marks { size, form: :runs(edges) }
  } else {
    Marks.from_bitmap(bitmap_of(edges, size), size)
  }
}

pub fn Marks.has(self, at: Offset) -> Bool {
  require at < @size

  match @form {
    :runs(edges) => edges.partition_point(edge => edge <= at) % 2 == 1
    :bitmap(bitmap) => bits.has(bitmap, at)
  }
}

// Starts to load the memory that's likely to describe the position `at`.
pub inline fn Marks.prefetch(self, at: Offset) {
  match @form {
    :runs(edges) => if not edges.is_empty() {
      // A search begins in the middle. A cache line holds 32 edges.
      guess = edges.size * at / block_size
      for index in [edges.size / 2, guess - 32, guess, guess + 32] { edges.prefetch(index) }
    }
    :bitmap(bitmap) => bitmap.prefetch(at / 8)
  }
}

// Applies `change` to each marked letter of `text`, which holds the block's letters from `start`
// on.
pub simd fn Marks.apply(self, start: Offset, edit text: [u8], change: fn(u8) -> u8) {
  require start + text.size <= @size

  match @form {
    :runs(edges) => {
      end = start + text.size
      overlapping = runs_overlapping(edges, start, end)
      for run in 0..overlapping.size / 2 {
        from = max(Int(overlapping[2 * run]), start) - start
        to = min(Int(overlapping[2 * run + 1]), end) - start
        for edit letter in text[from..to] { letter = change(letter) }
      }
    }
    :bitmap(bitmap) => bits.change_where_set(bitmap, start, edit text, change)
  }
}

// Clears the marked positions of a string that has two bits for each.
pub fn Marks.clear_pairs(self, edit pairs: [u8]) {
  match @form {
    :runs(edges) => for run in 0..edges.size / 2 {
      bits.fill(edit pairs, 2 * Int(edges[2 * run]), 2 * Int(edges[2 * run + 1]), false)
    }
    :bitmap(bitmap) => bits.remove_pairs(edit pairs, bitmap)
  }
}

// Returns the edges of the runs that end after `start` and begin before `end`.
fn runs_overlapping(edges: [u16], start: Offset, end: Offset) -> [u16] {
  first = edges.partition_point(edge => edge <= start) / 2
  later = edges[2 * first..]
  later[..(later.partition_point(edge => edge < end) + 1) / 2 * 2]
}

// The bytes that the marks take as runs, which is 0 if they're a bitmap.
pub fn Marks.run_bytes(self) -> Int {
  if @form is :runs(edges) { 2 * edges.size } else { 0 }
}

// The bytes that the marks take as a bitmap, which is 0 if they're runs.
pub fn Marks.bitmap_bytes(self) -> Int {
  if @form is :bitmap(bitmap) { bitmap.size } else { 0 }
}

simd fn edges_of(bitmap: [u8], run_count: Int) -> List<u16> {
  var edges = List.filled(2 * run_count, u16(0)), found: Size = 0, previous: u64 = 0
  for i in 0..bitmap.size / 8 {
    if found == edges.size { break }

    word = bitmap.load_le64(8 * i)
    var changes = bits.changes(word, previous)
    previous = word

    // Whether a word has an edge is hard to predict, so its first is stored without a branch. If
    // there's none, a later edge overwrites what was stored.
    edges[found] = u16(64 * i + changes.trailing_zeros())
    found += Int(changes != 0)
    changes = masks.clear_first_set_bit(changes)
    while changes != 0 {
      edges[found] = u16(64 * i + changes.trailing_zeros())
      found += 1
      changes = masks.clear_first_set_bit(changes)
    }
  }

  // A run that reaches the last bit has no clear bit to end it.
  if found < edges.size { edges[found] = u16(8 * bitmap.size) }
  edges
}

// Marks that are being put together from parts of others. Which form is smaller depends on the
// whole block, so a draft stays as runs until it's given a bitmap, and `finish` makes the choice.
pub type Draft { size: Offset = 0, form: Form = :runs([]) }

pub fn Draft.new() -> Draft { Draft {} }

// Adds `count` positions of `source`, from `start` on. The opposite strand adds the last one first.
pub fn Draft.add(edit self, source: Marks, start: Offset, count: Offset, strand: Strand) {
  require count > 0, start + count <= source.size, @size + count <= block_size

  at = @size
  @grow_to(at + count)
  match source.form {
    :runs(edges) => @add_runs(edges, start, count, strand, at)
    :bitmap(from) => {
      if @form is :runs(edges) { @form = :bitmap(bitmap_of(edges, @size)) }
      :bitmap(to) = edit @form else panic("the draft was just made a bitmap")
      match strand {
        :forward => bits.transfer(from, start, count, edit to, at)
        :opposite =>
          bits.transfer_mirrored(from, start, count, edit to, at, word => word.reverse_bits())
      }
    }
  }
}

// Adds unmarked positions until there are `size`.
pub fn Draft.grow_to(edit self, size: Offset) {
  require size >= @size

  @size = size
  if edit @form is :bitmap(bitmap) { bitmap.grow_to(bits.byte_size(size), 0) }
}

pub fn Draft.is_unmarked(self) -> Bool {
  match @form {
    :runs(edges) => edges.is_empty()
    :bitmap(bitmap) => bits.next_set(bitmap, 0) is none
  }
}

pub fn Draft.finish(take self) -> Marks {
  Draft { size, form } = take self
  match take form {
    :runs(edges) => Marks.from_edges(edges, size)
    :bitmap(bitmap) => Marks.from_bitmap(bitmap, size)
  }
}

fn Draft.add_runs(
  edit self,
  edges: [u16],
  start: Offset,
  count: Offset,
  strand: Strand,
  at: Offset,
) {
  overlapping = runs_overlapping(edges, start, start + count)
  if overlapping.is_empty() { return }

  match edit @form {
    :runs(own) => append_moved(edit own, overlapping, start, count, strand, at)
    :bitmap(bitmap) => {
      var moved = List<u16>()
      append_moved(edit moved, overlapping, start, count, strand, at)
      draw(edit bitmap, moved)
    }
  }
}

// Appends the runs in `edges`, cut to the `count` positions from `start` on, and moved so that
// those positions begin at `at`.
simd fn append_moved(
  edit own: List<u16>,
  edges: [u16],
  start: Offset,
  count: Offset,
  strand: Strand,
  at: Offset,
) {
  require edges.size >= 2

  // Only the two outer edges can lie outside those positions.
  end = start + count
  margin_before = max(Int(edges[0]) - start, 0)
  margin_after = max(end - Int(edges[edges.size - 1]), 0)
  (lead, trail) = match strand {
    :forward => (margin_before, margin_after)
    :opposite => (margin_after, margin_before)
  }

  // A run that starts where the last one ends continues it.
  own.reserve(edges.size)
  if own.last() == u16(at + lead) { own.pop() } else { own.push(u16(at + lead)) }

  inner = edges[1..edges.size - 1]
  match strand {
    :forward => for edge in inner { own.push(u16(at + Int(edge) - start)) }
    :opposite => for edge in reverse inner { own.push(u16(at + end - Int(edge))) }
  }

  own.push(u16(at + count - trail))
}

fn bitmap_of(edges: [u16], size: Offset) -> List<u8> {
  var bitmap = bits.zeros(size)
  draw(edit bitmap, edges)
  bitmap
}

fn draw(edit bitmap: [u8], edges: [u16]) {
  for run in 0..edges.size / 2 {
    bits.fill(edit bitmap, edges[2 * run], edges[2 * run + 1], true)
  }
}
