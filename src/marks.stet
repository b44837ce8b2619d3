// Which positions of a block have some property, such as being lowercase or being an N.

import masks
import cpu/simd512
import ./bits
import ./directory
import ./letters { Strand }
import ./runs { Offset, Runs, block_size }

// Marks as they're stored, in whichever form is smaller.
pub type Marks = runs(Runs) | bitmap([u8])

pub const bytes_per_run = 4

pub fn prefers_runs(run_count: Int, size: Offset) -> Bool {
  bytes_per_run * run_count <= bits.byte_size(size)
}

pub inline fn Marks.has(self, at: Offset) -> Bool {
  match self {
    :runs(own) => own.edges_up_to(at) % 2 == 1
    :bitmap(bitmap) => bits.has(bitmap, at)
  }
}

// Applies `change` to each marked letter of `text`, which holds one strand of the block's letters
// from `start` on.
pub simd fn Marks.apply(
  self,
  start: Offset,
  strand: Strand,
  edit text: [u8],
  change: fn(u8) -> u8,
) {
  require start + text.size <= block_size

  simd512.enable()
  match self {
    :runs(own) => {
      end = start + text.size
      for run in own.edges_up_to(start) / 2..own.edge_count / 2 {
        from = max(own.edge(2 * run), start)
        if from >= end { break }

        to = min(own.edge(2 * run + 1), end)
        first = if strand is :forward { from - start } else { end - to }
        bits.change_range(edit text, first, first + to - from, change)
      }
    }
    :bitmap(bitmap) => bits.change_where_set(bitmap, start, strand is :opposite, edit text, change)
  }
}

// While marks are being added, runs may have an odd number of edges, and then the last run goes on
// to the draft's end.
type Form = runs(List<u16>) | bitmap(List<u8>)

// Marks that are being put together. Which form is smaller depends on the whole block, so a draft
// stays as runs until it's given a crowded bitmap, and `settle` makes the choice.
pub type Draft { size: Offset = 0, form: Form = :runs([]) }

pub fn Draft.new() -> Draft { Draft {} }

// Adds `count` positions of `source`, from `start` on. The opposite strand adds the last one first.
pub inline fn Draft.add(edit self, source: Marks, start: Offset, count: Offset, strand: Strand) {
  require count > 0, start + count <= block_size, @size + count <= block_size

  if source is :runs(from) and edit @form is :runs(edges) {
    from.append_to(edit edges, start, count, strand, @size)
    @size += count
  } else {
    @add_to_bitmap(source, start, count, strand)
  }
}

simd fn Draft.add_to_bitmap(
  edit self,
  source: Marks,
  start: Offset,
  count: Offset,
  strand: Strand,
) {
  at = @size
  if @form is :runs(edges) { @form = :bitmap(bitmap_of(edges, at)) }

  // A draft that's this long will probably fill its block.
  if at + count >= block_size / 8 and edit @form is :bitmap(bitmap) {
    bitmap.reserve_exact(block_size / 8 - bitmap.size)
  }

  @grow_to(at + count)
  :bitmap(to) = edit @form else panic("the draft was just made a bitmap")
  match source {
    :runs(from) => {
      var moved = List<u16>()
      from.append_to(edit moved, start, count, strand, at)
      draw(edit to, moved, @size)
    }
    :bitmap(from) => match strand {
      :forward => bits.transfer(from, start, count, edit to, at)
      :opposite => bits.transfer_mirrored(from, start, count, edit to, at)
    }
  }
}

// Adds the `count` positions of a bitmap that was just made from a text.
pub simd fn Draft.add_found(edit self, found: [u8], count: Offset) {
  require count > 0, found.size == bits.byte_size(count), @size + count <= block_size

  // A short text says little about its block, so it may have a few runs to spare.
  run_count = bits.run_count(found)
  if edit @form is :runs(edges) and prefers_runs(run_count - 8, count) {
    append_edges(edit edges, found, count, run_count, @size)
    @size += count
  } else {
    @add_to_bitmap(:bitmap(found), 0, count, :forward)
  }
}

// Adds unmarked positions until there are `size`.
pub inline fn Draft.grow_to(edit self, size: Offset) {
  require size >= @size

  if size == @size { return }

  match edit @form {
    :runs(edges) => if edges.size % 2 == 1 { edges.push(u16(@size)) }
    :bitmap(bitmap) => bitmap.grow_to(bits.byte_size(size), 0)
  }

  @size = size
}

spec fn is_smaller(form: Form, size: Offset) -> Bool {
  match form {
    :runs(edges) => 2 * edges.size <= (size + 63) / 64 * 8
    :bitmap(bitmap) =>
      bitmap.size == (size + 63) / 64 * 8 and bitmap.size < 4 * bits.run_count(bitmap)
  }
}

// Ends the last run, and puts the marks in whichever form is smaller.
pub fn Draft.settle(edit self) {
  claim is_smaller(@form, @size)

  if edit @form is :runs(edges) {
    if edges.size % 2 == 1 { edges.push(u16(@size)) }
    if prefers_runs(edges.size / 2, @size) { return }
  }

  @form = match replace(edit @form, :runs([])) {
    :runs(edges) => smaller_form(bitmap_of(edges, @size), @size)
    :bitmap(bitmap) => smaller_form(bitmap, @size)
  }
}

fn smaller_form(take bitmap: List<u8>, size: Offset) -> Form {
  require bitmap.size == bits.byte_size(size)

  claim is_smaller(result, size)

  run_count = bits.run_count(bitmap)
  if not prefers_runs(run_count, size) { return :bitmap(bitmap) }

  var edges = List<u16>()
  append_edges(edit edges, bitmap, size, run_count, 0)
  if edges.size % 2 == 1 { edges.push(u16(size)) }
  if edges.size != 2 * run_count { panic("each run that was counted has two edges") }
  :runs(edges)
}

// The rest of a draft's methods are for one that has been settled.

pub fn Draft.is_bitmap(self) -> Bool { @form is :bitmap(_) }

// Says whether every position of a full block is marked.
pub fn Draft.is_full(self) -> Bool { @form is :runs(edges) and edges == [0, block_size] }

// The bytes that the marks take, which is 0 if no position is marked.
pub fn Draft.byte_size(self) -> Size {
  match @form {
    :runs(edges) => 2 * edges.size
    :bitmap(bitmap) => bitmap.size
  }
}

// Returns the eighths of the block that may have a marked position.
pub fn Draft.eighths(self) -> u8 {
  :runs(edges) = @form else return directory.every_eighth
  var touched: u8 = 0
  for run in 0..edges.size / 2 {
    start = Int(edges[2 * run])
    touched |= directory.eighths_of(start, Int(edges[2 * run + 1]) - start)
  }

  touched
}

pub inline fn Draft.write_to(self, edit bytes: List<u8>) {
  match @form {
    :runs(edges) => bytes.put_le16s(edges, edge => edge)
    :bitmap(bitmap) => bytes.extend(bitmap)
  }
}

// Clears the marked positions of a string that has two bits for each.
pub fn Draft.clear_pairs(self, edit pairs: [u8]) {
  match @form {
    :runs(edges) => for run in 0..edges.size / 2 {
      bits.fill(edit pairs, 2 * Int(edges[2 * run]), 2 * Int(edges[2 * run + 1]), false)
    }
    :bitmap(bitmap) => bits.remove_pairs(edit pairs, bitmap)
  }
}

// Empties the draft for the next block, and keeps its room for edges.
pub fn Draft.clear(edit self) {
  @size = 0
  if edit @form is :runs(edges) { edges.clear() } else { @form = :runs([]) }
}

// Appends the edges of a bitmap of `count` positions, which has `run_count` runs and begins at
// `at`.
simd fn append_edges(
  edit edges: List<u16>,
  bitmap: [u8],
  count: Offset,
  run_count: Int,
  at: Offset,
) {
  simd512.enable()
  var found = edges.size
  before = u64(edges.size % 2) << 63
  edges.grow_by(2 * run_count + 2, 0)
  for first in 0..bitmap.size / 8 by 64 {
    var words = words_to_look_at(bitmap[8 * first..])
    while words != 0 {
      i = first + masks.first_set_bit(words)
      words = masks.clear_first_set_bit(words)
      previous = if i == 0 { before } else { bitmap.load_le64(8 * i - 8) }
      var changes = bits.changes(bitmap.load_le64(8 * i), previous)

      // How many edges a word has is hard to predict, so its first two are stored without a branch.
      // If it has fewer, a later edge overwrites what was stored.
      for _ in 0..32 {
        for _ in 0..2 {
          edges[found] = u16(at + 64 * i + changes.trailing_zeros())
          found += Int(changes != 0)
          changes = masks.clear_first_set_bit(changes)
        }

        if changes == 0 { break }
      }
    }
  }

  // The bitmap's padding doesn't end a run, which may go on in what's added next.
  edges.truncate(found)
  if edges.last() == u16(at + count) { edges.pop() }
}

// Returns a bit for each of a bitmap's first 64 words, which is set if the word may have an edge.
inline fn words_to_look_at(bitmap: [u8]) -> u64 {
  if bitmap.size < 8 * 64 { return (u64(1) << (bitmap.size / 8)) - 1 }

  var words = [u64(0); 64]
  for k in 0..64 { words[k] = bitmap.load_le64(8 * k) }
  1 | masks.bitmask_x64(k => bits.changes(words[k], words[max(k - 1, 0)]) != 0)
}

fn bitmap_of(edges: [u16], size: Offset) -> List<u8> {
  var bitmap = bits.zeros(size)
  draw(edit bitmap, edges, size)
  bitmap
}

// Sets the bits of some runs. If the last of them has no end, it ends at `size`.
fn draw(edit bitmap: [u8], edges: [u16], size: Offset) {
  for run in 0..(edges.size + 1) / 2 {
    bits.fill(edit bitmap, edges[2 * run], edges.get(2 * run + 1) else u16(size), true)
  }
}
