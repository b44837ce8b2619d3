// Which positions of a block have some property, such as being lowercase or being an N.

must only panic explicitly

part proofs/marks

import masks
import cpu/simd512
import ./bases { code_at }
import ./bits { bit, is_padded, runs_before }
import ./directory
import ./letters { Strand }
import ./plain
import ./runs { Offset, Runs, are_whole, block_size, covers, goes_on_from, rank, rises_below }

// Marks as they're stored, in whichever form is smaller.
pub type Marks = runs(Runs) | bitmap([u8])

pub const bytes_per_run = 4

// How marks have to be stored. A `picture` is their bitmap, in a block of `size` positions.

// Says that the marks take no more room as runs than as a bitmap.
pub spec fn suits_runs(picture: [u8], size: Int) -> Bool {
  4 * runs_before(picture, size) <= (size + 63) / 64 * 8
}

// Says that a position differs from the one before it. `was_marked` is for the one before the
// first.
pub spec fn is_edge(picture: [u8], was_marked: Bool, at: Int) -> Bool {
  bit(picture, at) != if at == 0 { was_marked } else { bit(picture, at - 1) }
}

// The edges that come before `end`, each moved by `distance`.
pub spec fn edges_before(picture: [u8], was_marked: Bool, distance: Int, end: Int) -> [u16] {
  if end <= 0 { return [] }

  earlier = edges_before(picture, was_marked, distance, end - 1)
  if is_edge(picture, was_marked, end - 1) {
    earlier + [as_edge(distance + end - 1)]
  } else {
    earlier
  }
}

spec fn as_edge(at: Int) -> u16 {
  if 0 <= at < 65_536 { u16(at) } else { 0 }
}

pub spec fn edges_of(picture: [u8], size: Int) -> [u16] {
  opaque

  edges_before(picture, false, 0, size + 1)
}

pub spec fn bytes_of(edges: [u16]) -> [u8] {
  opaque

  claim result.size == 2 * edges.size

  range_list(0, 2 * edges.size)
    .map(i => u8.wrap(if i % 2 == 0 { edges[i / 2] } else { edges[i / 2] >> 8 }))
}

// The marks' bytes, in whichever form is smaller.
pub spec fn stored(picture: [u8], size: Int) -> [u8] {
  if suits_runs(picture, size) { bytes_of(edges_of(picture, size)) } else { picture }
}

// Says that a position in this eighth of the block is marked.
pub spec fn touches(picture: [u8], eighth: Int) -> Bool {
  any i in 4096 * eighth..4096 * eighth + 4096 { bit(picture, i) }
}

pub fn prefers_runs(run_count: Int, size: Offset) -> Bool {
  require -8 <= run_count <= block_size

  bytes_per_run * run_count <= bits.byte_size(size)
}

// Says that the marks can be read up to `end`.
pub spec fn Marks.reaches(self, end: Int) -> Bool {
  match self {
    :runs(own) => own.is_valid()
    :bitmap(bitmap) => bitmap.size % 8 == 0 and end <= 8 * bitmap.size
  }
}

pub spec fn Marks.is_marked(self, at: Int) -> Bool {
  match self {
    :runs(own) => covers(own.edges(), at)
    :bitmap(bitmap) => bit(bitmap, at)
  }
}

pub inline fn Marks.has(self, at: Offset) -> Bool {
  proved require @reaches(at + 1)

  claim result == @is_marked(at)

  match self {
    :runs(own) => own.edges_up_to(at) % 2 == 1
    :bitmap(bitmap) => bits.has(bitmap, at)
  }
}

// What becomes of a marked letter: it keeps the bits of `kept`, and gains those of `gained`.
pub data Change { kept: u8, gained: u8 }

pub inline fn Change.made_to(self, letter: u8) -> u8 { (letter & @kept) | @gained }

// Applies `change` to each marked letter of `text`, which holds one strand of the block's letters
// from `start` on.
pub simd fn Marks.apply(self, start: Offset, strand: Strand, edit text: [u8], change: Change) {
  require start + text.size <= block_size
  proved require @reaches(start + text.size)

  claim every k in 0..text.size {
    is_marked = @is_marked(plain.place(start, text.size, strand, k))
    text[k] == if is_marked { change.made_to((old text)[k]) } else { (old text)[k] }
  }

  simd512.enable()
  match self {
    :runs(own) => {
      end = start + text.size
      for run in own.edges_up_to(start) / 2..own.edge_count / 2 {
        invariant every k in 0..text.size {
          passed = rank(own.edges(), plain.place(start, text.size, strand, k))
          text[k]
            == if passed % 2 == 1 and passed < 2 * run {
              change.made_to((old text)[k])
            } else {
              (old text)[k]
            }
        }

        from = max(own.edge(2 * run), start)
        if from >= end { break }

        to = min(own.edge(2 * run + 1), end)
        first = if strand is :forward { from - start } else { end - to }
        bits.change_range(edit text, first, first + to - from, letter => change.made_to(letter))
      }
    }
    :bitmap(bitmap) => bits.change_where_set(
      bitmap,
      start,
      strand is :opposite,
      edit text,
      letter => change.made_to(letter),
    )
  }
}

// While marks are being added, runs may have an odd number of edges, and then the last run goes on
// to the draft's end.
type Form = runs(List<u16>) | bitmap(List<u8>)

// Marks that are being put together. Which form is smaller depends on the whole block, so a draft
// stays as runs until it's given a crowded bitmap, and `settle` makes the choice.
pub type Draft { size: Offset = 0, form: Form = :runs([]) }

pub fn Draft.new() -> Draft { Draft {} }
pub spec fn Draft.extent(self) -> Int { @size }

pub spec fn Draft.has(self, at: Int) -> Bool {
  0 <= at < @size and match @form {
    :runs(edges) => covers(edges, at)
    :bitmap(bitmap) => bit(bitmap, at)
  }
}

// Says that more can be added.
pub spec fn Draft.is_open(self) -> Bool {
  match @form {
    :runs(edges) => rises_below(edges, @size)
    :bitmap(bitmap) => is_padded(bitmap, @size)
  }
}

// Says that the draft is open, and has `count` more positions than `before`, whose marks it keeps.
pub spec fn Draft.extends(self, before: Draft, count: Int) -> Bool {
  @is_open()
    and @size == before.size + count
    and every i in 0..before.size { @has(i) == before.has(i) }
}

pub spec fn Draft.picture(self) -> [u8] {
  opaque

  claim is_padded(result, @size)
  claim every i in 0..@size { bit(result, i) == @has(i) }

  bits.string_of(range_list(0, @size).map(i => @has(i)))
}

pub spec fn Draft.is_settled(self) -> Bool { is_smaller(@form, @picture(), @size) }

// Adds `count` positions of `source`, from `start` on. The opposite strand adds the last one first.
pub inline fn Draft.add(edit self, source: Marks, start: Offset, count: Offset, strand: Strand) {
  require count > 0, start + count <= block_size, @size + count <= block_size
  proved require @is_open(), source.reaches(start + count)

  claim @extends(old self, count)
  claim every i in old @size..@size {
    @has(i) == source.is_marked(plain.place(start, count, strand, i - old @size))
  }

  if source is :runs(from) and edit @form is :runs(edges) {
    from.append_to(edit edges, start, count, strand, @size)
    @size += count
  } else {
    @add_to_bitmap(source, start, count, strand)
  }
}

simd fn Draft.add_to_bitmap(
  edit self,
  source: Marks,
  start: Offset,
  count: Offset,
  strand: Strand,
) {
  proved require count > 0, start + count <= block_size, @size + count <= block_size
  proved require @is_open(), source.reaches(start + count)

  claim @extends(old self, count)
  claim every i in old @size..@size {
    @has(i) == source.is_marked(plain.place(start, count, strand, i - old @size))
  }

  at = @size
  if @form is :runs(edges) { @form = :bitmap(bitmap_of(edges, at)) }

  // A draft that's this long will probably fill its block.
  if at + count >= block_size / 8 and edit @form is :bitmap(bitmap) {
    bitmap.reserve_exact(block_size / 8 - bitmap.size)
  }

  @grow_to(at + count)
  :bitmap(to) = edit @form else never
  match source {
    :runs(from) => {
      var moved = List<u16>()
      from.append_to(edit moved, start, count, strand, at)
      draw(edit to, moved, @size)
    }
    :bitmap(from) => match strand {
      :forward => bits.transfer(from, start, count, edit to, at)
      :opposite => bits.transfer_mirrored(from, start, count, edit to, at)
    }
  }
}

// Adds the `count` positions of a bitmap that was just made from a text.
pub simd fn Draft.add_found(edit self, found: [u8], count: Offset) {
  require count > 0, found.size == bits.byte_size(count), @size + count <= block_size
  proved require @is_open(), is_padded(found, count)

  claim @extends(old self, count)
  claim every i in old @size..@size { @has(i) == bit(found, i - old @size) }

  // A short text says little about its block, so it may have a few runs to spare.
  run_count = bits.run_count(found)
  if edit @form is :runs(edges) and prefers_runs(run_count - 8, count) {
    append_edges(edit edges, found, count, run_count, @size)
    @size += count
  } else {
    @add_to_bitmap(:bitmap(found), 0, count, :forward)
  }
}

// Adds unmarked positions until there are `size`.
pub inline fn Draft.grow_to(edit self, size: Offset) {
  require size >= @size
  proved require @is_open()

  claim @extends(old self, size - old @size) and (@form is :runs(_)) == (old @form is :runs(_))
  claim every i in old @size..size { not @has(i) }

  if size == @size { return }

  match edit @form {
    :runs(edges) => end_last_run(edit edges, @size)
    :bitmap(bitmap) => bits.grow_to(edit bitmap, size)
  }

  @size = size
}

inline fn end_last_run(edit edges: List<u16>, size: Offset) {
  proved require rises_below(edges, size)

  claim are_whole(edges, size) and goes_on_from(old edges, edges, size, size + 1)
  claim every i in size..block_size { not covers(edges, i) }

  if edges.size % 2 == 1 { edges.push(u16(size)) }
}

// Says that the form is the smaller one for the picture's marks, and holds just those.
spec fn is_smaller(form: Form, picture: [u8], size: Int) -> Bool {
  match form {
    :runs(edges) => suits_runs(picture, size) and edges == edges_of(picture, size)
    :bitmap(bitmap) => not suits_runs(picture, size) and bitmap == picture
  }
}

// Ends the last run, and puts the marks in whichever form is smaller.
pub fn Draft.settle(edit self) {
  proved require @is_open()

  claim @is_settled() and @size == old @size and @picture() == (old self).picture()

  spec picture = @picture()
  proof edges_are_right(picture, @size)
  if edit @form is :runs(edges) {
    end_last_run(edit edges, @size)
    proof runs.runs_are_equal(edges, edges_of(picture, @size), @size)
    if prefers_runs(edges.size / 2, @size) { return }
  }

  bitmap = match replace(edit @form, :runs([])) {
    :runs(edges) => bitmap_of(edges, @size)
    :bitmap(bitmap) => bitmap
  }

  proof bits.strings_are_equal(bitmap, picture)
  @form = smaller_form(bitmap, @size)
  proof bits.strings_are_equal(@picture(), picture)
}

fn smaller_form(take bitmap: List<u8>, size: Offset) -> Form {
  proved require is_padded(bitmap, size)

  claim is_smaller(result, old bitmap, size)

  run_count = bits.run_count(bitmap)
  proof edges_are_right(bitmap, size)
  if not prefers_runs(run_count, size) { return :bitmap(bitmap) }

  var edges = List<u16>()
  append_edges(edit edges, bitmap, size, run_count, 0)
  end_last_run(edit edges, size)
  proof runs.runs_are_equal(edges, edges_of(bitmap, size), size)
  :runs(edges)
}

// The rest of a draft's methods are for one that has been settled.

pub fn Draft.is_bitmap(self) -> Bool {
  proved require @is_settled()

  claim result == not suits_runs(@picture(), @size)

  @form is :bitmap(_)
}

// Says whether every position of a full block is marked.
pub fn Draft.is_full(self) -> Bool {
  proved require @is_settled()

  claim result == every i in 0..block_size { bit(@picture(), i) }

  proof full_block_has_one_run(@picture(), @size)
  @form is :runs(edges) and edges == [0, block_size]
}

// The bytes that the marks take, which is 0 if no position is marked.
pub fn Draft.byte_size(self) -> Size {
  proved require @is_settled()

  claim result == stored(@picture(), @size).size

  match @form {
    :runs(edges) => 2 * edges.size
    :bitmap(bitmap) => bitmap.size
  }
}

// Returns the eighths of the block that may have a marked position.
pub fn Draft.eighths(self) -> u8 {
  proved require @is_settled()

  claim every eighth in 0..8 {
    has_bit(result, eighth) == (not suits_runs(@picture(), @size) or touches(@picture(), eighth))
  }

  :runs(edges) = @form else return directory.every_eighth
  proof edges_are_right(@picture(), @size)
  var touched: u8 = 0
  for run in 0..edges.size / 2 {
    invariant every eighth in 0..8 { has_bit(touched, eighth) == is_met(edges, run, eighth) }

    start = Int(edges[2 * run])
    more = directory.eighths_of(start, Int(edges[2 * run + 1]) - start)

    touched |= more
  }

  prove every eighth in 0..8 {
    is_met(edges, edges.size / 2, eighth) == touches(@picture(), eighth)
  } by {
    meeting_is_touching(edges, @picture(), @size, eighth)
  }

  touched
}

pub inline fn Draft.write_to(self, edit bytes: List<u8>) {
  proved require @is_settled()

  claim bytes == old bytes + stored(@picture(), @size)

  match @form {
    :runs(edges) => { bytes.put_le16s(edges, edge => edge) }
    :bitmap(bitmap) => bytes.extend(bitmap)
  }
}

// Clears the marked positions of a string that has two bits for each.
pub fn Draft.clear_pairs(self, edit pairs: [u8]) {
  proved require @is_settled(), pairs.size == bases.room_for(@size)

  claim every i in 0..4 * pairs.size {
    code_at(pairs, i) == if bit(@picture(), i) { 0 } else { code_at(old pairs, i) }
  }

  proof edges_are_right(@picture(), @size)
  match @form {
    :runs(edges) => for run in 0..edges.size / 2 {
      invariant every i in 0..8 * pairs.size {
        bit(pairs, i)
          == (bit(old pairs, i) and not (covers(edges, i / 2) and rank(edges, i / 2) < 2 * run))
      }

      bits.fill(edit pairs, 2 * Int(edges[2 * run]), 2 * Int(edges[2 * run + 1]), false)
    }
    :bitmap(bitmap) => bits.remove_pairs(edit pairs, bitmap)
  }

  prove every i in 0..4 * pairs.size {
    code_at(pairs, i) == if bit(@picture(), i) { 0 } else { code_at(old pairs, i) }
  } by {
    bases.code_is_two_bits(pairs, i)
  }
}

// Empties the draft for the next block, and keeps its room for edges.
pub fn Draft.clear(edit self) {
  claim @is_open() and @size == 0

  @size = 0
  if edit @form is :runs(edges) { edges.clear() } else { @form = :runs([]) }
}

// Appends the edges of a bitmap of `count` positions, which has `run_count` runs and begins at
// `at`.
simd fn append_edges(
  edit edges: List<u16>,
  bitmap: [u8],
  count: Offset,
  run_count: Int,
  at: Offset,
) {
  proved require rises_below(edges, at), at + count <= block_size
  proved require is_padded(bitmap, count), run_count == runs_before(bitmap, 8 * bitmap.size)

  claim goes_on_from(old edges, edges, at, at + count)
  claim every i in at..at + count { covers(edges, i) == bit(bitmap, i - at) }

  simd512.enable()
  spec was_marked = edges.size % 2 == 1
  spec var done = 0
  var found = edges.size
  before = u64(edges.size % 2) << 63
  edges.grow_by(2 * run_count + 2, 0)
  for first in 0..bitmap.size / 8 by 64 {
    invariant done == min(first, bitmap.size / 8)
    invariant is_filled(old edges, edges, found, bitmap, at, 64 * done)

    var words = words_to_look_at(bitmap, first)
    spec end = min(first + 64, bitmap.size / 8)
    while words != 0 {
      invariant first <= done <= end and is_filled(old edges, edges, found, bitmap, at, 64 * done)
      invariant every k in 0..64 {
        if has_bit(words, k) {
          done <= first + k < end
        } else {
          not (done <= first + k < end) or is_level(bitmap, first + k)
        }
      }

      i = first + masks.first_set_bit(words)
      words = masks.clear_first_set_bit(words)

      proof level_words_add_nothing(bitmap, was_marked, at, done, i)
      previous = if i == 0 { before } else { bits.word_at(bitmap, 8 * i - 8) }
      changes = bits.changes(bits.word_at(bitmap, 8 * i), previous)
      prove has_bit(previous, 63) == if i == 0 { was_marked } else { bit(bitmap, 64 * i - 1) }

      found =
        put_edges(edit edges, found, changes, at, 64 * i, proof_only(old edges), proof_only(bitmap))
      spec done = i + 1
    }

    proof level_words_add_nothing(bitmap, was_marked, at, done, end)
    spec done = end
  }

  // The bitmap's padding doesn't end a run, which may go on in what's added next.
  edges.truncate(found)
  proof padding_ends_a_run(old edges, bitmap, at, count)
  if edges.last() == u16(at + count) { edges.pop() }
  proof edges_go_on(old edges, bitmap, at, count)
}

// Says that the first `found` of `edges` are the earlier ones and then the bitmap's up to `end`,
// and that there's room for the rest.
spec fn is_filled(
  earlier: [u16],
  edges: [u16],
  found: Int,
  bitmap: [u8],
  at: Int,
  end: Int,
) -> Bool {
  edges.size == earlier.size + 2 * runs_before(bitmap, 8 * bitmap.size) + 2
    and 0 <= found < edges.size
    and edges[..found] == earlier + edges_before(bitmap, earlier.size % 2 == 1, at, end)
}

// Stores the edges of the word at `position` after the first `count`, and returns how many there
// are then.
inline fn put_edges(
  edit edges: List<u16>,
  count: Size,
  word: u64,
  at: Offset,
  position: Offset,
  earlier: ProofOnly<List<u16>>,
  bitmap: ProofOnly<List<u8>>,
) -> Size {
  spec was_marked = earlier.size % 2 == 1
  proved require at + position < block_size, position + 64 <= 8 * bitmap.size
  proved require is_filled(earlier, edges, count, bitmap, at, position)
  proved require every k in 0..64 {
    has_bit(word, k) == is_edge(bitmap, was_marked, position + k)
  }

  claim is_filled(earlier, edges, result, bitmap, at, position + 64)

  // How many edges a word has is hard to predict, so its first two are stored without a branch.
  // If it has fewer, a later edge overwrites what was stored.
  var found = count, changes = word
  spec var done = 0
  for pair in 0..32 {
    invariant min(2 * pair, 64) <= done <= 64
      and is_filled(earlier, edges, found, bitmap, at, position + done)
    invariant every k in 0..64 { has_bit(changes, k) == (k >= done and has_bit(word, k)) }

    for half in 0..2 {
      invariant min(2 * pair + half, 64) <= done <= 64
        and is_filled(earlier, edges, found, bitmap, at, position + done)
      invariant every k in 0..64 { has_bit(changes, k) == (k >= done and has_bit(word, k)) }

      next = masks.first_set_bit(changes)
      proof next_edge(bitmap, was_marked, at, position, word, done, next)
      proof edges_fit(bitmap, was_marked, at, position + min(next + 1, 64))
      edges[found] = u16(at + position + next)
      found += Int(changes != 0)
      changes = masks.clear_first_set_bit(changes)
      spec done = min(next + 1, 64)
    }

    if changes == 0 { break }
  }

  proof next_edge(bitmap, was_marked, at, position, word, done, 64)
  found
}

// Returns a bit for each of 64 words from `first` on, which is set if the word may have an edge.
inline fn words_to_look_at(bitmap: [u8], first: Size) -> u64 {
  require 8 * first <= bitmap.size

  claim every k in 0..64 {
    is_inside = first + k < bitmap.size / 8
    if has_bit(result, k) { is_inside } else { not is_inside or is_level(bitmap, first + k) }
  }

  rest = bitmap[8 * first..]
  if rest.size < 8 * 64 { return (u64(1) << (rest.size / 8)) - 1 }

  var words = [u64(0); 64]
  for k in 0..64 { words[k] = rest.load_le64(8 * k) }
  uneven = masks.bitmask_x64(k => bits.changes(words[k], words[max(k - 1, 0)]) != 0)
  prove every k in 1..64 { has_bit(uneven, k) or is_level(bitmap, first + k) } by {
    prove words[k] == bitmap.load_le64(8 * (first + k))
      and words[k - 1] == bitmap.load_le64(8 * (first + k) - 8)
    word_is_level(bitmap, first + k)
  }

  1 | uneven
}

fn bitmap_of(edges: [u16], size: Offset) -> List<u8> {
  proved require rises_below(edges, size + 1)

  claim is_padded(result, size)
  claim every i in 0..size { bit(result, i) == covers(edges, i) }

  var bitmap = bits.zeros(size)
  draw(edit bitmap, edges, size)
  bitmap
}

// Sets the bits of some runs. If the last of them has no end, it ends at `size`.
fn draw(edit bitmap: [u8], edges: [u16], size: Offset) {
  proved require rises_below(edges, size + 1), bits.room_for(size) <= bitmap.size

  claim every i in 0..8 * bitmap.size {
    bit(bitmap, i) == (bit(old bitmap, i) or (i < size and covers(edges, i)))
  }

  for run in 0..(edges.size + 1) / 2 {
    (from, to) = (edges[2 * run], edges.get(2 * run + 1) else u16(size))
    bits.fill(edit bitmap, from, to, true)
  }
}
