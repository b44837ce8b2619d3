// Puts a block's marks together, chooses between runs and a bitmap, and writes them as
// src/marks.stet reads them.

must only panic explicitly

part proofs/marks_draft

import ./bases { code_at }
import ./bitmap_edges { append_edges, bitmap_of, draw }
import ./bits { bit, is_padded }
import ./directory
import ./letters { Strand }
import ./marks { Marks, edges_are_right, edges_of, prefers_runs, stored, suits_runs, touches }
import ./plain
import ./runs { Offset, are_whole, block_size, covers, goes_on_from, rank, rises_below }

// While marks are being added, runs may have an odd number of edges, and then the last run goes on
// to the draft's end.
type DraftForm = runs(List<u16>) | bitmap(List<u8>)

// Marks that are being put together. Which form is smaller depends on the whole block, so a draft
// stays as runs until it's given a crowded bitmap, and `settle` makes the choice.
pub type MarksDraft { size: Offset = 0, form: DraftForm = :runs([]) }

pub fn MarksDraft.new() -> MarksDraft { MarksDraft {} }
pub spec fn MarksDraft.extent(self) -> Int { @size }

pub spec fn MarksDraft.has(self, at: Int) -> Bool {
  0 <= at < @size and match @form {
    :runs(edges) => covers(edges, at)
    :bitmap(bitmap) => bit(bitmap, at)
  }
}

// Says that more can be added.
pub spec fn MarksDraft.is_open(self) -> Bool {
  match @form {
    :runs(edges) => rises_below(edges, @size)
    :bitmap(bitmap) => is_padded(bitmap, @size)
  }
}

// Says that the draft is open, and has `count` more positions than `before`, whose marks it keeps.
pub spec fn MarksDraft.extends(self, before: MarksDraft, count: Int) -> Bool {
  @is_open()
    and @size == before.size + count
    and every i in 0..before.size { @has(i) == before.has(i) }
}

pub spec fn MarksDraft.picture(self) -> [u8] {
  opaque

  claim is_padded(result, @size)
  claim every i in 0..@size { bit(result, i) == @has(i) }

  bits.string_of(range_list(0, @size).map(i => @has(i)))
}

pub spec fn MarksDraft.is_settled(self) -> Bool { is_smaller(@form, @picture(), @size) }

// Adds `count` positions of `source`, from `start` on. The opposite strand adds the last one first.
pub inline fn MarksDraft.add(
  edit self,
  source: Marks,
  start: Offset,
  count: Offset,
  strand: Strand,
) {
  require count > 0, start + count <= block_size, @size + count <= block_size
  proved require @is_open(), source.reaches(start + count)

  claim @extends(old self, count)
  claim every i in old @size..@size {
    @has(i) == source.is_marked(plain.place(start, count, strand, i - old @size))
  }

  if source is :runs(from) and edit @form is :runs(edges) {
    from.append_to(edit edges, start, count, strand, @size)
    @size += count
  } else {
    @add_to_bitmap(source, start, count, strand)
  }
}

simd fn MarksDraft.add_to_bitmap(
  edit self,
  source: Marks,
  start: Offset,
  count: Offset,
  strand: Strand,
) {
  proved require count > 0, start + count <= block_size, @size + count <= block_size
  proved require @is_open(), source.reaches(start + count)

  claim @extends(old self, count)
  claim every i in old @size..@size {
    @has(i) == source.is_marked(plain.place(start, count, strand, i - old @size))
  }

  at = @size
  if @form is :runs(edges) { @form = :bitmap(bitmap_of(edges, at)) }

  // A draft that's this long will probably fill its block.
  if at + count >= block_size / 8 and edit @form is :bitmap(bitmap) {
    bitmap.reserve_exact(block_size / 8 - bitmap.size)
  }

  @grow_to(at + count)
  :bitmap(to) = edit @form else never
  match source {
    :runs(from) => {
      var moved = List<u16>()
      from.append_to(edit moved, start, count, strand, at)
      draw(edit to, moved, @size)
    }
    :bitmap(from) => match strand {
      :forward => bits.transfer(from, start, count, edit to, at)
      :opposite => bits.transfer_mirrored(from, start, count, edit to, at)
    }
  }
}

// Adds the `count` positions of a bitmap that was just made from a text.
pub simd fn MarksDraft.add_found(edit self, found: [u8], count: Offset) {
  require count > 0, found.size == bits.byte_size(count), @size + count <= block_size
  proved require @is_open(), is_padded(found, count)

  claim @extends(old self, count)
  claim every i in old @size..@size { @has(i) == bit(found, i - old @size) }

  // A short text says little about its block, so it may have a few runs to spare.
  run_count = bits.run_count(found)
  if edit @form is :runs(edges) and prefers_runs(run_count - 8, count) {
    append_edges(edit edges, found, count, run_count, @size)
    @size += count
  } else {
    @add_to_bitmap(:bitmap(found), 0, count, :forward)
  }
}

// Adds unmarked positions until there are `size`.
pub inline fn MarksDraft.grow_to(edit self, size: Offset) {
  require size >= @size
  proved require @is_open()

  claim @extends(old self, size - old @size) and (@form is :runs(_)) == (old @form is :runs(_))
  claim every i in old @size..size { not @has(i) }

  if size == @size { return }

  match edit @form {
    :runs(edges) => end_last_run(edit edges, @size)
    :bitmap(bitmap) => bits.grow_to(edit bitmap, size)
  }

  @size = size
}

inline fn end_last_run(edit edges: List<u16>, size: Offset) {
  proved require rises_below(edges, size)

  claim are_whole(edges, size) and goes_on_from(old edges, edges, size, size + 1)
  claim every i in size..block_size { not covers(edges, i) }

  if edges.size % 2 == 1 { edges.push(u16(size)) }
}

// Says that the form is the smaller one for the picture's marks, and holds just those.
spec fn is_smaller(form: DraftForm, picture: [u8], size: Int) -> Bool {
  match form {
    :runs(edges) => suits_runs(picture, size) and edges == edges_of(picture, size)
    :bitmap(bitmap) => not suits_runs(picture, size) and bitmap == picture
  }
}

// Ends the last run, and puts the marks in whichever form is smaller.
pub fn MarksDraft.settle(edit self) {
  proved require @is_open()

  claim @is_settled() and @size == old @size and @picture() == (old self).picture()

  spec picture = @picture()
  proof edges_are_right(picture, @size)
  if edit @form is :runs(edges) {
    end_last_run(edit edges, @size)
    proof runs.runs_are_equal(edges, edges_of(picture, @size), @size)
    if prefers_runs(edges.size / 2, @size) { return }
  }

  bitmap = match replace(edit @form, :runs([])) {
    :runs(edges) => bitmap_of(edges, @size)
    :bitmap(bitmap) => bitmap
  }

  proof bits.strings_are_equal(bitmap, picture)
  @form = smaller_form(bitmap, @size)
  proof bits.strings_are_equal(@picture(), picture)
}

fn smaller_form(take bitmap: List<u8>, size: Offset) -> DraftForm {
  proved require is_padded(bitmap, size)

  claim is_smaller(result, old bitmap, size)

  run_count = bits.run_count(bitmap)
  proof edges_are_right(bitmap, size)
  if not prefers_runs(run_count, size) { return :bitmap(bitmap) }

  var edges = List<u16>()
  append_edges(edit edges, bitmap, size, run_count, 0)
  end_last_run(edit edges, size)
  proof runs.runs_are_equal(edges, edges_of(bitmap, size), size)
  :runs(edges)
}

// The rest of a draft's methods are for one that has been settled.

pub fn MarksDraft.is_bitmap(self) -> Bool {
  proved require @is_settled()

  claim result == not suits_runs(@picture(), @size)

  @form is :bitmap(_)
}

// Says whether every position of a full block is marked.
pub fn MarksDraft.is_full(self) -> Bool {
  proved require @is_settled()

  claim result == every i in 0..block_size { bit(@picture(), i) }

  proof full_block_has_one_run(@picture(), @size)
  @form is :runs(edges) and edges == [0, block_size]
}

// The bytes that the marks take, which is 0 if no position is marked.
pub fn MarksDraft.byte_size(self) -> Size {
  proved require @is_settled()

  claim result == stored(@picture(), @size).size

  match @form {
    :runs(edges) => 2 * edges.size
    :bitmap(bitmap) => bitmap.size
  }
}

// Returns the eighths of the block that may have a marked position.
pub fn MarksDraft.eighths(self) -> u8 {
  proved require @is_settled()

  claim every eighth in 0..8 {
    has_bit(result, eighth) == (not suits_runs(@picture(), @size) or touches(@picture(), eighth))
  }

  :runs(edges) = @form else return directory.every_eighth
  proof edges_are_right(@picture(), @size)
  var touched: u8 = 0
  for run in 0..edges.size / 2 {
    invariant every eighth in 0..8 { has_bit(touched, eighth) == is_met(edges, run, eighth) }

    start = Int(edges[2 * run])
    touched |= directory.eighths_of(start, Int(edges[2 * run + 1]) - start)
  }

  prove every eighth in 0..8 {
    is_met(edges, edges.size / 2, eighth) == touches(@picture(), eighth)
  } by {
    meeting_is_touching(edges, @picture(), @size, eighth)
  }

  touched
}

pub inline fn MarksDraft.write_to(self, edit bytes: List<u8>) {
  proved require @is_settled()

  claim bytes == old bytes + stored(@picture(), @size)

  match @form {
    :runs(edges) => { bytes.put_le16s(edges, edge => edge) }
    :bitmap(bitmap) => bytes.extend(bitmap)
  }
}

// Clears the marked positions of a string that has two bits for each.
pub fn MarksDraft.clear_pairs(self, edit pairs: [u8]) {
  proved require @is_settled(), pairs.size == bases.room_for(@size)

  claim every i in 0..4 * pairs.size {
    code_at(pairs, i) == if bit(@picture(), i) { 0 } else { code_at(old pairs, i) }
  }

  proof edges_are_right(@picture(), @size)
  match @form {
    :runs(edges) => for run in 0..edges.size / 2 {
      invariant every i in 0..8 * pairs.size {
        bit(pairs, i)
          == (bit(old pairs, i) and not (covers(edges, i / 2) and rank(edges, i / 2) < 2 * run))
      }

      bits.fill(edit pairs, 2 * Int(edges[2 * run]), 2 * Int(edges[2 * run + 1]), false)
    }
    :bitmap(bitmap) => bits.remove_pairs(edit pairs, bitmap)
  }

  prove every i in 0..4 * pairs.size {
    code_at(pairs, i) == if bit(@picture(), i) { 0 } else { code_at(old pairs, i) }
  } by {
    bases.code_is_two_bits(pairs, i)
  }
}

// Empties the draft for the next block, and keeps its room for edges.
pub fn MarksDraft.clear(edit self) {
  claim @is_open() and @size == 0

  @size = 0
  if edit @form is :runs(edges) { edges.clear() } else { @form = :runs([]) }
}
