// Puts a block's records together from texts and from other blocks, and then writes them as
// src/records.stet reads them.

must only panic explicitly

part proofs/records_draft

import cpu/simd512
import ./bases { code_at }
import ./bits
import ./directory { BlockEntry }
import ./format { has_none, letter_for, records_from }
import ./letters { Strand }
import ./marks
import ./marks_draft { MarksDraft }
import ./plain { is_marked, key_limit, key_of }
import ./record_header { Header, RecordKey, lowercase_key }
import ./records { Records }
import ./runs { Offset, Runs, block_size }

type OtherDraft { letter: u8, places: MarksDraft = MarksDraft() }

// The records of a block that's being put together. Each of its parts may be shorter than `size`,
// and is unmarked from there on.
pub type RecordsDraft {
  pub readonly size: Offset = 0,
  lowercase: MarksDraft = MarksDraft(),
  others: List<OtherDraft> = [],  // Sorted by letter.
  pub readonly text: ProofOnly<List<u8>> = proof_only([]),
}

pub spec fn RecordsDraft.is_valid(self) -> Bool {
  opaque

  claim if result { @text.size == @size }

  @text.size == @size and holds(@lowercase, @text, lowercase_key) and others_hold(@others, @text)
}

pub fn RecordsDraft.new() -> RecordsDraft {
  claim result.is_valid() and result.size == 0

  RecordsDraft {}
}

// How many more letters fit.
pub fn RecordsDraft.room(self) -> Offset { block_size - @size }

// Adds one strand of `count` letters of another block, from `start` on.
pub simd fn RecordsDraft.add(
  edit self,
  source: Records,
  start: Offset,
  count: Offset,
  strand: Strand,
) {
  require 0 < count <= @room()
  proved require @is_valid(), source.is_whole(start + count)

  claim @is_valid() and @text == old @text + plain.region(source.text, start, start + count, strand)

  simd512.enable()
  source.prefetch(start)
  spec more = plain.region(source.text, start, start + count, strand)
  var rest = source
  loop {
    // The drafts for the records that have been read hold the new letters too, and no others do.
    invariant @is_partly_added(more, strand, rest.key)
    decreases rest.size

    spec from = rest.key
    record = rest.next() else {
      proof passes_over(self, source.text, start, start + count, strand, from, key_limit)
      break
    }

    proof passes_over(self, source.text, start, start + count, strand, from, rest.key - 1)
    spec (key, before) = (read_key(rest.key - 1, strand), self)
    proof reads_keys(rest.key - 1, strand)
    proof reads_keys(key, strand)
    prove every i in 0..count {
      record.marks.is_marked(plain.place(start, count, strand, i)) == is_marked(more[i], key)
    }

    prove holds(@places(key), @text, key)
    index = if record.key == lowercase_key {
      -1
    } else {
      @find_or_add(strand.reading(u8(record.key)))
    }

    edit places = if index < 0 { @lowercase } else { @others[index].places }
    spec was = places
    proof can_grow(was, @text, key)
    places.grow_to(@size)
    places.add(record.marks, start, count, strand)
    proof holds_added(was, places, @text, more, key)
    prove every other in lowercase_key..key_limit {
      other == key
        or (identical(@places(other), before.places(other))
          and read_key(other, strand) != rest.key - 1)
    } by {
      reads_keys(other, strand)
    }
  }

  @size += count
  @text = proof_only(@text + more)
}

pub spec fn RecordsDraft.can_add_bases(self, more: [u8], count: Int) -> Bool {
  @is_valid() and more.size == count and every i in 0..count { plain.is_base(more[i]) }
}

// Like `add`, for letters that are known to be bases.
pub inline fn RecordsDraft.add_usual(
  edit self,
  lowercase: Runs,
  start: Offset,
  count: Offset,
  strand: Strand,
  more: ProofOnly<List<u8>>,
) {
  require 0 < count <= @room()
  proved require @can_add_bases(more, count), lowercase.is_valid(), start + count <= block_size
  proved require every i in 0..count {
    runs.covers(lowercase.edges(), plain.place(start, count, strand, i))
      == plain.is_lowercase(more[i])
  }

  claim @is_valid() and @text == old @text + more

  if lowercase.edge_count > 0 {
    @lowercase.grow_to(@size)
    @lowercase.add(:runs(lowercase), start, count, strand)
  }

  @size += count
  @text = proof_only(@text + more)
}

// Adds uppercase bases.
pub inline fn RecordsDraft.add_uppercase(edit self, text: [u8]) {
  require text.size <= @room()
  proved require @can_add_bases(text, text.size),
    every i in 0..text.size { not plain.is_lowercase(text[i]) }

  claim @is_valid() and @text == old @text + text

  @size += text.size
  @text = proof_only(@text + text)
}

// Adds bases, given the bitmap of their lowercase.
pub inline fn RecordsDraft.add_bases(edit self, text: [u8], lowercase: [u8]) {
  require 0 < text.size <= @room()
  proved require @can_add_bases(text, text.size), lowercase == format.picture(text, lowercase_key)

  claim @is_valid() and @text == old @text + text

  @add_lowercase(text, lowercase)
}

// Finishes adding a text whose other letters have been recorded.
inline fn RecordsDraft.add_lowercase(edit self, text: [u8], lowercase: [u8]) {
  require 0 < text.size <= @room()
  proved require @text.size == @size,
    holds(@lowercase, @text, lowercase_key),
    others_hold(@others, @text + text)
  proved require lowercase == format.picture(text, lowercase_key)

  claim @is_valid() and @text == old @text + text

  add_found(edit @lowercase, @size, text, lowercase, @text, proof_only(lowercase_key))
  @size += text.size
  @text = proof_only(@text + text)
}

// Adds the marks that were `found` in a text that comes after the `size` letters of `earlier`.
inline fn add_found(
  edit places: MarksDraft,
  size: Offset,
  text: [u8],
  found: [u8],
  earlier: ProofOnly<List<u8>>,
  key: ProofOnly<Int>,
) {
  proved require holds(places, earlier, key),
    earlier.size == size,
    0 < text.size <= block_size - size
  proved require found == format.picture(text, key)

  claim holds(places, earlier + text, key)

  places.grow_to(size)
  places.add_found(found, text.size)
}

// Adds any text of up to `rows` rows. It takes a pass over it for each different letter that it
// finds.
pub simd fn RecordsDraft.add_text<rows>(edit self, text: [u8]) {
  require 0 < text.size <= min(@room(), 64 * rows)
  proved require @is_valid()

  claim @is_valid() and @text == old @text + text

  simd512.enable()
  var scratch = [u8(0); 8 * rows], more_scratch = [u8(0); 8 * rows]
  size = bits.byte_size(text.size)
  @add_letters(text, edit scratch[..size], edit more_scratch[..size])
}

// `found` and `unrecorded` are scratch space.
inline fn RecordsDraft.add_letters(edit self, text: [u8], edit found: [u8], edit unrecorded: [u8]) {
  proved require @is_valid(), 0 < text.size <= @room()
  proved require found.size == bits.room_for(text.size), unrecorded.size == found.size

  claim @is_valid() and @text == old @text + text

  bits.find(text, edit unrecorded, byte => not letters.is_base(byte))
  var from: Size = 0
  spec var done = List<Int>()
  while from < text.size {
    invariant @text == old @text
      and @size == old @size
      and identical(@lowercase, old @lowercase)
      and is_sorted(@others)
    invariant every i in 0..8 * unrecorded.size {
      bits.bit(unrecorded, i)
        == (i < text.size and key_of(text[i]) < key_limit and not done.has(key_of(text[i])))
    }

    invariant every i in 0..from { not bits.bit(unrecorded, i) }
    invariant every key in 0..key_limit {
      holds(places_of(@others, key), if done.has(key) { @text + text } else { @text }, key)
    }

    decreases text.size - from

    distance = bits.distance_to_set(unrecorded, from) else break
    at = from + distance
    from = at + 1
    letter = letters.uppercase(text[at])
    bits.find(text, edit found, byte => letters.uppercase(byte) == letter)
    proof bits.strings_are_equal(found, format.picture(text, letter))
    bits.remove(edit unrecorded, found)
    index = @find_or_add(letter)
    add_found(edit @others[index].places, @size, text, found, @text, proof_only(letter))
    spec done = done + [Int(letter)]
  }

  prove every i in 0..text.size { key_of(text[i]) == key_limit or done.has(key_of(text[i])) }

  bits.find(text, edit found, byte => letters.is_lowercase(byte))
  proof bits.strings_are_equal(found, format.picture(text, lowercase_key))
  @add_lowercase(text, found)
}

fn RecordsDraft.find_or_add(edit self, letter: u8) -> Size {
  proved require is_sorted(@others)

  claim is_sorted(@others) and result < @others.size and @others[result].letter == letter
  claim every key in 0..key_limit {
    identical(places_of(@others, key), places_of(old @others, key))
  }

  claim identical(self, RecordsDraft { ..old self, others: @others })

  index = @others.partition_point(other => other.letter < letter)
  if @others.get(index)?.letter != letter { @others.insert(index, OtherDraft { letter }) }

  index
}

// Appends the block's records to `bytes`, and leaves the draft empty. The code under each other
// letter becomes 0, so that equal letters have equal `codes`. Returns the block's entry for the
// directory, which has yet to be moved to where the records start.
pub fn RecordsDraft.close(edit self, edit codes: [u8], edit bytes: List<u8>) -> BlockEntry {
  spec text = old @text
  proved require @is_valid(), codes.size == bases.room_for(@size)

  claim @is_valid() and @size == 0
  claim bytes == old bytes + records_from(text, lowercase_key)
  claim result.records_start() == 0 and format.describes(result, text)
  claim are_cleared(old codes, codes, text, key_limit)

  write_record(lowercase_key, edit @lowercase, @size, edit bytes, @text)

  var unusual = if @lowercase.is_bitmap() { directory.every_eighth } else { 0 }
  prove every eighth in 0..8 {
    has_bit(unusual, eighth) == format.spoils(text, lowercase_key, eighth)
  }

  for index in 0..@others.size {
    spec done = key_after(old @others, index)

    invariant bytes + records_from(text, done) == old bytes + records_from(text, lowercase_key)
    invariant are_cleared(old codes, codes, text, done)

    edit other = @others[index]
    proof none_between(old @others, text, index)
    unusual = close_other(
      edit other,
      @size,
      unusual,
      edit codes,
      edit bytes,
      @text,
      proof_only(key_after(old @others, index)),
    )
  }

  proof format.skips_records(text, key_after(old @others, @others.size), key_limit)
  proof format.skips_spoilers(text, key_after(old @others, @others.size), key_limit)
  entry = @entry(unusual, proof_only(old @others))
  @size = 0
  @text = proof_only([])
  @lowercase.clear()
  @others.clear()
  entry
}

// Says that the codes under the letters of the records before `limit` are 0, and no other changed.
pub spec fn are_cleared(before: [u8], codes: [u8], text: [u8], limit: Int) -> Bool {
  every i in 0..4 * codes.size {
    code_at(codes, i)
      == if i < text.size and key_of(text[i]) < limit { 0 } else { code_at(before, i) }
  }
}

// Writes the next record after those before the key `done`, and adds the eighths that it spoils to
// the `unusual` ones.
inline fn close_other(
  edit other: OtherDraft,
  size: Offset,
  unusual: u8,
  edit codes: [u8],
  edit bytes: List<u8>,
  text: ProofOnly<List<u8>>,
  done: ProofOnly<Int>,
) -> u8 {
  spec key = Int(old other.letter)
  proved require holds(other.places, text, key),
    text.size == size,
    codes.size == bases.room_for(size)
  proved require 0 <= done <= key, has_none(text, done, key)
  proved require every eighth in 0..8 {
    has_bit(unusual, eighth) == format.is_spoiled(text, done, eighth)
  }

  claim other.letter == key and is_written(other.places, text, key)
  claim bytes + records_from(text, key + 1) == old bytes + records_from(text, done)
  claim every eighth in 0..8 {
    has_bit(result, eighth) == format.is_spoiled(text, key + 1, eighth)
  }

  claim every i in 0..4 * codes.size {
    code_at(codes, i)
      == if i < size and done <= key_of(text[i]) <= key { 0 } else { code_at(old codes, i) }
  }

  write_record(other.letter, edit other.places, size, edit bytes, text)
  proof format.skips_records(text, done, key)
  proof format.skips_spoilers(text, done, key)

  other.places.clear_pairs(edit codes)
  unusual | other.places.eighths()
}

// Returns the entry of a block whose records have been written.
inline fn RecordsDraft.entry(
  self,
  unusual: u8,
  unwritten: ProofOnly<List<OtherDraft>>,
) -> BlockEntry {
  proved require @text.size == @size
  proved require is_written(@lowercase, @text, lowercase_key),
    others_hold(unwritten, @text),
    @others.size == unwritten.size
  proved require every i in 0..@others.size {
    @others[i].letter == unwritten[i].letter
      and is_written(@others[i].places, @text, @others[i].letter)
  }

  proved require every eighth in 0..8 {
    has_bit(unusual, eighth) == format.is_spoiled(@text, key_limit, eighth)
  }

  claim result.records_start() == 0 and format.describes(result, @text)

  proof format.record_is(@text, lowercase_key)
  proof finds_a_gap(unwritten, @others, @text)
  is_gap = @lowercase.byte_size() == 0 and @is_all_n()
  prove is_gap == format.is_gap(@text)
  if is_gap {
    proof format.gap_is_unusual(@text)
    return BlockEntry.of_gap()
  }

  proof marks.edges_are_right(format.picture(@text, lowercase_key), @size)
  prove marks.suits_runs(format.picture(@text, lowercase_key), @size)
    or every eighth in 0..8 { format.spoils(@text, lowercase_key, eighth) }
  BlockEntry(0, @lowercase.byte_size() / marks.bytes_per_run, unusual)
}

inline fn RecordsDraft.is_all_n(self) -> Bool {
  proved require every i in 0..@others.size {
    is_written(@others[i].places, @text, @others[i].letter)
  }

  claim result
    == ((any i in 0..@others.size { @others[i].letter == 'N' })
      and every i in 0..block_size { bits.bit(format.picture(@text, 'N'), i) })

  for other in @others {
    if other.letter == directory.gap_letter { return other.places.is_full() }
  }

  false
}

simd fn write_record(
  key: RecordKey,
  edit places: MarksDraft,
  size: Offset,
  edit bytes: List<u8>,
  text: ProofOnly<List<u8>>,
) {
  proved require holds(places, text, key), text.size == size

  claim is_written(places, text, key) and bytes == old bytes + format.record(text, key)

  places.grow_to(size)
  proof bits.strings_are_equal(places.picture(), format.picture(text, key))
  places.settle()
  proof format.record_is(text, key)
  if places.byte_size() == 0 { return }

  Header { key, is_bitmap: places.is_bitmap(), marks_size: places.byte_size() }.write_to(edit bytes)
  places.write_to(edit bytes)
}
