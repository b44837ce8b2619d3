// Makes the bytes of a packed sequence from texts and from regions of others.

must only panic explicitly

part proofs/writer

import masks
import parallel
import cpu/simd512
import ./bases { code_at, room_for, row_size }
import ./bits
import ./letters { Strand, lowercase_bit }
import ./directory { BlockEntry, entry_size }
import ./format { codes_of, records_before, stored_code }
import ./packed { Packed, codes_size, padding }
import ./plain { block_count }
import ./records_draft { RecordsDraft }
import ./region { Region, Span }
import ./runs { block_size }
import ./sections

// A closed block, and where its records start among its writer's.
data Block { entry: BlockEntry, start: Size }

// Says that this is a text's block `index`, in a writer whose records begin at the text's `first`.
spec fn Block.is_of(self, text: [u8], index: Int, first: Int) -> Bool {
  format.describes(@entry, plain.block(text, index))
    and @entry.records_start() == 0
    and first + @start == records_before(text, index).size
}

// Writes codes straight to the place that each call gives it, which has to have room for them. It
// keeps the directory and the records until `finish`, since they come after the last code.
pub type Writer {
  pub readonly size: Size = 0,
  draft: RecordsDraft = RecordsDraft(),
  blocks: List<Block> = [],
  records: List<u8> = [],
  closed: ProofOnly<List<u8>> = proof_only([]),  // The text of the blocks before the draft's.
}

pub spec fn Writer.text(self) -> [u8] { @closed + @draft.text }

// Says that the writer and its codes hold its text, and that it can take more.
pub spec fn Writer.is_open(self, codes: [u8]) -> Bool {
  @is_sound(codes) and @draft.size < block_size
}

// Like `is_open`, but its block may be full.
spec fn Writer.is_sound(self, codes: [u8]) -> Bool {
  @draft.is_valid()
    and @closed.size % block_size == 0
    and @size == @closed.size + @draft.size
    and has_blocks(@blocks, @records, @closed)
    and has_codes(codes, @text(), @closed.size)
}

// Says that these are all of a text's blocks, and their records.
spec fn has_blocks(blocks: [Block], stored: [u8], text: [u8]) -> Bool {
  opaque

  blocks.size == block_count(text.size)
    and stored == records_before(text, blocks.size)
    and every index in 0..blocks.size { blocks[index].is_of(text, index, 0) }
}

// Says that these are the text's codes. From `cleared` on, only those of bases have to be right.
spec fn has_codes(codes: [u8], text: [u8], cleared: Int) -> Bool {
  opaque

  claim if result { room_for(text.size) <= codes.size }

  room_for(text.size) <= codes.size and every i in 0..text.size {
    code_at(codes, i) == stored_code(text, i) or (i >= cleared and not plain.is_base(text[i]))
  }
}

spec fn Writer.is_closed(self, text: [u8]) -> Bool {
  @closed == text and has_blocks(@blocks, @records, text)
}

pub fn Writer.new() -> Writer {
  claim result.size == 0 and result.text() == []
  claim every codes: List<u8> { result.is_open(codes) }

  Writer {}
}

// A text is packed this many rows at a time, or `few_rows` if that's enough, since the scratch
// space has to be cleared first.
const many_rows = 64
const few_rows = 3

pub const batch_size = many_rows * row_size

pub fn Writer.add_text(edit self, edit codes: [u8], text: [u8]) {
  proved require @is_open(codes), room_for(@size + text.size) <= codes.size

  claim @is_open(codes) and @text() == (old self).text() + text

  var rest = text
  while not rest.is_empty() {
    invariant rest.size <= text.size and rest == text[text.size - rest.size..]
    invariant @is_open(codes) and @text() == (old self).text() + text[..text.size - rest.size]
    decreases rest.size

    part = rest.first_items(min(@draft.room(), batch_size))
    rest = rest[part.size..]
    if part.size <= few_rows * row_size {
      @add_batch<few_rows>(edit codes, part)
    } else {
      @add_batch<many_rows>(edit codes, part)
    }

    if @draft.room() == 0 { @close_block(edit codes) }
  }
}

// Adds a text if it's up to 32 uppercase bases that leave room in the block, as a change to a
// genome usually is. `codes` needs a word to spare.
pub simd fn Writer.try_add_word(edit self, edit codes: [u8], text: [u8]) -> Bool {
  proved require @is_open(codes), @size / 32 * 8 + 16 <= codes.size

  claim @is_open(codes)
    and @text() == if result { (old self).text() + text } else { (old self).text() }

  simd512.enable()
  if text.size > 32 or text.size >= @draft.room() { return false }

  row = bases.row_at(text, 0)
  if bases.odd_letters(row) != 0 { return false }

  word = bases.load_word(bases.pack_row(row), 0)
  bases.put_word(edit codes, @size, word)
  bases.store_word(edit codes, @size / 32 * 8 + 8, bases.overflow_of(word, @size % 32))
  proof adds_codes(old codes, codes, @text(), text, @closed.size)
  @draft.add_uppercase(text)
  @size += text.size
  true
}

simd fn Writer.add_batch<rows>(edit self, edit codes: [u8], text: [u8]) {
  require 0 < text.size <= rows * row_size
  proved require @is_open(codes),
    text.size <= @draft.room(),
    room_for(@size + text.size) <= codes.size

  claim @is_sound(codes) and @text() == (old self).text() + text

  simd512.enable()
  var packed = [u8(0); rows * row_size / 4 + 32], lowercase = [u8(0); rows * 8]
  var oddness = [u8(0); row_size]
  whole_rows = text.size / row_size
  last = bases.row_at(text, row_size * whole_rows)
  for i in 0..(text.size + row_size - 1) / row_size {
    invariant every at in 0..min(row_size * i, text.size) {
      code_at(packed, at) == bases.code_of(text[at])
    }

    invariant every at in 0..row_size * i {
      bits.bit(lowercase, at) == (at < text.size and (text[at] & lowercase_bit) != 0)
    }

    invariant every at in 0..min(row_size * i, text.size) {
      allows(oddness[at % row_size], text[at])
    }

    row = if i < whole_rows { text[row_size * i..][..row_size] } else { last[..] }
    prove every k in 0..row_size {
      row[k] == if row_size * i + k < text.size { text[row_size * i + k] } else { 'A' }
    }

    bases.store_row(edit packed, row_size / 4 * i, row)
    bits.set_word(edit lowercase, 8 * i, masks.bitmask_x64(k => (row[k] & lowercase_bit) != 0))
    spec before = oddness
    for k in 0..row_size { oddness[k] |= letters.oddness(row[k]) }
    prove every at in 0..min(row_size * (i + 1), text.size) {
      allows(oddness[at % row_size], text[at])
    } by {
      allows_both(before[at % row_size], row[at % row_size], text[at])
    }
  }

  bases.transfer(packed, 0, text.size, :forward, edit codes, @size)
  others = masks.bitmask_x64(k => (oddness[k] & ~lowercase_bit) != 0)
  if others != 0 {
    @draft.add_text<rows>(text)
  } else {
    prove every at in 0..text.size {
      plain.is_base(text[at]) and plain.is_lowercase(text[at]) == ((text[at] & lowercase_bit) != 0)
    }

    cased = masks.bitmask_x64(k => oddness[k] != 0)
    if cased != 0 {
      found = lowercase[..bits.byte_size(text.size)]
      proof bits.bits_of_part(lowercase, found, 0)
      proof bits.strings_are_equal(found, format.picture(text, plain.lowercase_key))
      @draft.add_bases(text, found)
    } else {
      @draft.add_uppercase(text)
    }
  }

  @size += text.size
}

pub simd fn Writer.add_region(edit self, edit codes: [u8], source: Packed, region: Region) {
  proved require @is_open(codes), source.has(region), room_for(@size + region.size()) <= codes.size

  claim @is_open(codes) and @text() == (old self).text() + source.text_of(region)

  simd512.enable()
  var done: Size = 0
  while done < region.size() {
    invariant done <= region.size() and @is_open(codes)
    invariant @text() == (old self).text() + source.text_of(region)[..done]

    span = region.next_span(done, @draft.room())
    proof region.part_has_text(source.text, done, done + span.size)
    @add_span(edit codes, source, span, region.strand)
    done += span.size
    if @draft.room() == 0 { @close_block(edit codes) }
  }
}

inline fn Writer.add_span(edit self, edit codes: [u8], source: Packed, span: Span, strand: Strand) {
  spec first = span.first()
  proved require @is_open(codes),
    room_for(@size + span.size) <= codes.size,
    0 < span.size <= @draft.room()
  proved require source.is_valid(),
    span.start + span.size <= block_size,
    first + span.size <= source.size

  claim @is_sound(codes)
    and @text() == (old self).text() + plain.region(source.text, first, first + span.size, strand)

  spec more = plain.region(source.text, first, first + span.size, strand)
  proof format.reads_codes(source.bytes, source.text)
  entry = source.entry(span.block)
  source.lowercase(entry).prefetch(span.start)
  bases.transfer(source.bytes, span.first(), span.size, strand, edit codes, @size)
  prove every i in 0..span.size {
    letter = source.text[plain.place(first, span.size, strand, i)]
    plain.is_base(more[i]) == plain.is_base(letter)
      and plain.is_lowercase(more[i]) == plain.is_lowercase(letter)
      and (code_at(codes, @size + i) == bases.code_of(more[i]) or not plain.is_base(letter))
  } by {
    bases.reads_a_code(source.text[plain.place(first, span.size, strand, i)], strand)
  }

  proof adds_codes(old codes, codes, @text(), more, @closed.size)
  if entry.is_usual(span.start, span.size) {
    proof source.trusts_entry(span.block, span.start, span.size)
    @draft.add_usual(source.lowercase(entry), span.start, span.size, strand, proof_only(more))
  } else {
    @draft.add(source.records(span.block), span.start, span.size, strand)
  }

  @size += span.size
}

fn Writer.close_block(edit self, edit codes: [u8]) {
  spec text = (old self).text()
  proved require @is_sound(codes), @draft.size > 0
  proved require every i in @size..4 * room_for(@size) { code_at(codes, i) == 0 }

  claim @is_closed(text) and @size == old @size and @draft.is_valid() and @draft.size == 0
  claim has_codes(codes, text, text.size)
  claim every i in @size..4 * room_for(@size) { code_at(codes, i) == 0 }

  start = @size - @draft.size
  edit own = codes[start / 4..codes_size(@size)]
  records_start = @records.size
  block = Block { entry: @draft.close(edit own, edit @records), start: records_start }
  spec cleared = own
  proof clears_a_block(old codes, codes, cleared, @closed, old @draft.text)
  proof closes_a_block(@blocks, old @records, @closed, block, old @draft.text)
  @blocks.push(block)
  @closed = proof_only(text)
}

fn Writer.close(edit self, edit codes: [u8]) {
  spec text = (old self).text()
  proved require @is_open(codes)

  claim @is_closed(text) and @size == text.size and appears_at(codes, codes_of(text), 0)

  if @draft.size > 0 {
    bases.clear_after(edit codes, @size)
    @close_block(edit codes)
  }

  proof has_every_code(codes, text)
}

// Turns the codes into the bytes of the whole sequence.
pub fn Writer.finish(take self, edit codes: List<u8>) {
  spec text = (old self).text()
  proved require @is_open(codes)

  claim format.is_stored(codes, text)

  @close(edit codes)
  complete(edit codes, @size, [self], proof_only(text), proof_only([0, block_count(text.size)]))
}

// Letters that can be written a part at a time.
pub trait Source {
  spec is_valid(self) -> Bool
  spec text(self) -> [u8]

  // Gives a new writer the letters from `from` up to `to`.
  write(self, from: Size, to: Size, edit writer: Writer, edit codes: [u8]) uses nothing
    proved require @is_valid(), from <= to <= @text().size
    proved require writer.is_open(codes), writer.size == 0, room_for(to - from) <= codes.size
    claim writer.is_open(codes) and writer.text() == @text()[from..to]
}

pub data TextSource { letters: [u8] }

pub TextSource is Source {
  spec fn is_valid(self) -> Bool { true }

  spec fn text(self) -> [u8] { @letters }

  inline fn write(self, from: Size, to: Size, edit writer: Writer, edit codes: [u8]) {
    writer.add_text(edit codes, @letters[from..to])
  }
}

pub data RegionSource { whole: Packed, region: Region }

pub RegionSource is Source {
  spec fn is_valid(self) -> Bool { @whole.has(@region) }

  spec fn text(self) -> [u8] {
    if @whole.has(@region) { @whole.text_of(@region) } else { [] }
  }

  inline fn write(self, from: Size, to: Size, edit writer: Writer, edit codes: [u8]) {
    writer.add_region(edit codes, @whole, @region.part(from, to))
  }
}

// Returns the bytes of a sequence of the source's `size` letters. If there are many, they're
// written on several cores.
pub inline fn assemble<S: Source>(size: Size, source: S) -> List<u8> {
  spec text = source.text()
  proved require source.is_valid(), size == text.size

  claim format.is_stored(result, text)

  // The spare room is enough for a genome's records, which then don't have to move the codes.
  var bytes = List.filled(codes_size(size) + codes_size(size) / 24 + 64, u8(0))
  if not sections.is_worth_sharing(size) {
    var writer = Writer()
    source.write(0, size, edit writer, edit bytes)
    writer.finish(edit bytes)
    return bytes
  }

  section_size = sections.section_size(size)
  var writers = List.filled(size.ceil_div(section_size), Writer())
  spec firsts = first_blocks(size, section_size, writers.size)
  parallel.each_index(writers.size, k => {
    // Each section so far has the records and the codes that one writer would have given its
    // blocks.
    invariant every j in 0..k { is_section(writers[j], text, firsts[j], firsts[j + 1]) }
    invariant every i in 0..min(firsts[k] * block_size / 4, room_for(size)) {
      bytes[i] == codes_of(text)[i]
    }

    edit codes = bytes.chunk_up_to(k, section_size / 4)
    (from, to) = (k * section_size, min((k + 1) * section_size, size))
    writers[k] = write_section(source, from, to, edit codes)
  })

  complete(edit bytes, size, writers, proof_only(text), proof_only(firsts))
  bytes
}

inline fn write_section<S: Source>(source: S, from: Size, to: Size, edit codes: [u8]) -> Writer {
  spec text = source.text()
  proved require source.is_valid(), from < to <= text.size, room_for(to - from) <= codes.size
  proved require from % block_size == 0, to % block_size == 0 or to == text.size

  claim is_section(result, text, from / block_size, block_count(to))
  claim every i in from / 4..room_for(to) { codes[i - from / 4] == codes_of(text)[i] }

  var writer = Writer()
  source.write(from, to, edit writer, edit codes)
  writer.close(edit codes)
  proof is_a_section(writer, text, from, to)
  proof section_has_codes(codes, text, from, to)
  writer
}

// Puts the records and the directory of each section's writer after the codes. `firsts` has the
// first block of each, and then the number of blocks.
fn complete(
  edit bytes: List<u8>,
  size: Size,
  writers: [Writer],
  text: ProofOnly<List<u8>>,
  firsts: ProofOnly<List<Int>>,
) {
  proved require size == text.size,
    appears_at(bytes, codes_of(text), 0),
    are_sections(writers, text, firsts)

  claim format.is_stored(bytes, text)

  bytes.truncate(codes_size(size))
  if size == 0 { return }

  var needed = padding
  for k, writer in writers {
    invariant needed == padding + records_before(text, firsts[k]).size + entry_size * firsts[k]

    proof format.records_are_limited(text, firsts[k + 1])
    needed += writer.records.size + entry_size * writer.blocks.size
  }

  bytes.reserve_exact(needed)
  for k, writer in writers {
    invariant bytes == codes_of(text) + records_before(text, firsts[k])

    proof reads_section(writer, text, firsts[k], firsts[k + 1])
    bytes.extend(writer.records)
  }

  var records_start = bytes.size
  bytes.extend([runs.past_the_end; padding])
  spec front = bytes
  for k, writer in reverse writers {
    invariant records_start == room_for(size) + records_before(text, firsts[k]).size
    invariant has_entries(bytes, front, text, firsts[k])

    proof reads_section(writer, text, firsts[k], firsts[k + 1])
    records_start -= writer.records.size
    for index, block in reverse writer.blocks {
      spec (number, before) = (firsts[k] + index, bytes)
      proof format.records_grow(text, number, block_count(size))
      prove block.is_of(text, number, records_start - room_for(size))
      moved = block.entry.moved_by(records_start + block.start)
      proof format.describes_alike(block.entry, moved, plain.block(text, number))
      bytes.put_le64(moved.word)
      proof adds_an_entry(before, bytes, front, text, number, moved)
    }
  }
}
