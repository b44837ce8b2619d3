// Makes the bytes of a packed sequence from texts and from regions of others.

import masks
import parallel
import cpu/simd512
import ./bases { row_size }
import ./bits
import ./letters { lowercase_bit }
import ./directory { Entry, entry_size }
import ./packed { Packed, codes_size, padding }
import ./records
import ./region { Region }
import ./runs { block_size }
import ./sections

// Writes codes straight to the place that each call gives it, which has to have room for them. It
// keeps the directory and the records until `finish`, since they come after the last code.
pub type Writer {
  pub readonly size: Size = 0,
  draft: records.Draft = records.Draft(),
  entries: List<Entry> = [],
  records: List<u8> = [],
}

pub fn Writer.new() -> Writer { Writer {} }

// A text is packed this many rows at a time, or `few_rows` if that's enough, since the scratch
// space has to be cleared first.
const many_rows = 64
const few_rows = 3

pub const batch_size = many_rows * row_size

pub fn Writer.add_text(edit self, edit codes: [u8], text: [u8]) {
  var rest = text
  while not rest.is_empty() {
    decreases rest.size

    part = rest.first_items(min(@draft.room(), batch_size))
    rest = rest[part.size..]
    if part.size <= few_rows * row_size {
      @add_batch<few_rows>(edit codes, part)
    } else {
      @add_batch<many_rows>(edit codes, part)
    }

    if @draft.room() == 0 { @close_block(edit codes) }
  }
}

// Adds a text if it's up to 32 uppercase bases that leave room in the block, as a change to a
// genome usually is. `codes` needs a word to spare.
pub simd fn Writer.try_add_word(edit self, edit codes: [u8], text: [u8]) -> Bool {
  simd512.enable()
  if text.size > 32 or text.size >= @draft.room() { return false }

  row = bases.row_at(text, 0)
  if masks.bitmask_x64(k => letters.oddness(row[k]) != 0) != 0 { return false }

  word = bases.pack_row(row).load_le64(0)
  bases.put_word(edit codes, @size, word)
  codes.store_le64(@size / 32 * 8 + 8, (word >> 1) >> (63 - 2 * (@size % 32)))
  @draft.add_uppercase(text)
  @size += text.size
  true
}

simd fn Writer.add_batch<rows>(edit self, edit codes: [u8], text: [u8]) {
  require 0 < text.size <= rows * row_size

  simd512.enable()
  var packed = [u8(0); rows * row_size / 4 + 32], lowercase = [u8(0); rows * 8]
  var oddness = [u8(0); row_size]
  whole_rows = text.size / row_size
  last = bases.row_at(text, row_size * whole_rows)
  for i in 0..(text.size + row_size - 1) / row_size {
    row = if i < whole_rows { text[row_size * i..][..row_size] } else { last[..] }
    for k, four in bases.pack_row(row) { packed[row_size / 4 * i + k] = four }
    lowercase.store_le64(8 * i, masks.bitmask_x64(k => (row[k] & lowercase_bit) != 0))
    for k in 0..row_size { oddness[k] |= letters.oddness(row[k]) }
  }

  bases.transfer(packed, 0, text.size, :forward, edit codes, @size)
  if masks.bitmask_x64(k => (oddness[k] & ~lowercase_bit) != 0) != 0 {
    @draft.add_text<rows>(text)
  } else if masks.bitmask_x64(k => oddness[k] != 0) != 0 {
    @draft.add_bases(text, lowercase[..bits.byte_size(text.size)])
  } else {
    @draft.add_uppercase(text)
  }

  @size += text.size
}

pub simd fn Writer.add_region(edit self, edit codes: [u8], source: Packed, region: Region) {
  simd512.enable()
  var done: Size = 0
  while done < region.size() {
    span = region.next_span(done, @draft.room())
    start = span.block * block_size + span.start
    entry = source.entry(span.block)
    source.lowercase(entry).prefetch(span.start)
    bases.transfer(source.bytes, start, span.size, region.strand, edit codes, @size)
    if entry.is_usual(span.start, span.size) {
      @draft.add_usual(
        source.lowercase(entry),
        span.start,
        span.size,
        region.strand,
        proof_only([]),
      )
    } else {
      @draft.add(source.records(span.block), span.start, span.size, region.strand)
    }

    @size += span.size
    done += span.size
    if @draft.room() == 0 { @close_block(edit codes) }
  }
}

fn Writer.close_block(edit self, edit codes: [u8]) {
  start = @size - @draft.size
  @entries.push(@draft.close(edit codes[start / 4..codes_size(@size)], edit @records))
}

fn Writer.close(edit self, edit codes: [u8]) {
  if @draft.size == 0 { return }

  bases.clear_after(edit codes, @size)
  @close_block(edit codes)
}

// Turns the codes into the bytes of the whole sequence.
pub fn Writer.finish(take self, edit codes: List<u8>) {
  @close(edit codes)
  complete(edit codes, @size, [self])
}

// Returns the bytes of a sequence of `size` letters. `write` adds the letters from its first
// argument up to its second, and is called on several cores if there are many.
pub inline fn assemble(size: Size, write: pure fn(Size, Size, edit Writer, edit [u8])) -> List<u8> {
  // The spare room is enough for a genome's records, which then don't have to move the codes.
  var bytes = List.filled(codes_size(size) + codes_size(size) / 24 + 64, u8(0))
  if not sections.is_worth_sharing(size) {
    var writer = Writer()
    write(0, size, edit writer, edit bytes)
    writer.finish(edit bytes)
    return bytes
  }

  section_size = sections.section_size(size)
  var writers = List.filled(size.ceil_div(section_size), Writer())
  parallel.each_index(writers.size, k => {
    edit codes = bytes.chunk_up_to(k, section_size / 4)
    var writer = Writer()
    write(k * section_size, min((k + 1) * section_size, size), edit writer, edit codes)
    writer.close(edit codes)
    writers[k] = writer
  })

  complete(edit bytes, size, writers)
  bytes
}

// Puts the records and the directory of each section's writer after the codes.
fn complete(edit bytes: List<u8>, size: Size, writers: [Writer]) {
  bytes.truncate(codes_size(size))
  if size == 0 { return }

  bytes.reserve_exact(
    writers.sum(writer => writer.records.size + entry_size * writer.entries.size) + padding
  )
  for writer in writers { bytes.extend(writer.records) }
  var records_start = bytes.size
  bytes.extend([runs.past_the_end; padding])
  for writer in reverse writers {
    records_start -= writer.records.size
    for entry in reverse writer.entries { bytes.put_le64(entry.moved_by(records_start).word) }
  }
}
