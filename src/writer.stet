// Makes the bytes of a packed sequence from texts and from regions of others.

import ./bases
import ./directory { Entry, entry_size }
import ./packed { Packed, codes_size, padding }
import ./records
import ./region { Region }
import ./runs { block_size }

// Writes codes straight to the place that each call gives it, which has to have room for them. It
// keeps the directory and the records until `finish`, since they come after the last code.
pub type Writer {
  pub readonly size: Size = 0,
  draft: records.Draft = records.Draft(),
  entries: List<Entry> = [],
  records: List<u8> = [],
}

pub fn Writer.new() -> Writer { Writer {} }

pub fn Writer.add_text(edit self, edit codes: [u8], text: [u8]) {
  var rest = text
  while not rest.is_empty() {
    part = rest.first_items(@draft.room())
    rest = rest[part.size..]
    bases.transfer(bases.pack(part), 0, part.size, :forward, edit codes, @size)
    @draft.add_text(part)
    @size += part.size
    if @draft.room() == 0 { @close_block(edit codes) }
  }
}

pub fn Writer.add_region(edit self, edit codes: [u8], source: Packed, region: Region) {
  var done: Size = 0
  while done < region.size() {
    span = region.next_span(done, @draft.room())
    start = span.block * block_size + span.start
    bases.transfer(source.bytes, start, span.size, region.strand, edit codes, @size)
    @draft.add(source.records(span.block), span.start, span.size, region.strand)
    @size += span.size
    done += span.size
    if @draft.room() == 0 { @close_block(edit codes) }
  }
}

fn Writer.close_block(edit self, edit codes: [u8]) {
  start = @size - @draft.size
  @entries.push(@draft.close(edit codes[start / 4..codes_size(@size)], edit @records))
}

// Turns the codes into the bytes of the whole sequence.
pub fn Writer.finish(take self, edit codes: List<u8>) {
  if @draft.size > 0 { @close_block(edit codes) }
  if @size == 0 { return }

  codes.truncate(codes_size(@size))
  codes.reserve_exact(entry_size * @entries.size + @records.size + padding)
  codes.extend(@records)
  codes.extend([runs.past_the_end; padding])
  for entry in reverse @entries { codes.put_le64(entry.moved_by(codes_size(@size)).word) }
}
