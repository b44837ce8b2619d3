// A whole sequence as one string of bytes, which has four parts:
// - The two-bit codes of all of its letters, padded with zeros to a whole number of words.
// - The records of each block in turn.
// - Some padding, so that a vector can be loaded from any of those.
// - A directory, with an entry for each block that says where its records start. The first block's
//   is last, so that finding one takes no sums but its own.
//
// In a large sequence, reading any of it means a wait for memory. Here the place of a letter's code
// is known at once, and the directory is small enough to stay in the cache, so the code and the
// marks are waited for together.

import cpu/simd512
import ./bases { row_size }
import ./directory { Entry, entry_size, gap_letter }
import ./letters { Strand }
import ./marks { Marks }
import ./records { Records, Storage }
import ./region { Region }
import ./runs { Runs, block_size, shade_size }
import ./sections

// The directory has at least one entry, which makes up the rest of what runs need.
pub const padding = runs.padding - entry_size

pub data Packed { size: Size, bytes: [u8] }

// The bytes that the codes of `size` letters take.
pub inline fn codes_size(size: Size) -> Size { (size + 31) / 32 * 8 }

inline fn block_count(size: Size) -> Size { (size + block_size - 1) / block_size }

pub inline fn Packed.entry(self, block: Size) -> Entry {
  Entry { word: @bytes.load_le64(@bytes.size - entry_size * (block + 1)) }
}

pub inline fn Packed.records(self, block: Size) -> Records {
  start = @entry(block).records_start()
  end = if block + 1 < block_count(@size) {
    @entry(block + 1).records_start()
  } else {
    @bytes.size - entry_size * block_count(@size) - padding
  }

  Records { bytes: @bytes[start..], size: end - start, text: proof_only([]), key: proof_only(-1) }
}

pub inline fn Packed.has_records(self) -> Bool {
  @bytes.size > codes_size(@size) + padding + entry_size * block_count(@size)
}

// Returns the lowercase of a block whose entry says that some of it is usual.
pub inline fn Packed.lowercase(self, entry: Entry) -> Runs {
  edge_count = 2 * entry.lowercase_runs()

  // With no runs there's no header either, and nothing but the padding is sure to follow.
  offset = entry.records_start() + min(2 * edge_count, records.header_size)
  Runs { bytes: @bytes, offset, edge_count }
}

pub simd fn Packed.letter(self, at: Size) -> u8 {
  simd512.enable()
  entry = @entry(at / block_size)
  offset = at % block_size
  @bytes.prefetch(at / 4)
  @lowercase(entry).prefetch(offset)
  if not entry.is_usual_at(offset) {
    if entry.is_gap() { return gap_letter }
    return @records(at / block_size).letter(offset, bases.letter(@bytes, at))
  }

  case = letters.lowercase_bit * u8(@lowercase(entry).edges_up_to(offset) % 2)
  bases.letter(@bytes, at) | case
}

pub fn Packed.storage(self) -> Storage {
  var storage = Storage { bases: codes_size(@size) }
  for block in 0..block_count(@size) { @records(block).add_storage_to(edit storage) }
  storage
}

// Starts to load what a region begins with, and returns its block's entry if the region lies in one
// block and is usual there.
pub inline fn Packed.usual_entry(self, start: Size, size: Size) -> Entry? {
  offset = start % block_size
  if size == 0 or offset + size > block_size { return none }

  entry = @entry(start / block_size)
  @bytes.prefetch(start / 4)
  @bytes.prefetch((start + size) / 4)
  @lowercase(entry).prefetch(offset)
  if entry.is_usual(offset, size) { entry } else { none }
}

// A short region mostly waits for memory. The fewer instructions there are from its first load on,
// the sooner the processor reaches the caller's next region, and waits for both at once.
pub simd fn Packed.unpack(self, region: Region) -> List<u8> {
  simd512.enable()
  (start, size, strand) = (region.start, region.size(), region.strand)

  // The last row of the opposite strand begins before the region does.
  if size > shade_size or start < row_size { return @unpack_any(region) }
  entry = @usual_entry(start, size) else return @unpack_any(region)

  var text = List<u8>()
  text.reserve_exact((size + row_size - 1) / row_size * row_size)
  match strand {
    :forward => @add_usual(entry, start, size, :forward, edit text)
    :opposite => @add_usual(entry, start, size, :opposite, edit text)
  }

  text
}

inline fn Packed.add_usual(
  self,
  entry: Entry,
  start: Size,
  size: Size,
  strand: Strand,
  edit text: List<u8>,
) {
  require size <= shade_size

  lowercase = @lowercase(entry)
  if lowercase.edge_count == 0 {
    return @add_rows(start, size, strand, edit text, (_, edit _) => {})
  }

  shade = lowercase.shade(start % block_size, size, strand)
  @add_rows(start, size, strand, edit text, (at, edit row) => shade.lower(at, edit row))
  if not shade.is_complete {
    @records(start / block_size).apply(start % block_size, strand, edit text)
  }
}

// Adds one strand of the bases of a region. `finish` can change each row, given its position.
inline fn Packed.add_rows(
  self,
  start: Size,
  size: Size,
  strand: Strand,
  edit text: List<u8>,
  finish: fn(Size, edit bases.Row),
) {
  first = if strand is :forward { start } else { start + size - row_size }
  reader = bases.reader_at(first, strand)
  for i in 0..shade_size / row_size {
    moved = row_size / 4 * i
    var row =
      reader.row(@bytes, if strand is :forward { first / 4 + moved } else { first / 4 - moved })
    finish(row_size * i, edit row)
    text.extend(row)
    if size <= row_size * (i + 1) { break }
  }

  text.truncate(size)
}

fn Packed.unpack_any(self, region: Region) -> List<u8> {
  var text = List.filled(region.size(), u8(0))
  if sections.is_worth_sharing(text.size) {
    text.parallel_chunks(sections.section_size(text.size), (from, edit section) => {
      @fill(region.part(from, from + section.size), edit section)
    })
  } else {
    @fill(region, edit text)
  }

  text
}

// Fills `text` with the letters of a region.
pub fn Packed.fill(self, region: Region, edit text: [u8]) {
  require text.size == region.size()

  var done: Size = 0
  while done < text.size {
    span = region.next_span(done)
    edit part = text[done..][..span.size]
    if @entry(span.block).is_gap() {
      part.fill(region.strand.reading(gap_letter))
    } else {
      bases.unpack(@bytes, span.block * block_size + span.start, region.strand, edit part)
      @records(span.block).apply(span.start, region.strand, edit part)
    }

    done += span.size
  }
}
