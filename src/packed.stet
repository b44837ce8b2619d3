// A whole sequence as one string of bytes, which has four parts:
// - The two-bit codes of all of its letters, padded with zeros to a whole number of words.
// - The records of each block in turn.
// - Some padding, so that a vector can be loaded from any of those.
// - A directory, with an entry for each block that says where its records start. The first block's
//   is last, so that finding one takes no sums but its own.
//
// In a large sequence, reading any of it means a wait for memory. Here the place of a letter's code
// is known at once, and the directory is small enough to stay in the cache, so the code and the
// marks are waited for together.

must only panic explicitly

import cpu/simd512
import ./bases { row_size }
import ./directory { BlockEntry, entry_size, gap_letter }
import ./format
import ./letters { Strand }
import ./marks { Marks }
import ./plain { lowercase_key }
import ./record_header { header_size }
import ./records { Records }
import ./region { Region, Span }
import ./runs { Runs, Shade, block_size, shade_size }
import ./sections
import ./storage { Storage, add_marks }

// The directory has at least one entry, which makes up the rest of what runs need.
pub const padding = runs.padding - entry_size

pub data Packed { size: Size, bytes: [u8], text: ProofOnly<List<u8>> }

pub spec fn Packed.is_valid(self) -> Bool {
  @size == @text.size and format.is_readable(@bytes, @text)
}

pub spec fn Packed.has(self, region: Region) -> Bool { @is_valid() and region.end <= @size }

pub spec fn Packed.text_of(self, region: Region) -> [u8] {
  require region.end <= @text.size

  plain.region(@text, region.start, region.end, region.strand)
}

// Says that some positions of a block hold only bases, and that `lowercase` has their case.
pub spec fn Packed.is_usual(self, lowercase: Runs, start: Int, size: Int) -> Bool {
  lowercase.is_valid() and 0 <= start <= @text.size - size and every at in start..start + size {
    plain.is_base(@text[at])
      and runs.covers(lowercase.edges(), at - start + start % block_size)
        == plain.is_lowercase(@text[at])
  }
}

pub proof fn Packed.trusts_entry(self, block: Size, start: Int, size: Int) {
  require @is_valid(),
    0 <= start,
    size > 0,
    start + size <= block_size,
    block * block_size + start + size <= @size

  spec entry = format.entry_at(@bytes, @bytes.size - 8 * (block + 1))

  require every eighth in start / 4096..(start + size - 1) / 4096 + 1 {
    not entry.is_unusual(eighth)
  }

  claim @is_usual(@lowercase(entry), block * block_size + start, size)

  spec text = plain.block(@text, block)
  format.reads_block(@bytes, @text, block)
  format.usual_eighth(entry, text, start / 4096)
  format.reads_lowercase(@lowercase(entry), entry.records_start(), text)
  prove every at in block * block_size + start..block * block_size + start + size {
    plain.is_base(@text[at])
      and runs.covers(@lowercase(entry).edges(), at - block * block_size)
        == plain.is_lowercase(@text[at])
  } by {
    format.usual_eighth(entry, text, (at - block * block_size) / 4096)
  }
}

// The bytes that the codes of `size` letters take.
pub inline fn codes_size(size: Size) -> Size { (size + 31) / 32 * 8 }

inline fn block_count(size: Size) -> Size { (size + block_size - 1) / block_size }

pub inline fn Packed.entry(self, block: Size) -> BlockEntry {
  proved require @is_valid(), block * block_size < @size

  claim result == format.entry_at(@bytes, @bytes.size - 8 * (block + 1))

  BlockEntry { word: @bytes.load_le64(@bytes.size - entry_size * (block + 1)) }
}

pub inline fn Packed.records(self, block: Size) -> Records {
  proved require @is_valid(), block * block_size < @size

  claim result.is_whole(0) and result.text == plain.block(@text, block)

  proof format.reads_block(@bytes, @text, block)
  start = @entry(block).records_start()
  end = if block + 1 < block_count(@size) {
    @entry(block + 1).records_start()
  } else {
    @bytes.size - entry_size * block_count(@size) - padding
  }

  Records {
    bytes: @bytes[start..],
    size: end - start,
    text: proof_only(plain.block(@text, block)),
    key: proof_only(lowercase_key),
  }
}

pub inline fn Packed.has_records(self) -> Bool {
  @bytes.size > codes_size(@size) + padding + entry_size * block_count(@size)
}

// Returns the lowercase of a block whose entry says that some of it is usual.
pub inline fn Packed.lowercase(self, entry: BlockEntry) -> Runs {
  edge_count = 2 * entry.lowercase_runs()

  // With no runs there's no header either, and nothing but the padding is sure to follow.
  offset = entry.records_start() + min(2 * edge_count, header_size)
  Runs { bytes: @bytes, offset, edge_count }
}

pub simd fn Packed.letter(self, at: Size) -> u8 {
  proved require @is_valid(), at < @size

  claim result == @text[at]

  simd512.enable()
  entry = @entry(at / block_size)
  offset = at % block_size
  proof {
    format.reads_codes(@bytes, @text)
    format.reads_block(@bytes, @text, at / block_size)
    records.unpacks_to(@text[at], :forward)
    prove plain.block(@text, at / block_size)[offset] == @text[at]
  }

  @bytes.prefetch(at / 4)
  @lowercase(entry).prefetch(offset)
  if not entry.is_usual_at(offset) {
    if entry.is_gap() { return gap_letter }

    return @records(at / block_size).letter(offset, bases.letter(@bytes, at))
  }

  proof @trusts_entry(at / block_size, offset, 1)
  case = letters.lowercase_bit * u8(@lowercase(entry).edges_up_to(offset) % 2)
  bases.letter(@bytes, at) | case
}

pub fn Packed.storage(self) -> Storage {
  spec count = plain.block_count(@size)
  proved require @is_valid()

  claim result.bases == (@size + 31) / 32 * 8
  claim result.runs == plain.marks_size(@text, count, :runs)
  claim result.bitmaps == plain.marks_size(@text, count, :bitmap)

  var storage = Storage { bases: codes_size(@size) }
  for block in 0..block_count(@size) {
    invariant storage.runs == plain.marks_size(@text, block, :runs)
    invariant storage.runs + storage.bitmaps <= format.records_before(@text, block).size

    proof {
      format.adds_a_block(@text, block)
      format.records_grow(@text, block + 1, count)
      prove format.records_before(@text, count).size <= @bytes.size
    }

    add_marks(edit storage, @records(block))
  }

  storage
}

// Starts to load what a region begins with, and returns its block's entry if the region lies in one
// block and is usual there.
pub inline fn Packed.usual_entry(self, start: Size, size: Size) -> BlockEntry? {
  proved require @is_valid(), start + size <= @size

  claim if result is some(entry) {
    0 < size <= block_size - start % block_size and @is_usual(@lowercase(entry), start, size)
  }

  offset = start % block_size
  if size == 0 or offset + size > block_size { return none }

  entry = @entry(start / block_size)
  @bytes.prefetch(start / 4)
  @bytes.prefetch((start + size) / 4)
  @lowercase(entry).prefetch(offset)
  if not entry.is_usual(offset, size) { return none }

  proof @trusts_entry(start / block_size, offset, size)
  entry
}

// A short region mostly waits for memory. The fewer instructions there are from its first load on,
// the sooner the processor reaches the caller's next region, and waits for both at once.
pub simd fn Packed.unpack(self, region: Region) -> List<u8> {
  proved require @has(region)

  claim result == @text_of(region)

  simd512.enable()
  (start, size, strand) = (region.start, region.size(), region.strand)

  // The last row of the opposite strand begins before the region does.
  if size > shade_size or start < row_size { return @unpack_any(region) }
  entry = @usual_entry(start, size) else return @unpack_any(region)

  var text = List<u8>()
  text.reserve_exact((size + row_size - 1) / row_size * row_size)
  match strand {
    :forward => @add_usual(entry, start, size, :forward, edit text)
    :opposite => @add_usual(entry, start, size, :opposite, edit text)
  }

  text
}

inline fn Packed.add_usual(
  self,
  entry: BlockEntry,
  start: Size,
  size: Size,
  strand: Strand,
  edit text: List<u8>,
) {
  require size <= shade_size
  proved require @is_valid(),
    start >= row_size,
    0 < size <= block_size - start % block_size,
    text.size == 0
  proved require @is_usual(@lowercase(entry), start, size)

  claim text == plain.region(@text, start, start + size, strand)

  spec wanted = plain.region(@text, start, start + size, strand)
  proof format.reads_codes(@bytes, @text)
  lowercase = @lowercase(entry)
  if lowercase.edge_count == 0 {
    @add_rows(start, size, strand, none, edit text)

    return
  }

  shade = lowercase.shade(start % block_size, size, strand)
  @add_rows(start, size, strand, shade, edit text)
  prove every k in 0..size {
    letter = @text[plain.place(start, size, strand, k)]
    records.is_applied(text[k], letter, strand, lowercase_key)
      and (text[k] == wanted[k] or not shade.is_complete)
  } by {
    records.unpacks_to(@text[plain.place(start, size, strand, k)], strand)
  }

  if not shade.is_complete {
    @apply_records(
      Span { block: start / block_size, start: start % block_size, size },
      strand,
      edit text,
    )
  }
}

// Turns the bases of a span into its letters.
inline fn Packed.apply_records(self, span: Span, strand: Strand, edit text: [u8]) {
  spec start = span.first()
  proved require @is_valid(),
    text.size == span.size,
    0 < span.size <= block_size - span.start,
    start + span.size <= @size
  proved require every k in 0..text.size {
    records.is_applied(
      text[k],
      @text[plain.place(start, span.size, strand, k)],
      strand,
      lowercase_key,
    )
  }

  claim text == plain.region(@text, start, start + span.size, strand)

  @records(span.block).apply(span.start, strand, edit text)
}

// Adds one strand of the bases of a region. If there's a `shade`, it gives them their case.
inline fn Packed.add_rows(
  self,
  start: Size,
  size: Size,
  strand: Strand,
  shade: Shade?,
  edit text: List<u8>,
) {
  proved require start >= row_size,
    0 < size <= shade_size,
    (start + size) / 4 + 32 <= @bytes.size,
    text.size == 0
  proved require if shade is some(own) { own.is_valid() }

  claim text.size == size and @has_rows(start, size, strand, shade, text)

  first = if strand is :forward { start } else { start + size - row_size }
  reader = bases.reader_at(first, strand)
  for i in 0..shade_size / row_size {
    invariant text.size == row_size * i
      and text.size < size
      and @has_rows(start, size, strand, shade, text)

    moved = row_size / 4 * i
    var row =
      reader.row(@bytes, if strand is :forward { first / 4 + moved } else { first / 4 - moved })
    if shade is some(own) { own.lower(row_size * i, edit row) }
    text.extend(row)
    if size <= row_size * (i + 1) { break }
  }

  text.truncate(size)
}

spec fn Packed.has_rows(
  self,
  start: Int,
  size: Int,
  strand: Strand,
  shade: Shade?,
  text: [u8],
) -> Bool {
  every k in 0..text.size {
    base = bases.base_for(bases.code_at(@bytes, plain.place(start, size, strand, k)), strand)
    text[k]
      == if shade is some(own) and own.covers(k) { base | letters.lowercase_bit } else { base }
  }
}

fn Packed.unpack_any(self, region: Region) -> List<u8> {
  proved require @has(region)

  claim result == @text_of(region)

  var text = List.filled(region.size(), u8(0))
  if sections.is_worth_sharing(text.size) {
    text.parallel_chunks(sections.section_size(text.size), (from, edit section) => {
      @fill(region.part(from, from + section.size), edit section)
    })
  } else {
    @fill(region, edit text)
  }

  text
}

// Fills `text` with the letters of a region.
pub fn Packed.fill(self, region: Region, edit text: [u8]) {
  require text.size == region.size()
  proved require @has(region)

  claim text == @text_of(region)

  var done: Size = 0
  while done < text.size {
    span = region.next_span(done)
    @fill_span(span, region.strand, edit text[done..][..span.size])
    done += span.size
  }
}

inline fn Packed.fill_span(self, span: Span, strand: Strand, edit text: [u8]) {
  spec first = span.first()
  proved require @is_valid(),
    text.size == span.size,
    0 < span.size <= block_size - span.start,
    first + span.size <= @size

  claim text == plain.region(@text, first, first + span.size, strand)

  entry = @entry(span.block)
  if entry.is_gap() { return text.fill(strand.reading(gap_letter)) }

  bases.unpack(@bytes, span.first(), strand, edit text)
  prove every k in 0..text.size {
    records.is_applied(
      text[k],
      @text[plain.place(first, span.size, strand, k)],
      strand,
      lowercase_key,
    )
  } by {
    records.unpacks_to(@text[plain.place(first, span.size, strand, k)], strand)
  }

  @apply_records(span, strand, edit text)
}
