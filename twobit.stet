// Keeps DNA at four letters per byte, without losing unknown letters or lowercase.
//
// Positions count from 0, and a region includes its start but not its end, as in a BED file.
// They always count along the forward strand, even for a region that's read from the opposite one.

pub module

import cpu/simd512
import ./src/bases
import ./src/form { Form }
import ./src/letters
import ./src/packed { Packed, codes_size }
import ./src/records
import ./src/region { Region }
import ./src/short
import ./src/small
import ./src/snippet
import ./src/waiting { Waiting }
import ./src/writer { RegionSource, Source, TextSource, Writer, assemble, batch_size }

// `:forward` is the text as it was packed. `:opposite` reads backward, with A exchanged for T and C
// for G, and each ambiguity code for its complement. Letters keep their case.
pub type Strand = letters.Strand

// Packed letters. Two sequences are equal if their texts are.
pub type Sequence { pub readonly size: Size, form: Form }

pub Sequence is Equal

pub Sequence is Shown {
  // Bytes that aren't UTF-8 show as U+FFFD. `unpack` returns them exactly.
  fn text(self) -> Text { @unpack().into_text_lossy() }
}

// The region from `start` to `end` isn't inside a sequence of `size` letters, or it ends before it
// starts.
pub data BadRegion { start: Int, end: Int, size: Size }

pub BadRegion is Shown {
  fn text(self) -> Text {
    "{@start}..{@end} isn't a region of a sequence of {@size} letters"
  }
}

// How many bytes a sequence uses for its `bases`, its `runs` and its `bitmaps`, and their
// `total()`.
pub type Storage = records.Storage

// Packs a text. Every byte counts as a letter and is kept exactly, so leave out a FASTA file's
// headers and line breaks.
pub inline fn pack(text: [u8]) -> Sequence { pack_few(text) else pack_any(text) }

// Packs a text without a writer, if it's short and simple enough.
inline fn pack_few(text: [u8]) -> Sequence? {
  if text.size <= short.most_letters and short.pack(text) is some(codes) {
    return Sequence { size: text.size, form: Form.of_short(codes) }
  }

  if not (0 < text.size <= small.most_letters) { return none }
  sequence_of(text.size, try small.pack(text))
}

fn pack_any(text: [u8]) -> Sequence {
  sequence_of(text.size, assemble(text.size, TextSource { letters: text }))
}

// Returns one letter, or none if the sequence has no such position.
pub fn Sequence.letter(self, at: Int) -> u8? {
  if not (0 <= at < @size) { return none }
  match @form.view(@size) {
    :short(codes) => short.letter(codes, at)
    :packed(source) => source.letter(at)
  }
}

// Returns the text that the sequence holds.
pub inline fn Sequence.unpack(self) -> List<u8> {
  match @form.view(@size) {
    :short(codes) => short.unpack(codes, @size)
    :packed(source) => source.unpack(@whole(:forward))
  }
}

// Returns the text of a region.
pub fn Sequence.letters(self, start: Int, end: Int, strand: Strand = :forward) -> List<u8>
    fails BadRegion {
  claim fails == not (0 <= start <= end <= @size)

  region = @region(start, end, strand)
  @with_packed(source => source.unpack(region))
}

// Returns a region as a sequence of its own, still packed.
pub fn Sequence.extract(self, start: Int, end: Int, strand: Strand = :forward) -> Sequence
    fails BadRegion {
  claim fails == not (0 <= start <= end <= @size)

  @extract_region(@region(start, end, strand))
}

// Returns the whole of the opposite strand, which is the reverse complement.
pub inline fn Sequence.opposite(self) -> Sequence {
  match @form.view(@size) {
    :short(codes) => Sequence { size: @size, form: Form.of_short(short.opposite(codes, @size)) }
    :packed(_) => @copy_of(@whole(:opposite))
  }
}

// Counts the bytes that hold the letters. It leaves out the headers, which are about 12 bytes a
// block and up to 72 a sequence.
pub fn Sequence.storage(self) -> Storage { @with_packed(source => source.storage()) }

// Returns the pieces, one after another.
pub fn join(pieces: [Sequence]) -> Sequence {
  var size: Size = 0, starts = List<Size>()
  starts.reserve_exact(pieces.size)
  for piece in pieces {
    starts.push(size)
    size += piece.size
  }

  sequence_of(size, assemble(size, Pieces { pieces, starts }))
}

// Each of `starts` is where a piece starts in the whole.
data Pieces { pieces: [Sequence], starts: [Size] }

Pieces is Source {
  spec fn is_valid(self) -> Bool { true }

  spec fn text(self) -> [u8] { [] }

  inline fn write(self, from: Size, to: Size, edit writer: Writer, edit codes: [u8]) {
    for index in max(@starts.partition_point(start => start <= from) - 1, 0)..@pieces.size {
      piece = @pieces[index]
      start = @starts[index]
      if start >= to { break }

      part = piece.whole(:forward).part(max(from - start, 0), min(to - start, piece.size))
      piece.with_packed(source => writer.add_region(edit codes, source, part))
    }
  }
}

// Makes a sequence from pieces that come one at a time, and copies each of them once.
pub type Builder {
  codes: List<u8> = [],
  writer: Writer = Writer(),
  waiting: Waiting = Waiting(),  // It comes after what the writer has been given.
}

pub fn Builder.new() -> Builder { Builder {} }

// Adds letters, as `pack` reads them. A genome can be added a line at a time, and only a few
// thousand letters of it are ever held as text.
pub inline fn Builder.add_text(edit self, text: [u8]) {
  // The next lines probably lie after this one.
  text.prefetch(2 * batch_size)
  if @waiting.size == 0 or not @waiting.try_add(text) { @add_batches(text) }
}

fn Builder.add_batches(edit self, text: [u8]) {
  var rest = text
  if @waiting.size > 0 {
    rest = text[@waiting.fill_from(text)..]
    if rest.is_empty() { return }
    @pack_waiting()
  } else {
    @make_room(0)
    if @writer.try_add_word(edit @codes, text) { return }
  }

  whole = rest[..rest.size / batch_size * batch_size]
  @make_room(whole.size)
  @writer.add_text(edit @codes, whole)
  _ = @waiting.fill_from(rest[whole.size..])
}

// Adds one strand of a whole sequence.
pub fn Builder.add(edit self, source: Sequence, strand: Strand = :forward) {
  @copy_region(source, source.whole(strand))
}

// Adds one strand of a region. If the region is refused, nothing is added.
pub fn Builder.add_region(
  edit self,
  source: Sequence,
  start: Int,
  end: Int,
  strand: Strand = :forward,
) fails BadRegion {
  claim fails == not (0 <= start <= end <= source.size)
  claim if fails { identical(self, old self) }

  @copy_region(source, source.region(start, end, strand))
}

// Returns all that was added.
pub fn Builder.finish(take self) -> Sequence {
  @pack_waiting()
  size = @writer.size
  (take @writer).finish(edit @codes)
  if @codes.size < large_size { @codes.shrink_to_fit() }
  sequence_of(size, take @codes)
}

// A list of this many bytes gets fresh pages, so its spare room takes no memory, and it isn't worth
// copying to be rid of that. A smaller one may have been given pages that were in use before.
const large_size = 32 << 20

fn Builder.copy_region(edit self, source: Sequence, region: Region) {
  if @waiting.size > 0 { @pack_waiting() }
  @make_room(region.size())
  source.with_packed(from => @writer.add_region(edit @codes, from, region))
}

fn Builder.pack_waiting(edit self) {
  if @waiting.size == 0 { return }

  @make_room(@waiting.size)
  @writer.add_text(edit @codes, @waiting.text())
  @waiting.clear()
}

// The codes grow in steps, and with a margin that lets them be written a vector at a time.
inline fn Builder.make_room(edit self, count: Size) {
  needed = codes_size(@writer.size + count) + 64
  if @codes.size < needed { @codes.grow_to(max(needed + min(needed, 4096), 512), 0) }
}

simd fn Sequence.extract_region(self, region: Region) -> Sequence {
  simd512.enable()
  if @form.view(@size) is :packed(source) and snippet.copy_of(source, region) is some(copied) {
    return sequence_of(region.size(), copied)
  }

  @copy_of(region)
}

fn Sequence.copy_of(self, region: Region) -> Sequence {
  if region.size() <= small.most_letters {
    // So few letters are quicker to unpack and pack again than to set a writer up for.
    var text = [u8(0); small.most_letters]
    @with_packed(source => source.fill(region, edit text[..region.size()]))
    if pack_few(text[..region.size()]) is some(copied) { return copied }
  }

  bytes = @with_packed(whole => assemble(region.size(), RegionSource { whole, region }))

  sequence_of(region.size(), bytes)
}

inline fn sequence_of(size: Size, take bytes: List<u8>) -> Sequence {
  Sequence { size, form: Form.of_packed(size, bytes) }
}

// Lets `use` read a sequence of either form.
inline fn Sequence.with_packed<T: Owned>(self, use: fn(Packed) -> T) -> T {
  match @form.view(@size) {
    :short(codes) => use(Packed { size: @size, bytes: short.widened(codes), text: proof_only([]) })
    :packed(source) => use(source)
  }
}

fn Sequence.region(self, start: Int, end: Int, strand: Strand) -> Region fails BadRegion {
  if not (0 <= start <= end <= @size) { fail BadRegion { start, end, size: @size } }
  Region { start, end, strand }
}

fn Sequence.whole(self, strand: Strand) -> Region { Region { start: 0, end: @size, strand } }
