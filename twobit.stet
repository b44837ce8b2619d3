// Keeps DNA at four letters per byte, without losing unknown letters or lowercase.
//
// Positions count from 0, and a region includes its start but not its end, as in a BED file.
// They always count along the forward strand, even for a region that's read from the opposite one.

pub module
must only panic explicitly

part src/proofs/twobit

import cpu/simd512
import ./src/bases
import ./src/copy_shortcut
import ./src/format
import ./src/letters
import ./src/pack_shortcut
import ./src/packed { Packed, codes_size }
import ./src/plain
import ./src/region { Region }
import ./src/runs
import ./src/saved_block
import ./src/sequence_form { SequenceForm }
import ./src/short_form
import ./src/storage
import ./src/waiting { Waiting }
import ./src/writer { RegionSource, Source, TextSource, Writer, assemble, batch_size }

// `:forward` is the text as it was packed. `:opposite` reads backward, with A exchanged for T and C
// for G, and each ambiguity code for its complement. Letters keep their case.
pub type Strand = letters.Strand

// Packed letters. Two sequences are equal if their texts are.
// `contents` is the text, which only claims can read, and which takes no memory.
pub type Sequence {
  pub readonly size: Size,
  form: SequenceForm,
  pub readonly contents: ProofOnly<List<u8>>,
}
  // It's kept in the one form that its text has, down to each record's choice of runs or a bitmap.
  claim @size == @contents.size and @form.holds(@contents)

pub Sequence is Equal {
  fn equals(self, other: Sequence) -> Bool {
    claim never panics
    claim terminates
    claim result == (@contents == other.contents)

    proof if @contents == other.contents {
      sequence_form.has_one_form(@form, other.form, @contents)
    }

    proof if @size == other.size and @form == other.form {
      sequence_form.has_one_text(@form, @contents, other.contents)
    }

    @size == other.size and @form == other.form
  }
}

pub Sequence is Shown {
  // Bytes that aren't UTF-8 show as U+FFFD. `unpack` returns them exactly.
  fn text(self) -> Text {
    claim never panics
    claim terminates
    claim result == @contents.utf8_lossy()

    @unpack().into_text_lossy()
  }
}

// The region from `start` to `end` isn't inside a sequence of `size` letters, or it ends before it
// starts.
pub data BadRegion { start: Int, end: Int, size: Size }

pub BadRegion is Shown {
  fn text(self) -> Text {
    "{@start}..{@end} isn't a region of a sequence of {@size} letters"
  }
}

// How many bytes a sequence uses for its `bases`, its `runs` and its `bitmaps`, and their
// `total()`.
pub type Storage = storage.Storage

// Packs a text. Every byte counts as a letter and is kept exactly, so leave out a FASTA file's
// headers and line breaks.
pub inline fn pack(text: [u8]) -> Sequence {
  claim never panics
  claim terminates
  claim result.contents == text

  pack_few(text) else pack_any(text)
}

// Packs a text without a writer, if it's short and simple enough.
inline fn pack_few(text: [u8]) -> Sequence? {
  claim if result is some(packed) { packed.contents == text }

  if text.size <= short_form.capacity and short_form.pack(text) is some(codes) {
    return short_sequence(text.size, codes, proof_only(text))
  }

  if not (0 < text.size <= pack_shortcut.longest_text) { return none }
  sequence_of(text.size, try pack_shortcut.pack(text), proof_only(text))
}

fn pack_any(text: [u8]) -> Sequence {
  claim result.contents == text

  sequence_of(text.size, assemble(text.size, TextSource { letters: text }), proof_only(text))
}

// Returns one letter, or none if the sequence has no such position.
pub fn Sequence.letter(self, at: Int) -> u8? {
  claim never panics
  claim terminates
  claim result == if 0 <= at < @size { some(@contents[at]) } else { none }

  if not (0 <= at < @size) { return none }
  match @form.view(@size, @contents) {
    :short(codes) => short_form.letter(codes, at, @contents)
    :packed(source) => source.letter(at)
  }
}

// Returns the text that the sequence holds.
pub inline fn Sequence.unpack(self) -> List<u8> {
  claim never panics
  claim terminates
  claim result == @contents

  match @form.view(@size, @contents) {
    :short(codes) => short_form.unpack(codes, @size, @contents)
    :packed(source) => source.unpack(@whole(:forward))
  }
}

// Returns the text of a region.
pub fn Sequence.letters(self, start: Int, end: Int, strand: Strand = :forward) -> List<u8>
    fails BadRegion {
  claim never panics
  claim terminates
  claim fails == not (0 <= start <= end <= @size)
  claim if fails BadRegion(bad) { bad == BadRegion { start, end, size: @size } }
  claim if succeeds { result == plain.region(@contents, start, end, strand) }

  region = @region(start, end, strand)
  @with_packed(source => source.unpack(region))
}

// Returns a region as a sequence of its own, still packed.
pub fn Sequence.extract(self, start: Int, end: Int, strand: Strand = :forward) -> Sequence
    fails BadRegion {
  claim never panics
  claim terminates
  claim fails == not (0 <= start <= end <= @size)
  claim if fails BadRegion(bad) { bad == BadRegion { start, end, size: @size } }
  claim if succeeds {
    result.contents == plain.region(@contents, start, end, strand)
  }

  @extract_region(@region(start, end, strand))
}

// Returns the whole of the opposite strand, which is the reverse complement.
pub inline fn Sequence.opposite(self) -> Sequence {
  claim never panics
  claim terminates
  claim result.contents == plain.opposite(@contents)

  spec wanted = plain.region(@contents, 0, @size, :opposite)
  match @form.view(@size, @contents) {
    :short(codes) =>
      short_sequence(@size, short_form.opposite(codes, @size, @contents), proof_only(wanted))
    :packed(_) => @copy_of(@whole(:opposite))
  }
}

// Counts the bytes that hold the letters. It leaves out the headers, which are about 12 bytes a
// block and up to 72 a sequence.
pub fn Sequence.storage(self) -> Storage {
  claim never panics
  claim terminates
  claim result.bases == (@size + 31) / 32 * 8
  claim result.runs == plain.marks_size(@contents, plain.block_count(@size), :runs)
  claim result.bitmaps == plain.marks_size(@contents, plain.block_count(@size), :bitmap)

  @with_packed(source => source.storage())
}

// Returns the bytes that one of the sequence's blocks is saved as.
internal fn Sequence.block_to_save(self, block: Size) -> List<u8> {
  require block * runs.block_size < @size

  claim saved_block.is_saved(result, plain.block(@contents, block))
  claim result.size <= saved_block.largest_size

  @with_packed(source => saved_block.bytes_of(source, block))
}

// Returns the pieces, one after another.
pub fn join(pieces: [Sequence]) -> Sequence {
  claim never panics except [has_too_many_letters]
  claim before has_too_many_letters() { pieces.sum(piece => piece.size) > 1 << 56 }
  claim terminates
  claim result.contents == pieces.flat_map(piece => piece.contents)

  var size: Size = 0, starts = List<Size>()
  starts.reserve_exact(pieces.size)
  for index, piece in pieces {
    invariant size == joined(pieces, index).size and starts.size == index

    starts.push(size)
    size = Size.of(size + piece.size) else has_too_many_letters()
  }

  proof joins_all(pieces)
  join_pieces(size, Pieces { pieces, starts })
}

fn has_too_many_letters() -> never { panic("the pieces have more than 2^56 letters in all") }

// A claim can't allow a panic in a function that has a parallel loop, so this is apart from `join`.
fn join_pieces(size: Size, pieces: Pieces) -> Sequence {
  spec text = joined(pieces.pieces, pieces.pieces.size)
  proved require pieces.has_starts(), size == text.size

  claim result.contents == text

  sequence_of(size, assemble(size, pieces), proof_only(text))
}

// Each of `starts` is where a piece starts in the whole.
data Pieces { pieces: [Sequence], starts: [Size] }

spec fn Pieces.has_starts(self) -> Bool {
  @starts.size == @pieces.size
    and every k in 0..@starts.size { @starts[k] == joined(@pieces, k).size }
}

Pieces is Source {
  spec fn is_valid(self) -> Bool { @has_starts() }

  spec fn text(self) -> [u8] { joined(@pieces, @pieces.size) }

  inline fn write(self, from: Size, to: Size, edit writer: Writer, edit codes: [u8]) {
    first = max(@starts.partition_point(start => start <= from) - 1, 0)
    for index in first..@pieces.size {
      spec done = min(max(joined(@pieces, index).size, from), to)

      invariant writer.is_open(codes) and writer.text() == @text()[from..done]
      invariant index == first or from <= joined(@pieces, index).size

      piece = @pieces[index]
      start = @starts[index]
      if start >= to { break }

      proof has_piece(@pieces, index, @pieces.size)

      part = piece.whole(:forward).part(max(from - start, 0), min(to - start, piece.size))
      piece.with_packed(source => writer.add_region(edit codes, source, part))
    }
  }
}

// Makes a sequence from pieces that come one at a time, and copies each of them once.
pub type Builder {
  codes: List<u8> = [],
  writer: Writer = Writer(),
  waiting: Waiting = Waiting(),  // It comes after what the writer has been given.
}
  claim @writer.is_open(@codes)

// All that has been added.
pub spec fn Builder.contents(self) -> [u8] { @writer.text() + @waiting.text() }

pub fn Builder.new() -> Builder {
  claim never panics
  claim terminates
  claim result.contents() == []

  Builder {}
}

// Adds letters, as `pack` reads them. A genome can be added a line at a time, and only a few
// thousand letters of it are ever held as text.
pub inline fn Builder.add_text(edit self, text: [u8]) {
  claim never panics
  claim terminates
  claim @contents() == (old self).contents() + text

  // The next lines probably lie after this one.
  text.prefetch(2 * batch_size)
  if @waiting.size == 0 or not @waiting.try_add(text) { @add_batches(text) }
}

fn Builder.add_batches(edit self, text: [u8]) {
  claim @contents() == (old self).contents() + text

  var rest = text
  if @waiting.size > 0 {
    rest = text[@waiting.fill_from(text)..]
    if rest.is_empty() { return }
    @pack_waiting()
  } else {
    @make_room(0)
    if @writer.try_add_word(edit @codes, text) { return }
  }

  whole = rest[..rest.size / batch_size * batch_size]
  @make_room(whole.size)
  @writer.add_text(edit @codes, whole)
  _ = @waiting.fill_from(rest[whole.size..])
}

// Adds one strand of a whole sequence.
pub fn Builder.add(edit self, source: Sequence, strand: Strand = :forward) {
  claim never panics
  claim terminates
  claim @contents() == (old self).contents() + plain.region(source.contents, 0, source.size, strand)

  @copy_region(source, source.whole(strand))
}

// Adds one strand of a region. If the region is refused, nothing is added.
pub fn Builder.add_region(
  edit self,
  source: Sequence,
  start: Int,
  end: Int,
  strand: Strand = :forward,
) fails BadRegion {
  claim never panics
  claim terminates
  claim fails == not (0 <= start <= end <= source.size)
  claim if fails BadRegion(bad) { bad == BadRegion { start, end, size: source.size } }
  claim if fails { identical(self, old self) }
  claim if succeeds {
    @contents() == (old self).contents() + plain.region(source.contents, start, end, strand)
  }

  @copy_region(source, source.region(start, end, strand))
}

// Returns all that was added.
pub fn Builder.finish(take self) -> Sequence {
  claim never panics
  claim terminates
  claim result.contents == (old self).contents()

  @pack_waiting()
  spec text = @writer.text()
  size = @writer.size
  (take @writer).finish(edit @codes)

  // The last doubling may have left room for nearly twice `large_size`.
  if @codes.size < 2 * large_size { @codes.shrink_to_fit() }
  sequence_of(size, take @codes, proof_only(text))
}

// Codes of this many bytes stop doubling their room, so that a long result has little to spare
// and `finish` needn't hold two copies of it.
const large_size = 16 << 20

fn Builder.copy_region(edit self, source: Sequence, region: Region) {
  proved require region.end <= source.size

  claim @contents() == (old self).contents() + source.text_of(region)

  if @waiting.size > 0 { @pack_waiting() }
  @make_room(region.size())
  source.with_packed(from => @writer.add_region(edit @codes, from, region))
}

fn Builder.pack_waiting(edit self) {
  claim @contents() == (old self).contents() and @waiting.size == 0

  if @waiting.size == 0 { return }

  @make_room(@waiting.size)
  @writer.add_text(edit @codes, @waiting.text())
  @waiting.clear()
}

// The codes grow in steps, and with a margin that lets them be written a vector at a time.
inline fn Builder.make_room(edit self, count: Size) {
  proved require count <= 1 << 50

  claim bases.room_for(@writer.size + count) + 64 <= @codes.size
  claim identical(@writer, old @writer) and identical(@waiting, old @waiting)

  needed = codes_size(@writer.size + count) + 64
  if @codes.size >= needed { return }

  size = max(needed + min(needed, 4096), 512)
  if size >= large_size {
    step = 1 << (size.bit_width() - 6)  // It's a 32nd of the size at most.
    @codes.reserve_exact(size.round_up(step) - @codes.size)
  }

  @codes.grow_to(size, 0)
}

simd fn Sequence.extract_region(self, region: Region) -> Sequence {
  proved require region.end <= @size

  claim result.contents == @text_of(region)

  simd512.enable()
  if @form.view(@size, @contents) is :packed(source)
      and copy_shortcut.copy_of(source, region) is some(copied) {
    return sequence_of(region.size(), copied, proof_only(@text_of(region)))
  }

  @copy_of(region)
}

fn Sequence.copy_of(self, region: Region) -> Sequence {
  proved require region.end <= @size

  claim result.contents == @text_of(region)

  if region.size() <= pack_shortcut.longest_text {
    // So few letters are quicker to unpack and pack again than to set a writer up for.
    var text = [u8(0); pack_shortcut.longest_text]
    @with_packed(source => source.fill(region, edit text[..region.size()]))
    if pack_few(text[..region.size()]) is some(copied) { return copied }
  }

  bytes = @with_packed(whole => assemble(region.size(), RegionSource { whole, region }))
  sequence_of(region.size(), bytes, proof_only(@text_of(region)))
}

inline fn sequence_of(size: Size, take bytes: List<u8>, contents: ProofOnly<List<u8>>) -> Sequence {
  proved require size == contents.size, format.is_stored(bytes, contents)

  claim result.contents == contents

  Sequence { size, form: SequenceForm.of_packed(size, bytes, contents), contents }
}

inline fn short_sequence(
  size: Size,
  codes: short_form.Codes,
  contents: ProofOnly<List<u8>>,
) -> Sequence {
  proved require size == contents.size, short_form.holds(codes, contents)

  claim result.contents == contents

  Sequence { size, form: SequenceForm.of_short(codes, contents), contents }
}

spec fn Sequence.text_of(self, region: Region) -> [u8] {
  require region.end <= @size

  plain.region(@contents, region.start, region.end, region.strand)
}

// Lets `use` read a sequence of either form.
inline fn Sequence.with_packed<T: Owned>(self, use: fn(Packed) -> T) -> T {
  match @form.view(@size, @contents) {
    :short(codes) =>
      use(Packed { size: @size, bytes: short_form.widened(codes, @contents), text: @contents })
    :packed(source) => use(source)
  }
}

fn Sequence.region(self, start: Int, end: Int, strand: Strand) -> Region fails BadRegion {
  if not (0 <= start <= end <= @size) { fail BadRegion { start, end, size: @size } }
  Region { start, end, strand }
}

fn Sequence.whole(self, strand: Strand) -> Region { Region { start: 0, end: @size, strand } }
