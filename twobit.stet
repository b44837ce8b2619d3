// Keeps DNA at four letters per byte, without losing unknown letters or lowercase.
//
// Positions count from 0, and a region includes its start but not its end, as in a BED file.
// They always count along the forward strand, even for a region that's read from the opposite one.

pub module

import ./src/block { Block }
import ./src/letters
import ./src/records
import ./src/region { Region }
import ./src/runs { block_size }

// `:forward` is the text as it was packed. `:opposite` reads backward, with A exchanged for T and C
// for G, and each ambiguity code for its complement. Letters keep their case.
pub type Strand = letters.Strand

// Packed letters. Two sequences are equal if their texts are.
pub type Sequence {
  pub readonly size: Size,
  blocks: List<Block>,  // Every block but the last is full.
} where blocks.size == size.ceil_div(block_size)

pub Sequence is Equal

pub Sequence is Shown {
  // Bytes that aren't UTF-8 show as U+FFFD. `unpack` returns them exactly.
  fn text(self) -> Text { @unpack().into_text_lossy() }
}

// The region from `start` to `end` isn't inside a sequence of `size` letters, or it ends before it
// starts.
pub data BadRegion { start: Int, end: Int, size: Size }

pub BadRegion is Shown {
  fn text(self) -> Text {
    "{@start}..{@end} isn't a region of a sequence of {@size} letters"
  }
}

// How many bytes a sequence uses for its `bases`, its `runs` and its `bitmaps`, and their
// `total()`.
pub type Storage = records.Storage

// Packs a text. Every byte counts as a letter and is kept exactly, so leave out a FASTA file's
// headers and line breaks.
pub fn pack(text: [u8]) -> Sequence {
  Sequence { size: text.size, blocks: text.chunks(block_size).map(chunk => Block.pack(chunk)) }
}

// Returns one letter, or none if the sequence has no such position.
pub fn Sequence.letter(self, at: Int) -> u8? {
  if not (0 <= at < @size) { return none }
  @blocks[at / block_size].letter(at % block_size)
}

// Returns the text that the sequence holds.
pub fn Sequence.unpack(self) -> List<u8> { @unpack_region(@whole(:forward)) }

// Returns the text of a region.
pub fn Sequence.letters(self, start: Int, end: Int, strand: Strand = :forward) -> List<u8>
    fails BadRegion {
  claim fails == not (0 <= start <= end <= @size)

  @unpack_region(@region(start, end, strand))
}

// Returns a region as a sequence of its own, without unpacking it.
pub fn Sequence.extract(self, start: Int, end: Int, strand: Strand = :forward) -> Sequence
    fails BadRegion {
  claim fails == not (0 <= start <= end <= @size)

  var builder = Builder()
  builder.add_region(self, start, end, strand)
  builder.finish()
}

// Returns the whole of the opposite strand, which is the reverse complement.
pub fn Sequence.opposite(self) -> Sequence {
  var builder = Builder()
  builder.add(self, :opposite)
  builder.finish()
}

// Counts the bytes that hold the letters. It leaves out the headers, which are about 100 bytes a
// block.
pub fn Sequence.storage(self) -> Storage {
  var storage = Storage {}
  for stored in @blocks { stored.add_storage_to(edit storage) }
  storage
}

// Returns the pieces, one after another.
pub fn join(pieces: [Sequence]) -> Sequence {
  var builder = Builder()
  for piece in pieces { builder.add(piece) }
  builder.finish()
}

// Makes a sequence from pieces that come one at a time, and copies each of them once.
pub type Builder {
  blocks: List<Block> = [],
  draft: block.Draft = block.Draft(),
  // Text that comes after the draft. It waits until it fills the block, since packing each short
  // line by itself would be slow.
  waiting: List<u8> = [],
}

pub fn Builder.new() -> Builder { Builder {} }

// Adds letters, as `pack` reads them. A genome can be added a line at a time, and only one block of
// it is ever held as text.
pub fn Builder.add_text(edit self, text: [u8]) {
  var rest = text
  while not rest.is_empty() {
    decreases rest.size

    room = @draft.room() - @waiting.size
    if room <= 0 { panic("a full block is closed at once") }
    part = rest.first_items(room)
    rest = rest[part.size..]
    if part.size == block_size {
      @blocks.push(Block.pack(part))
    } else {
      @waiting.extend(part)
      if part.size == room { @pack_waiting() }
    }
  }
}

// Adds one strand of a whole sequence.
pub fn Builder.add(edit self, source: Sequence, strand: Strand = :forward) {
  @copy_region(source, source.whole(strand))
}

// Adds one strand of a region. If the region is refused, nothing is added.
pub fn Builder.add_region(
  edit self,
  source: Sequence,
  start: Int,
  end: Int,
  strand: Strand = :forward,
) fails BadRegion {
  claim fails == not (0 <= start <= end <= source.size)
  claim if fails { identical(self, old self) }

  @copy_region(source, source.region(start, end, strand))
}

// Returns all that was added.
pub fn Builder.finish(take self) -> Sequence {
  @pack_waiting()
  size = @blocks.size * block_size + @draft.size
  if @draft.size > 0 { @close_draft() }
  @blocks.shrink_to_fit()
  Sequence { size, blocks: take @blocks }
}

fn Builder.copy_region(edit self, source: Sequence, region: Region) {
  @pack_waiting()
  var done: Size = 0
  while done < region.size() {
    @draft.reserve(min(region.size() - done, @draft.room()))
    span = region.next_span(done, @draft.room())
    @draft.add(source.blocks[span.block], span.start, span.size, region.strand)
    done += span.size
    if @draft.room() == 0 { @close_draft() }
  }
}

fn Builder.pack_waiting(edit self) {
  if @waiting.is_empty() { return }

  packed = Block.pack(@waiting)
  @waiting.clear()
  if packed.size == block_size {
    @blocks.push(packed)
  } else {
    @draft.add(packed, 0, packed.size, :forward)
    if @draft.room() == 0 { @close_draft() }
  }
}

fn Builder.close_draft(edit self) { @blocks.push(replace(edit @draft, block.Draft()).finish()) }

fn Sequence.unpack_region(self, region: Region) -> List<u8> {
  var text = List<u8>()
  text.reserve_exact(region.size())
  while text.size < region.size() {
    done = text.size
    span = region.next_span(done)
    text.grow_by(span.size, 0)
    @blocks[span.block].unpack(span.start, region.strand, edit text[done..])
  }

  text
}

fn Sequence.region(self, start: Int, end: Int, strand: Strand) -> Region fails BadRegion {
  if not (0 <= start <= end <= @size) { fail BadRegion { start, end, size: @size } }
  Region { start, end, strand }
}

fn Sequence.whole(self, strand: Strand) -> Region { Region { start: 0, end: @size, strand } }
