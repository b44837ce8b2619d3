// Saves a genome in one file, and reads back just the parts of it that are asked for.

pub module
must only panic explicitly

import crc
import grants
import io
import parallel
import ./genomes { Genome, Listing }
import ./src/file_index { Block, SequenceEntry, Index }
import ./src/runs { Offset, block_size }
import ./src/saved_block
import ./twobit { BadRegion, Sequence, Strand }

// Saves a genome as the file `name`, which is replaced whole or not at all.
pub fn save(genome: Genome, folder: grants.Writable, name: Str) fails io.Error uses files {
  folder.save_with(name, add => {
    add(file_index.front_of(genome))
    for sequence in genome.sequences {
      for block in 0..sequence.size.ceil_div(block_size) { add(sequence.block_to_save(block)) }
    }
  })
}

// The file isn't as it was saved. It's `:other_kind`, `:wrong_size`, `:bad_index` or `:bad_block`.
pub type Damaged = file_index.Damaged

// No sequence of the genome has exactly this name.
pub data UnknownName { name: List<u8> }

pub UnknownName is Shown {
  fn text(self) -> Text { "no sequence is named {@name.utf8_lossy()}" }
}

// An open file. It's closed when it's dropped.
pub type GenomeFile { file: io.File, index: Index }

// Reads and checks a file's index, but none of its letters.
pub fn open(take file: io.File) -> GenomeFile fails Damaged | io.Error uses files.read {
  claim never panics

  index = file_index.read(file)
  GenomeFile { file, index }
}

// Lists the sequences, in the order that they were added.
pub fn GenomeFile.list(self) -> List<Listing> {
  claim never panics

  List.filled_by(@index.labels.size, i => Listing {
    name: @index.labels.key_at(i),
    description: @index.labels.value_at(i),
    size: @index.entries[i].size,
  })
}

// Returns the text of a region, as `Sequence.letters` does.
pub fn GenomeFile.letters(
  self,
  name: [u8],
  start: Int,
  end: Int,
  strand: Strand = :forward,
) -> List<u8> fails UnknownName | BadRegion | Damaged | io.Error uses files.read {
  claim never panics

  forward = @extract(name, start, end)
  forward.letters(0, forward.size, strand)
}

// Returns a region as a sequence of its own, as `Sequence.extract` does.
pub fn GenomeFile.extract(
  self,
  name: [u8],
  start: Int,
  end: Int,
  strand: Strand = :forward,
) -> Sequence fails UnknownName | BadRegion | Damaged | io.Error uses files.read {
  claim never panics

  entry = @entry(name)
  if not (0 <= start <= end <= entry.size) { fail BadRegion { start, end, size: entry.size } }

  forward = @read_region(entry, start, end)
  if strand is :forward { forward } else { forward.opposite() }
}

// Loads one whole sequence.
pub fn GenomeFile.load_sequence(self, name: [u8]) -> Sequence fails UnknownName | Damaged | io.Error
    uses files.read {
  claim never panics

  entry = @entry(name)
  @read_region(entry, 0, entry.size)
}

// Loads the whole genome, which checks every byte that opening didn't.
pub fn GenomeFile.load(self) -> Genome fails Damaged | io.Error uses files.read {
  claim never panics

  var sequences = List<Sequence>(), reading = Reading { rest: @index.blocks }
  sequences.reserve_exact(@index.entries.size)
  for position, entry in @index.entries {
    invariant reading.is_valid()
      and reading.left() == @index.blocks.size - file_index.blocks_before(@index.entries, position)

    sequences.push(reading.next(@file, entry.block_count()))
  }

  Genome.of(@index.labels, sequences)
}

fn GenomeFile.entry(self, name: [u8]) -> SequenceEntry fails UnknownName {
  position = @index.labels.position(name) else fail UnknownName { name }
  @index.entries[position]
}

fn GenomeFile.read_region(self, entry: SequenceEntry, start: Size, end: Size) -> Sequence
    fails Damaged | io.Error {
  require start <= end <= entry.size
  proved require entry.has_blocks(@index.blocks)

  if start == end { return twobit.pack("") }

  blocks = @index.blocks[entry.first_block..][start / block_size..end.ceil_div(block_size)]
  var reading = Reading { rest: blocks, start: start % block_size, end: (end - 1) % block_size + 1 }
  reading.next(@file, blocks.size)
}

// Reads blocks that follow each other in the file, from the letter `start` of the first up to the
// letter `end` of the last. It reads a batch at a time, and shares its blocks among the cores.
type Reading {
  rest: [Block],
  start: Offset = 0,
  end: Offset = block_size,
  // The batch's blocks that haven't been taken, with the next one last.
  ready: List<Sequence> = [],
}

spec fn Reading.is_valid(self) -> Bool {
  file_index.are_in_order(@rest)
    and (every piece in @ready { piece.size <= block_size })
    and (@start == 0
      or (@rest.size > 0
        and @start <= @rest[0].letter_count
        and (@rest.size > 1 or @start <= @end)))
}

spec fn Reading.left(self) -> Int { @rest.size + @ready.size }

// About how many bytes a batch has.
const batch_size = 1 << 20

// Returns the next `count` blocks as one sequence.
fn Reading.next(edit self, file: io.File, count: Size) -> Sequence fails Damaged | io.Error {
  proved require @is_valid(), count <= @left(), count * block_size <= 1 << 56

  claim never panics
  claim if succeeds { @is_valid() and @left() == (old self).left() - count }

  if count == 1 { return @next_block(file) }

  var pieces = List<Sequence>()
  for k in 0..count {
    invariant pieces.sum(piece => piece.size) <= k * block_size

    pieces.push(@next_block(file))
  }

  twobit.join(pieces)
}

fn Reading.next_block(edit self, file: io.File) -> Sequence fails Damaged | io.Error {
  proved require @is_valid(), @left() > 0

  claim if succeeds {
    @is_valid() and @left() == (old self).left() - 1 and result.size <= block_size
  }

  if @ready.is_empty() { @read_batch(file) }
  @ready.pop() else never
}

fn Reading.read_batch(edit self, file: io.File) fails Damaged | io.Error {
  proved require @is_valid(), @rest.size > 0

  claim if succeeds {
    @is_valid() and @left() == old @rest.size and @ready.size > 0
  }

  from = @rest[0].start
  count = @rest.find_where(block => block.start - from >= batch_size) else @rest.size
  bytes = file_index.read_part(file, from, @rest[count - 1].start + @rest[count - 1].size - from)
  @ready = @unpack_batch(bytes, count)
  @ready.reverse()
  @rest = @rest[count..]
  @start = 0
}

// A function that has a parallel loop can't wait, so this is apart from the reading.
fn Reading.unpack_batch(self, bytes: [u8], count: Size) -> List<Sequence> fails Damaged {
  proved require @is_valid(), 0 < count <= @rest.size
  proved require @rest[count - 1].start + @rest[count - 1].size == @rest[0].start + bytes.size

  claim if succeeds {
    result.size == count and every piece in result { piece.size <= block_size }
  }

  parallel.filled_by(count, k => {
    block = @rest[k]
    start = if k == 0 { @start } else { 0 }
    end = if k == @rest.size - 1 { min(@end, block.letter_count) } else { block.letter_count }
    checked_letters(bytes[block.start - @rest[0].start..][..block.size], block, start, end)
  })
}

fn checked_letters(saved: [u8], block: Block, start: Offset, end: Offset) -> Sequence
    fails Damaged {
  require start <= end <= block.letter_count

  claim if succeeds {
    result.size == end - start and crc.crc32c(0, saved) == block.checksum
  }

  claim every text: List<u8> {
    if text.size == block.letter_count
        and saved_block.is_saved(saved, text)
        and crc.crc32c(0, saved) == block.checksum {
      succeeds and result.contents == text[start..end]
    }
  }

  // No change to one byte gets past the checksum.
  claim every at in 0..saved.size {
    every byte: u8 {
      if byte != saved[at] and crc.crc32c_of(0, saved.with_item_at(at, byte)) == block.checksum {
        fails
      }
    }
  } by {
    crc.crc32c_shows_change(0, saved, at, byte)  // It holds of a CRC, and not of any checksum.
  }

  if crc.crc32c(0, saved) != block.checksum { fail :bad_block }

  var letters = List.filled(end - start, u8(0))
  if not saved_block.unpack(saved, block.letter_count, start, edit letters) { fail :bad_block }
  twobit.pack(letters)
}
