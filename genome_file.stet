// Saves a genome in one file, and reads back just the parts of it that are asked for.

pub module
must only panic explicitly

import crc
import grants
import io
import ./genomes { Genome, Listing }
import ./src/file_index { Block, Entry }
import ./src/region { Region, Span }
import ./src/runs { block_size }
import ./src/saved_block
import ./twobit { BadRegion, Builder, Sequence, Strand }

// Saves a genome as the file `name`, which is replaced whole or not at all.
pub fn save(genome: Genome, folder: grants.Writable, name: Str) fails io.Error uses files {
  folder.save_with(name, add => {
    add(file_index.front_of(genome))
    for _, entry in genome.entries {
      for block in 0..entry.sequence.size.ceil_div(block_size) {
        add(entry.sequence.block_to_save(block))
      }
    }
  })
}

// The file isn't as it was saved. It's `:other_kind`, `:wrong_size`, `:bad_index` or `:bad_block`.
pub type Damaged = file_index.Damaged

// No sequence of the genome has exactly this name.
pub data UnknownName { name: List<u8> }

pub UnknownName is Shown {
  fn text(self) -> Text { "no sequence is named {@name.utf8_lossy()}" }
}

// An open file. It's closed when it's dropped.
pub type GenomeFile { file: io.File, entries: Map<List<u8>, Entry> }

// Reads and checks a file's index, but none of its letters.
pub fn open(take file: io.File) -> GenomeFile fails Damaged | io.Error uses files.read {
  entries = file_index.read(file)
  GenomeFile { file, entries }
}

// Lists the sequences, in the order that they were added.
pub fn GenomeFile.list(self) -> List<Listing> {
  @entries.map((name, entry) => Listing { name, description: entry.description, size: entry.size })
}

// Returns the text of a region, as `Sequence.letters` does.
pub fn GenomeFile.letters(
  self,
  name: [u8],
  start: Int,
  end: Int,
  strand: Strand = :forward,
) -> List<u8> fails UnknownName | BadRegion | Damaged | io.Error uses files.read {
  forward = @extract(name, start, end)
  forward.letters(0, forward.size, strand)
}

// Returns a region as a sequence of its own, as `Sequence.extract` does.
pub fn GenomeFile.extract(
  self,
  name: [u8],
  start: Int,
  end: Int,
  strand: Strand = :forward,
) -> Sequence fails UnknownName | BadRegion | Damaged | io.Error uses files.read {
  entry = @entries.get(name) else fail UnknownName { name }
  if not (0 <= start <= end <= entry.size) { fail BadRegion { start, end, size: entry.size } }

  forward = @read_alone(entry, start, end)
  if strand is :forward { forward } else { forward.opposite() }
}

// Loads one whole sequence.
pub fn GenomeFile.load_sequence(self, name: [u8]) -> Sequence fails UnknownName | Damaged | io.Error
    uses files.read {
  entry = @entries.get(name) else fail UnknownName { name }
  @read_alone(entry, 0, entry.size)
}

// Loads the whole genome, which checks every byte that opening didn't.
pub fn GenomeFile.load(self) -> Genome fails Damaged | io.Error uses files.read {
  var genome = Genome(), window = Window { limit: @file.size() }
  for name, entry in @entries {
    sequence = @read(entry, 0, entry.size, edit window)
    genome.add(name, sequence, entry.description) catch _ { never }
  }

  genome
}

// Reads no more of the file than the blocks that the region touches.
fn GenomeFile.read_alone(self, entry: Entry, start: Size, end: Size) -> Sequence
    fails Damaged | io.Error {
  require start <= end <= entry.size

  if start == end { return twobit.pack("") }

  last = entry.blocks[(end - 1) / block_size]
  var window = Window { limit: last.start + last.size }
  @read(entry, start, end, edit window)
}

fn GenomeFile.read(self, entry: Entry, start: Size, end: Size, edit window: Window) -> Sequence
    fails Damaged | io.Error {
  require start <= end <= entry.size

  region = Region { start, end, strand: :forward }
  var builder = Builder(), scratch = List.filled(min(region.size(), block_size), u8(0))
  var done: Size = 0
  while done < region.size() {
    decreases region.size() - done

    span = region.next_span(done)
    block = entry.blocks[span.block]
    window.cover(@file, block)
    edit text = scratch[..span.size]
    unpack_checked(window.bytes_of(block), block.checksum, entry.size, span, edit text)
    if span.size == region.size() { return twobit.pack(text) }

    builder.add_text(text)
    done += span.size
  }

  builder.finish()
}

// Fills `text` with the letters of a span, in a sequence of `size` letters.
fn unpack_checked(saved: [u8], checksum: u32, size: Size, span: Span, edit text: [u8])
    fails Damaged {
  own_size = min(size - span.block * block_size, block_size)
  if crc.crc32c(0, saved) != checksum
      or not saved_block.unpack(saved, own_size, span.start, edit text) {
    fail :bad_block
  }
}

// The bytes of the file from `start` on that were read last. Small blocks are read many at a time,
// but nothing is read ahead from `limit` on.
type Window { start: Size = 0, bytes: List<u8> = [], limit: Int }

const window_size = 1 << 17

fn Window.cover(edit self, file: io.File, block: Block) fails Damaged | io.Error {
  if @start <= block.start and block.start + block.size <= @start + @bytes.size { return }

  size = max(Int(block.size), min(@limit - block.start, window_size))
  @bytes = file_index.read_part(file, block.start, size)
  @start = block.start
}

fn Window.bytes_of(self, block: Block) -> [u8] { @bytes[block.start - @start..][..block.size] }
