// The front of a saved genome: a header, and an index that lists the sequences and their blocks.
// docs/layout.md gives the layout.
//
// Each block's checksum is in the index and not beside the block. So once the index has been read,
// no block passes for one from another place or another file.

must only panic explicitly

import crc
import cursor { Cursor }
import io
import ../genomes { Genome }
import ./labels { Labels, are_all_allowed, refusal }
import ./packed { codes_size }
import ./runs { Offset, block_size }
import ./saved_block

// The last byte is the layout's version.
const signature = "twobit\0\u{1}"

// The signature, the file's size and the index's size.
const header_size = 24

// The header and each page of the index are followed by a checksum of all of those so far.
const page_size = 1 << 16
const checksum_size = 4

// Returns all that comes before the first block.
pub fn front_of(genome: Genome) -> List<u8> {
  var index = List<u8>(), blocks_size: Size = 0
  for position, sequence in genome.sequences {
    put_text(edit index, genome.labels.key_at(position))
    put_text(edit index, genome.labels.value_at(position))
    index.put_le64(u64(sequence.size))
    for block in 0..sequence.size.ceil_div(block_size) {
      saved = sequence.block_to_save(block)
      index.put_le32(u32(saved.size))
      index.put_le32(crc.crc32c(0, saved))
      blocks_size =
        Size.of(blocks_size + saved.size) else panic("a genome in memory is under 2^56 bytes")
    }
  }

  var front = copy signature.bytes
  front.put_le64(u64(front_size(index.size) + blocks_size))
  front.put_le64(u64(index.size))
  var checksum = crc.crc32c(0, front)
  front.put_le32(checksum)
  for page in index.chunks(page_size) {
    checksum = crc.crc32c(checksum, page)
    front.extend(page)
    front.put_le32(checksum)
  }

  front
}

fn put_text(edit index: List<u8>, text: [u8]) {
  index.put_le64(u64(text.size))
  index.extend(text)
}

fn front_size(index_size: Size) -> Int {
  header_size + index_size + checksum_size * (1 + index_size.ceil_div(page_size))
}

// Why a file is refused.
pub table Damaged | message: Str {
  other_kind      | "the file isn't a saved genome"
  wrong_size      | "the genome's file has been cut short or lengthened"
  bad_index       | "the genome's index is damaged"
  bad_block       | "the genome's letters are damaged"
}

pub Damaged is Shown {
  fn text(self) -> Text { @message }
}

// A block of `letter_count` letters, whose bytes are the `size` from `start` on in the file.
pub data Block { start: Size, size: u32, checksum: u32, letter_count: Offset }

// A sequence's blocks are the index's from `first_block` on.
pub data SequenceEntry { size: Size, first_block: Size }

pub fn SequenceEntry.block_count(self) -> Size { @size.ceil_div(block_size) }

pub type Index {
  pub readonly labels: Labels,
  pub readonly entries: List<SequenceEntry>,  // Each is at its label's position.
  pub readonly blocks: List<Block>,
}
  claim are_all_allowed(@labels) and @entries.size == @labels.size
  claim are_in_order(@blocks) and have_blocks(@entries, @blocks)

pub spec fn are_in_order(blocks: [Block]) -> Bool {
  every j in 0..blocks.size {
    every i in 0..=j {
      blocks[i].start <= blocks[j].start
        and blocks[i].start + blocks[i].size <= blocks[j].start + blocks[j].size <= 1 << 56
    }
  }
}

// Says that each entry has the blocks after those of the one before.
pub spec fn have_blocks(entries: [SequenceEntry], blocks: [Block]) -> Bool {
  blocks_before(entries, entries.size) == blocks.size and every i, entry in entries {
    entry.first_block == blocks_before(entries, i) and entry.has_blocks(blocks)
  }
}

pub spec fn SequenceEntry.has_blocks(self, blocks: [Block]) -> Bool {
  @first_block + @block_count() <= blocks.size
    and every k in @first_block..@first_block + @block_count() {
      blocks[k].letter_count == min(@size - (k - @first_block) * block_size, block_size)
    }
}

pub spec fn blocks_before(entries: [SequenceEntry], position: Int) -> Int {
  if not (0 < position <= entries.size) { return 0 }
  entries[position - 1].first_block + entries[position - 1].block_count()
}

// Reads and checks the front of a file.
pub fn read(file: io.File) -> Index fails Damaged | io.Error {
  claim never panics

  file_size = file.size()
  if file_size < signature.size or read_part(file, 0, signature.size) != signature {
    fail Damaged.other_kind
  }

  var checksum: u32 = 0
  header = read_checked(file, 0, header_size, edit checksum)
  if header.load_le64(8) != u64(file_size) { fail Damaged.wrong_size }
  index_size = Size.of(header.load_le64(16)) else fail Damaged.bad_index

  // The index only grows by pages that have been checked, since a file with holes can be far larger
  // than memory and take no room on a disk.
  var index = List<u8>()
  for done in 0..index_size by page_size {
    size = min(index_size - done, page_size)
    index.extend(read_checked(file, front_size(done), size, edit checksum))
  }

  parse(index, front_size(index_size), file_size) catch _ { fail Damaged.bad_index }
}

pub fn read_part(file: io.File, start: Int, size: Size) -> List<u8> fails Damaged | io.Error {
  claim if succeeds { result.size == size }

  file.read_exact(start, size) else fail Damaged.wrong_size
}

fn read_checked(file: io.File, start: Int, size: Size, edit checksum: u32) -> List<u8>
    fails Damaged | io.Error {
  require size <= page_size

  claim if succeeds { result.size == size }

  var bytes = read_part(file, start, size + checksum_size)
  checksum = crc.crc32c(checksum, bytes[..size])
  if bytes.load_le32(size) != checksum { fail Damaged.bad_index }
  bytes.truncate(size)
  bytes
}

// The blocks have to fill the file from `start` to `end`. A forger can make the checksums right, so
// this checks everything else.
fn parse(bytes: [u8], start: Int, end: Size) -> Index fails Damaged | cursor.Error {
  require start >= 0

  var labels: Labels = Map(), entries = List<SequenceEntry>(), blocks = List<Block>()
  var rest = cursor.new(bytes), at = start
  while not rest.is_at_end() {
    invariant are_in_order(blocks) and have_blocks(entries, blocks)
    invariant every block in blocks { block.start + block.size <= at }
    decreases rest.remaining()

    name = rest.bytes(next_size(edit rest))
    description = rest.bytes(next_size(edit rest))
    if refusal(name, description, is_used: labels.has(name)) is not none { fail Damaged.bad_index }

    entry = SequenceEntry { size: next_size(edit rest), first_block: blocks.size }
    spec earlier = blocks
    for k in 0..entry.block_count() {
      invariant blocks.size == earlier.size + k
        and earlier.is_prefix_of(blocks)
        and are_in_order(blocks)
      invariant every block in blocks { block.start + block.size <= at }
      invariant every j in earlier.size..blocks.size {
        blocks[j].letter_count == min(entry.size - (j - earlier.size) * block_size, block_size)
      }

      letter_count = min(entry.size - k * block_size, block_size)
      (saved_size, checksum) = (rest.le32(), rest.le32())
      if not (codes_size(letter_count) <= saved_size <= min(saved_block.largest_size, end - at)) {
        fail Damaged.bad_index
      }

      blocks.push(Block { start: at, size: saved_size, checksum, letter_count })
      at += saved_size
    }

    labels.put(name.list(), description.list())
    entries.push(entry)
  }

  if at != end { fail Damaged.bad_index }
  Index { labels, entries, blocks }
}

inline fn next_size(edit rest: Cursor) -> Size fails Damaged | cursor.Error {
  Size.of(rest.le64()) else fail Damaged.bad_index
}
