// The front of a saved genome: a header, and an index that lists the sequences and their blocks.
// README.md gives the layout.
//
// Each block's checksum is in the index and not beside the block. So once the index has been read,
// no block passes for one from another place or another file.

must only panic explicitly

import crc
import ../genomes { Genome }
import ./runs { block_size }

// The last byte is the layout's version.
const signature = "twobit\0\u{1}"

// The signature, the file's size and the index's size.
const header_size = 24

// The header and each page of the index are followed by a checksum of all of those so far.
const page_size = 1 << 16
const checksum_size = 4

// Returns all that comes before the first block.
pub fn front_of(genome: Genome) -> List<u8> {
  var index = List<u8>(), blocks_size: Size = 0
  for name, entry in genome.entries {
    put_text(edit index, name)
    put_text(edit index, entry.description)
    index.put_le64(u64(entry.sequence.size))
    for block in 0..entry.sequence.size.ceil_div(block_size) {
      saved = entry.sequence.block_to_save(block)
      index.put_le32(u32(saved.size))
      index.put_le32(crc.crc32c(0, saved))
      blocks_size += saved.size
    }
  }

  var front = copy signature.bytes
  front.put_le64(u64(front_size(index.size) + blocks_size))
  front.put_le64(u64(index.size))
  var checksum = crc.crc32c(0, front)
  front.put_le32(checksum)
  for page in index.chunks(page_size) {
    checksum = crc.crc32c(checksum, page)
    front.extend(page)
    front.put_le32(checksum)
  }

  front
}

fn put_text(edit index: List<u8>, text: [u8]) {
  index.put_le64(u64(text.size))
  index.extend(text)
}

fn front_size(index_size: Size) -> Int {
  header_size + index_size + checksum_size * (1 + index_size.ceil_div(page_size))
}
