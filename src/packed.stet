// A whole sequence as one string of bytes, which has three parts:
// - The two-bit codes of all of its letters, padded with zeros to a whole number of words.
// - A directory, with an entry for each block that says where its records start.
// - The records of each block in turn.
//
// In a large sequence, reading any of it means a wait for memory. Here the place of a letter's code
// is known at once, and the directory is small enough to stay in the cache, so the code and the
// marks are waited for together.

import ./bases
import ./letters { Strand }
import ./records { Records, Storage }
import ./region { Region }
import ./runs { block_size }

pub const entry_size = 8

pub data Packed { size: Size, bytes: [u8] }

// The bytes that the codes of `size` letters take.
pub inline fn codes_size(size: Size) -> Size { (size + 31) / 32 * 8 }

inline fn block_count(size: Size) -> Size { (size + block_size - 1) / block_size }

inline fn Packed.entry(self, block: Size) -> u64 {
  @bytes.load_le64(codes_size(@size) + entry_size * block)
}

pub inline fn Packed.records(self, block: Size) -> Records {
  all = @bytes[codes_size(@size) + entry_size * block_count(@size)..]
  start = Int(@entry(block))
  end = if block + 1 < block_count(@size) { Int(@entry(block + 1)) } else { all.size }
  Records { bytes: all[start..], size: end - start }
}

pub fn Packed.letter(self, at: Size) -> u8 {
  @records(at / block_size).letter(at % block_size, bases.letter(@bytes, at))
}

pub fn Packed.storage(self) -> Storage {
  var storage = Storage { bases: codes_size(@size) }
  for block in 0..block_count(@size) { @records(block).add_storage_to(edit storage) }
  storage
}

pub fn Packed.unpack(self, region: Region) -> List<u8> {
  var text = List.filled(region.size(), u8(0)), done: Size = 0
  while done < text.size {
    span = region.next_span(done)
    edit part = text[done..][..span.size]
    bases.unpack(@bytes, span.block * block_size + span.start, region.strand, edit part)
    if region.strand is :opposite { part.reverse() }
    @records(span.block).apply(span.start, region.strand, edit part)
    done += span.size
  }

  text
}
