// A whole sequence as one string of bytes, which has four parts:
// - The two-bit codes of all of its letters, padded with zeros to a whole number of words.
// - The records of each block in turn.
// - Some zeros, so that a vector can be loaded from any of those.
// - A directory, with an entry for each block that says where its records start. The first block's
//   is last, so that finding one takes no sums but its own.
//
// In a large sequence, reading any of it means a wait for memory. Here the place of a letter's code
// is known at once, and the directory is small enough to stay in the cache, so the code and the
// marks are waited for together.

import hint
import cpu/simd512
import ./bases
import ./directory { Entry, entry_size }
import ./letters { Strand }
import ./records { Records, Storage }
import ./region { Region }
import ./runs { Runs, block_size }

// The directory has at least one entry, which makes up the rest of what runs need.
pub const padding = runs.padding - entry_size

pub data Packed { size: Size, bytes: [u8] }

// The bytes that the codes of `size` letters take.
pub inline fn codes_size(size: Size) -> Size { (size + 31) / 32 * 8 }

inline fn block_count(size: Size) -> Size { (size + block_size - 1) / block_size }

pub inline fn Packed.entry(self, block: Size) -> Entry {
  Entry { word: @bytes.load_le64(@bytes.size - entry_size * (block + 1)) }
}

pub inline fn Packed.records(self, block: Size) -> Records {
  start = @entry(block).records_start()
  end = if block + 1 < block_count(@size) {
    @entry(block + 1).records_start()
  } else {
    @bytes.size - entry_size * block_count(@size) - padding
  }

  Records { bytes: @bytes[start..], size: end - start }
}

// Returns the lowercase of a block whose entry says that some of it is usual.
pub inline fn Packed.lowercase(self, entry: Entry) -> Runs {
  edge_count = 2 * entry.lowercase_runs()

  // With no runs there's no header either, and nothing but the padding is sure to follow.
  offset = entry.records_start() + min(2 * edge_count, records.header_size)
  Runs { bytes: @bytes, offset, edge_count }
}

pub simd fn Packed.letter(self, at: Size) -> u8 {
  simd512.enable()
  base = bases.letter(@bytes, at)
  entry = @entry(at / block_size)
  offset = at % block_size
  if not entry.is_usual_at(offset) {
    hint.cold_path()
    return @records(at / block_size).letter(offset, base)
  }

  base | (letters.lowercase_bit * u8(@lowercase(entry).edges_up_to(offset) % 2))
}

pub fn Packed.storage(self) -> Storage {
  var storage = Storage { bases: codes_size(@size) }
  for block in 0..block_count(@size) { @records(block).add_storage_to(edit storage) }
  storage
}

pub fn Packed.unpack(self, region: Region) -> List<u8> {
  var text = List.filled(region.size(), u8(0)), done: Size = 0
  while done < text.size {
    span = region.next_span(done)
    edit part = text[done..][..span.size]
    bases.unpack(@bytes, span.block * block_size + span.start, region.strand, edit part)
    if region.strand is :opposite { part.reverse() }
    @records(span.block).apply(span.start, region.strand, edit part)
    done += span.size
  }

  text
}
