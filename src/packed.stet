// A whole sequence as one string of bytes, which has four parts:
// - The two-bit codes of all of its letters, padded with zeros to a whole number of words.
// - A directory, with an entry for each block that says where its records start.
// - The records of each block in turn.
// - Some zeros, so that a vector can be loaded from any of those.
//
// In a large sequence, reading any of it means a wait for memory. Here the place of a letter's code
// is known at once, and the directory is small enough to stay in the cache, so the code and the
// marks are waited for together.

import hint
import cpu/simd512
import ./bases
import ./directory { Entry, entry_size }
import ./letters { Strand }
import ./records { Records, Storage }
import ./region { Region }
import ./runs { Runs, block_size }

pub const padding = runs.padding

pub data Packed { size: Size, bytes: [u8] }

// The bytes that the codes of `size` letters take.
pub inline fn codes_size(size: Size) -> Size { (size + 31) / 32 * 8 }

inline fn block_count(size: Size) -> Size { (size + block_size - 1) / block_size }

pub inline fn Packed.entry(self, block: Size) -> Entry {
  Entry { word: @bytes.load_le64(codes_size(@size) + entry_size * block) }
}

inline fn Packed.records_start(self) -> Size { codes_size(@size) + entry_size * block_count(@size) }

pub inline fn Packed.records(self, block: Size) -> Records {
  all = @bytes[@records_start()..]
  start = @entry(block).records_start()
  is_last = block + 1 == block_count(@size)
  end = if is_last { all.size - padding } else { @entry(block + 1).records_start() }
  Records { bytes: all[start..], size: end - start }
}

// Returns the lowercase of a block whose entry says that some of it is usual.
pub inline fn Packed.lowercase(self, entry: Entry) -> Runs {
  run_count = entry.lowercase_runs()

  // With no runs there's no header either, and nothing but the padding is sure to follow.
  start = @records_start() + entry.records_start() + records.header_size * Int(run_count > 0)
  Runs { bytes: @bytes[start..], edge_count: 2 * run_count }
}

pub simd fn Packed.letter(self, at: Size) -> u8 {
  simd512.enable()
  base = bases.letter(@bytes, at)
  entry = @entry(at / block_size)
  offset = at % block_size
  if not entry.is_usual(offset, 1) {
    hint.cold_path()
    return @records(at / block_size).letter(offset, base)
  }

  base | (letters.lowercase_bit * u8(@lowercase(entry).edges_up_to(offset) % 2))
}

pub fn Packed.storage(self) -> Storage {
  var storage = Storage { bases: codes_size(@size) }
  for block in 0..block_count(@size) { @records(block).add_storage_to(edit storage) }
  storage
}

pub fn Packed.unpack(self, region: Region) -> List<u8> {
  var text = List.filled(region.size(), u8(0)), done: Size = 0
  while done < text.size {
    span = region.next_span(done)
    edit part = text[done..][..span.size]
    bases.unpack(@bytes, span.block * block_size + span.start, region.strand, edit part)
    if region.strand is :opposite { part.reverse() }
    @records(span.block).apply(span.start, region.strand, edit part)
    done += span.size
  }

  text
}
