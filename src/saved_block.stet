// One block of a sequence as it's saved: its codes and then its records, just as a packed sequence
// holds them.
//
// A packed sequence's readers trust its bytes, and `==` relies on their having one form. A file can
// be forged, so its blocks never become part of a sequence. They're unpacked here, with each number
// checked, and the letters are packed again.

must only panic explicitly

import ./bases
import ./bits
import ./letters
import ./marks { Change, Marks }
import ./packed { Packed, codes_size }
import ./records { header_size, lowercase_key }
import ./runs { Offset, Runs, block_size }

// The codes, and a bitmap for lowercase and for each byte.
pub const largest_size = block_size / 4 + 257 * (header_size + block_size / 8)

pub fn bytes_of(source: Packed, block: Size) -> List<u8> {
  proved require source.is_valid(), block * block_size < source.size

  end = min((block + 1) * block_size, source.size)
  own = source.records(block)
  source.bytes[block * block_size / 4..codes_size(end)] + own.bytes[..own.size]
}

// Fills `text` with the letters from `start` on of a block of `size` letters. Returns false if the
// bytes can't be read as such a block.
pub fn unpack(saved: [u8], size: Offset, start: Offset, edit text: [u8]) -> Bool {
  require start + text.size <= size

  if saved.size < codes_size(size) { return false }

  bytes = saved + [runs.past_the_end; runs.padding]
  bases.unpack(bytes, start, :forward, edit text)

  // The keys have to rise, which limits the work that a forged block can ask for.
  var at = codes_size(size), least_key = -1
  while at < saved.size {
    decreases saved.size - at

    record = record_at(bytes, at, size) else return false
    if record.key < least_key { return false }

    record.marks.apply(start, :forward, edit text, change_for(record.key))
    (at, least_key) = (record.end, record.key + 1)
  }

  true
}

// The `key` is -1 for lowercase, and otherwise the letter.
data Record { key: Int where -1 <= it < 256, marks: Marks, end: Size }

// Returns the record at `at` in a block of `size` letters, if its marks are safe to read.
fn record_at(bytes: [u8], at: Size, size: Offset) -> Record? {
  require at + runs.padding <= bytes.size

  key = if bytes[at] == lowercase_key { -1 } else { Int(bytes[at]) }
  (is_bitmap, marks_size) = ((bytes[at + 1] & 1) == 1, Int(bytes.load_le16(at + 2) & 0x7fff))
  end = at + header_size + marks_size
  if end > bytes.size - runs.padding { return none }

  if is_bitmap {
    if marks_size != bits.byte_size(size) { return none }
    return Record { key, marks: :bitmap(bytes[at + header_size..end]), end }
  }

  own = Runs { bytes, offset: at + header_size, edge_count: marks_size / 2 }
  if marks_size % marks.bytes_per_run != 0 or not own.is_safe_to_read() { return none }
  Record { key, marks: :runs(own), end }
}

fn change_for(key: Int) -> Change {
  require key < 256

  if key < 0 {
    Change { kept: 0xff, gained: letters.lowercase_bit }
  } else {
    Change { kept: letters.lowercase_bit, gained: u8(key) }
  }
}
