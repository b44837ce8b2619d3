// A short sequence of nothing but uppercase bases, as most of a sequencer's reads are. Its codes
// are kept in the sequence itself, so it needs no allocation.

import masks
import cpu/simd512
import ./bases { row_size }
import ./directory { Entry, entry_size }
import ./letters
import ./packed
import ./runs

// With a sequence's size and the tag of its form, these fill six words.
const codes_size = 39

pub const most_letters = 4 * codes_size

pub type ShortSize = Int where 0 <= it <= most_letters

// The codes past the last letter are 0.
pub type Codes = [u8; codes_size]

// Returns none if the text has anything but uppercase bases.
pub inline fn pack(text: [u8]) -> Codes? {
  require text.size <= most_letters

  if text.size >= row_size { return pack_rows(text) }

  var row = [u8('A'); row_size]
  row[..text.size].copy_from(text)
  pack_rows(row)
}

// Rows overlap where they'd pass the end. They have to start at a byte of codes, so that may leave
// up to three letters for the last byte.
inline fn pack_rows(text: [u8]) -> Codes? {
  require row_size <= text.size <= most_letters

  last = text.size - row_size
  var others: u64 = 0
  for at in [0, min(row_size, last), last] {
    row = text[at..at + row_size]
    others |= masks.bitmask_x64(k => not letters.is_uppercase_base(row[k]))
  }

  if others != 0 { return none }

  var codes = [u8(0); codes_size + 1]
  for byte in [0, min(row_size, last) / 4, last / 4] {
    for k, four in bases.pack_row(text[4 * byte..4 * byte + row_size]) { codes[byte + k] = four }
  }

  codes[text.size / 4] =
    u8(Int(bases.pack_four(text.load_le32(text.size - 4))) >> (8 - 2 * (text.size % 4)))
  copy codes[..codes_size]
}

pub inline fn opposite(codes: Codes, size: ShortSize) -> Codes {
  // What's before the codes comes out after them, as zeros.
  var padded = [u8.wrap(letters.complement_bits); 128], flipped = [u8(0); 64]
  padded[64..64 + codes_size].copy_from(codes)
  for k, word in bases.words_at<8>(padded, size, :opposite) { flipped.store_le64(8 * k, word) }
  copy flipped[..codes_size]
}

pub simd fn unpack(codes: Codes, size: ShortSize) -> List<u8> {
  simd512.enable()
  var text = List<u8>(), padded = [u8(0); 64]
  text.reserve_exact(size.round_up(row_size))
  padded[..codes_size].copy_from(codes)
  reader = bases.reader_at(0, :forward)
  for i in 0..most_letters.ceil_div(row_size) {
    if size <= row_size * i { break }
    text.extend(reader.row(padded, row_size / 4 * i))
  }

  text.truncate(size)
  text
}

const records_start = codes_size + 1
const widened_size = records_start + packed.padding + entry_size

// Returns the codes as the bytes of a packed sequence, with no records.
pub inline fn widened(codes: Codes) -> [u8; widened_size] {
  var bytes = [runs.past_the_end; widened_size]
  bytes[..codes_size].copy_from(codes)
  bytes.store_le64(widened_size - entry_size, Entry(records_start, 0, 0).word)
  bytes
}

// Returns the codes of a packed sequence, if they fit and it has no records.
pub inline fn narrowed(source: packed.Packed) -> Codes? {
  if source.size > most_letters or source.has_records() { return none }

  var codes = [u8(0); codes_size]
  used = source.size.ceil_div(4)
  codes[..used].copy_from(source.bytes[..used])
  codes
}
