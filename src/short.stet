// A short sequence of nothing but uppercase bases, as most of a sequencer's reads are. Its codes
// are kept in the sequence itself, so it needs no allocation.

import masks
import cpu/simd512
import ./bases { row_size }
import ./directory { Entry, entry_size }
import ./letters
import ./packed
import ./runs

// This many fit beside the tag of a form.
pub const most_letters = 152

pub type ShortSize = Int where 0 <= it <= most_letters

const word_count = 5

// The codes past the last letter are 0.
pub type Codes = [u64; word_count]

// Returns none if the text has anything but uppercase bases.
pub inline fn pack(text: [u8]) -> Codes? {
  require text.size <= most_letters

  var codes = [u8(0); 48]
  if not pack_rows(text, edit codes) { return none }
  var words = [u64(0); word_count]
  for k in 0..word_count { words[k] = codes.load_le64(8 * k) }
  words
}

simd fn pack_rows(text: [u8], edit codes: [u8; 48]) -> Bool {
  require text.size <= most_letters

  simd512.enable()
  var others: u64 = 0
  for i in 0..3 {
    row = bases.row_at(text, row_size * i)
    others |= masks.bitmask_x64(k => letters.oddness(row[k]) != 0)
    for k, four in bases.pack_row(row) { codes[row_size / 4 * i + k] = four }
    if text.size <= row_size * (i + 1) { break }
  }

  others == 0
}

pub fn letter(codes: Codes, at: ShortSize) -> u8 {
  letters.bases[Int((codes[at / 32] >> (2 * (at % 32))) & 3)]
}

pub inline fn opposite(codes: Codes, size: ShortSize) -> Codes {
  // The words are reversed whole, which puts the unused codes first, and then those are dropped.
  var flipped = [u64(0); 2 * word_count + 1], words = [u64(0); word_count]
  for k, word in codes { flipped[word_count - 1 - k] = bases.opposite_word(word) }
  unused = 32 * word_count - size
  shift = 2 * (unused % 32)
  for k in 0..word_count {
    (low, high) = (flipped[unused / 32 + k], flipped[unused / 32 + k + 1])
    words[k] = (low >> shift) | ((high <<% 1) <<% (63 - shift))
  }

  words
}

pub inline fn unpack(codes: Codes, size: ShortSize) -> List<u8> {
  [a, b, c, d, e] = codes
  unpack_words(a, b, c, d, e, size)
}

simd fn unpack_words(a: u64, b: u64, c: u64, d: u64, e: u64, size: ShortSize) -> List<u8> {
  simd512.enable()
  var text = List<u8>()
  text.reserve_exact((size + 31) / 32 * 32)
  for i, word in [a, b, c, d, e] {
    if size <= 32 * i { break }
    text.extend(bases.unpack_word(word))
  }

  text.truncate(size)
  text
}

const records_start = 8 * word_count
const widened_size = records_start + packed.padding + entry_size

// Returns the codes as the bytes of a packed sequence, with no records.
pub inline fn widened(codes: Codes) -> [u8; widened_size] {
  var bytes = [runs.past_the_end; widened_size]
  for k, word in codes { bytes.store_le64(8 * k, word) }
  bytes.store_le64(widened_size - entry_size, Entry(records_start, 0, 0).word)
  bytes
}

// Returns the codes of a packed sequence, if they fit and it has no records.
pub inline fn narrowed(source: packed.Packed) -> Codes? {
  if source.size > most_letters or source.has_records() { return none }

  var words = [u64(0); word_count]
  for k in 0..word_count {
    if 32 * k < source.size { words[k] = source.bytes.load_le64(8 * k) }
  }

  words
}
