// The four bytes that start a record: its letter, a byte that says whether its marks are a bitmap,
// and two bytes for their size.

must only panic explicitly

import ./format
import ./runs { block_size }

pub const header_size = 4

// Says what a record marks. It's `lowercase_key`, or else a letter in uppercase, and a block's
// records are in the order of their keys. The claims have their own keys, in src/plain.stet.
pub type RecordKey = Int where lowercase_key <= it < 256

pub const lowercase_key = -1

// What's stored for `lowercase_key`. No other record needs it, since their letters are uppercase.
const lowercase_letter: u8 = 'a'

// This is set in the second byte if the marks are a bitmap, and not if they're runs.
const bitmap_bit: u8 = 1

// This is set in both halves of a header. A search of runs may read the four bytes after them as
// two more edges, and those bytes are often the next header, so each half has to be past the end
// of any block.
const past_the_end_bit: u16 = u16(runs.past_the_end) << 8

pub data Header { key: RecordKey, is_bitmap: Bool, marks_size: Size }

// Reads any four bytes as a header, so the size in one from a file has yet to be checked.
pub inline fn Header.read(bytes: [u8], at: Size) -> Header {
  proved require at + header_size <= bytes.size

  Header {
    key: if bytes[at] == lowercase_letter { lowercase_key } else { Int(bytes[at]) },
    is_bitmap: (bytes[at + 1] & bitmap_bit) != 0,
    marks_size: Int(bytes.load_le16(at + 2) & ~past_the_end_bit),
  }
}

// Returns the header's bytes as a little-endian word.
pub inline fn Header.word(self) -> u32 {
  require @marks_size <= block_size / 8

  letter = if @key == lowercase_key { lowercase_letter } else { u8(@key) }
  form = if @is_bitmap { bitmap_bit } else { 0 }
  low = u16(letter) | (u16(form) << 8) | past_the_end_bit
  high = u16(@marks_size) | past_the_end_bit
  u32(low) | (u32(high) << 16)
}

pub inline fn Header.write_to(self, edit bytes: List<u8>) {
  proved require @marks_size <= block_size / 8

  claim bytes == old bytes + format.header(format.letter_for(@key), @is_bitmap, @marks_size)

  bytes.put_le32(@word())
}
