// The two-bit codes of A, C, G and T, four to a byte, as a string of bits.

import cpu/simd512
import ./bits
import ./letters { Strand }

// What each code reads as on the opposite strand.
const complements: [u8; 4] = ['T', 'G', 'A', 'C']

claim every i in 0..4 { complements[i] == letters.complement(letters.bases[i]) }

// Packs every letter as if it were a base, so the codes of other letters mean nothing.
pub simd fn pack(text: [u8]) -> List<u8> {
  var codes = bits.zeros(2 * text.size)
  whole_bytes = text.size / 4
  edit whole = codes[..whole_bytes]
  for i in 0..whole_bytes { whole[i] = pack_four(text.load_le32(4 * i)) }

  rest = text[4 * whole_bytes..]
  if not rest.is_empty() { codes[whole_bytes] = pack_four(u32(rest.load_le64_padded())) }
  codes
}

// The multiplication moves each byte's code into the top byte, where they can't collide.
inline fn pack_four(four: u32) -> u8 {
  claim every i in 0..4 {
    letter = u8((four >> (8 * i)) & 0xff)
    if letters.is_base(letter) {
      letters.bases[Int((result >> (2 * i)) & 3)] == letter.upper_ascii()
    }
  }

  u8((((four >> 1) & 0x0303_0303) *% 0x0104_1040) >> 24)
}

pub fn letter(codes: [u8], at: Size) -> u8 { letters.bases[code(codes, at)] }

inline fn code(codes: [u8], at: Size) -> Int { Int((codes[at / 4] >> (2 * (at % 4))) & 3) }

// Text is made and read this many letters at a time.
pub const row_size = 64

pub type Row = [u8; row_size]

// How to turn codes into a row of bases. Each letter takes the byte `byte_of` of the codes, and
// keeps two bits of either its `low` half or its `high` half. `alphabet` names the base for those.
data Reader { byte_of: Row, low: Row, high: Row, alphabet: [u8; 16] }

// The readers of each strand, for each number of codes that their first byte has before the row's.
const readers: [[Reader; 4]; 2] = [readers_of(:forward), readers_of(:opposite)]

fn readers_of(strand: Strand) -> [Reader; 4] {
  var all = [Reader {
    byte_of: [0; row_size],
    low: [0; row_size],
    high: [0; row_size],
    alphabet: [0; 16],
  }; 4]

  for skipped, edit reader in all {
    for k in 0..row_size {
      at = skipped + if strand is :forward { k } else { row_size - 1 - k }
      reader.byte_of[k] = u8(at / 4)
      pair = u8(3 << (2 * (at % 4)))
      (reader.low[k], reader.high[k]) = (pair & 15, pair >> 4)
    }

    for code, base in if strand is :forward { letters.bases } else { complements } {
      reader.alphabet[code] = base
      reader.alphabet[code << 2] = base
    }
  }

  all
}

// Returns the reader for rows that start at `start`, or at any multiple of 4 from it.
pub inline fn reader_at(start: Size, strand: Strand) -> Reader {
  readers[Int(strand is :opposite)][start % 4]
}

// Returns one strand of the row of bases whose first code is in `codes[byte]`. It loads 32 bytes.
pub inline fn Reader.row(self, codes: [u8], byte: Size) -> Row {
  near = codes[byte..byte + 32]
  var loaded = [u8(0); 32], row = [u8(0); row_size]
  for k in 0..32 { loaded[k] = near[k] }
  for k in 0..row_size { row[k] = loaded[Int(@byte_of[k] & 31)] }
  for k in 0..row_size {
    row[k] = @alphabet[Int((row[k] & (@low[k] & 15)) | ((row[k] >> 4) & @high[k]))]
  }

  row
}

// Fills `text` with one strand of the bases from `start` on. At least 32 bytes have to follow the
// last of their codes.
pub simd fn unpack(codes: [u8], start: Size, strand: Strand, edit text: [u8]) {
  simd512.enable()
  size = text.size
  if size < row_size {
    row = reader_at(start, strand).row(codes, start / 4)
    text.copy_from(if strand is :forward { row[..size] } else { row[row_size - size..] })
    return
  }

  reader = reader_at(start, strand)
  for i in 0..size / row_size {
    at = if strand is :forward { row_size * i } else { size - row_size * (i + 1) }
    put_row(edit text, at, reader.row(codes, start / 4 + row_size / 4 * i))
  }

  // What's left over is done as a whole row, which overlaps the one before.
  last = start + size - row_size
  last_row = reader_at(last, strand).row(codes, last / 4)
  put_row(edit text, if strand is :forward { size - row_size } else { 0 }, last_row)
}

inline fn put_row(edit text: [u8], at: Size, row: Row) {
  edit place = text[at..at + row_size]
  for k in 0..row_size { place[k] = row[k] }
}

// Copies one strand of `count` codes, from `start` on, to `at` in `to`, which has to be clear
// there.
pub fn transfer(from: [u8], start: Size, count: Size, strand: Strand, edit to: [u8], at: Size) {
  match strand {
    :forward => bits.transfer(from, 2 * start, 2 * count, edit to, 2 * at)
    :opposite => bits.transfer_mirrored(
      from,
      2 * start,
      2 * count,
      edit to,
      2 * at,
      word => opposite_word(word),
    )
  }
}

// Returns the opposite strand of 32 bases.
inline fn opposite_word(word: u64) -> u64 {
  claim every i in 0..32 {
    base_in(result, i) == letters.complement(base_in(word, 31 - i))
  }

  bits.reverse_pairs(word) ^ letters.complement_bits
}

spec fn base_in(word: u64, at: Int) -> u8 { letters.bases[Int((word >> (2 * at)) & 3)] }

pub proof fn opposite_twice_restores_a_word(word: u64) {
  claim opposite_word(opposite_word(word)) == word
}
