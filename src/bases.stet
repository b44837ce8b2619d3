// The two-bit codes of A, C, G and T, four to a byte, as a string of bits.

import ./bits
import ./letters { Strand }

// What each code reads as on the opposite strand.
const complements: [u8; 4] = ['T', 'G', 'A', 'C']

claim every i in 0..4 { complements[i] == letters.complement(letters.bases[i]) }

// Packs every letter as if it were a base, so the codes of other letters mean nothing.
pub simd fn pack(text: [u8]) -> List<u8> {
  var codes = bits.zeros(2 * text.size)
  whole_bytes = text.size / 4
  edit whole = codes[..whole_bytes]
  for i in 0..whole_bytes { whole[i] = pack_four(text.load_le32(4 * i)) }

  rest = text[4 * whole_bytes..]
  if not rest.is_empty() { codes[whole_bytes] = pack_four(u32(rest.load_le64_padded())) }
  codes
}

// The multiplication moves each byte's code into the top byte, where they can't collide.
inline fn pack_four(four: u32) -> u8 {
  claim every i in 0..4 {
    letter = u8((four >> (8 * i)) & 0xff)
    if letters.is_base(letter) {
      letters.bases[Int((result >> (2 * i)) & 3)] == letter.upper_ascii()
    }
  }

  u8((((four >> 1) & 0x0303_0303) *% 0x0104_1040) >> 24)
}

pub fn letter(codes: [u8], at: Size) -> u8 { letters.bases[code(codes, at)] }

inline fn code(codes: [u8], at: Size) -> Int { Int((codes[at / 4] >> (2 * (at % 4))) & 3) }

// Fills `text` with the bases from `start` on. For the opposite strand it writes their complements,
// and leaves reversing them to the caller.
pub simd fn unpack(codes: [u8], start: Size, strand: Strand, edit text: [u8]) {
  alphabet = match strand {
    :forward => letters.bases
    :opposite => complements
  }

  head = min((4 - start % 4) % 4, text.size)
  whole_bytes = (text.size - head) / 4
  tail = head + 4 * whole_bytes
  for i in 0..head { text[i] = alphabet[code(codes, start + i)] }
  for i in tail..text.size { text[i] = alphabet[code(codes, start + i)] }

  edit to = text[head..tail]
  for i, four in codes[(start + head) / 4..][..whole_bytes] {
    to[4 * i] = alphabet[Int(four & 3)]
    to[4 * i + 1] = alphabet[Int((four >> 2) & 3)]
    to[4 * i + 2] = alphabet[Int((four >> 4) & 3)]
    to[4 * i + 3] = alphabet[Int(four >> 6)]
  }
}

// Copies one strand of `count` codes, from `start` on, to `at` in `to`, which has to be clear
// there.
pub fn transfer(from: [u8], start: Size, count: Size, strand: Strand, edit to: [u8], at: Size) {
  match strand {
    :forward => bits.transfer(from, 2 * start, 2 * count, edit to, 2 * at)
    :opposite => bits.transfer_mirrored(
      from,
      2 * start,
      2 * count,
      edit to,
      2 * at,
      word => opposite_word(word),
    )
  }
}

// Returns the opposite strand of 32 bases.
inline fn opposite_word(word: u64) -> u64 {
  claim every i in 0..32 {
    base_in(result, i) == letters.complement(base_in(word, 31 - i))
  }

  bits.reverse_pairs(word) ^ letters.complement_bits
}

spec fn base_in(word: u64, at: Int) -> u8 { letters.bases[Int((word >> (2 * at)) & 3)] }

pub proof fn opposite_twice_restores_a_word(word: u64) {
  claim opposite_word(opposite_word(word)) == word
}
