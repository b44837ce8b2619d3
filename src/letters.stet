// Rules about single letters.

import ./plain

// The opposite strand reads backward, and has the complement of each letter.
pub type Strand = forward | opposite

// The bit that an ASCII letter gains in lowercase.
pub const lowercase_bit: u8 = 0x20

// The base that each two-bit code stands for. A base's code is bits 1 and 2 of its ASCII value, in
// either case.
pub const bases: [u8; 4] = ['A', 'C', 'T', 'G']

// The bits that change in a word of 32 codes when each base is exchanged for its complement.
pub const complement_bits: u64 = 0xaaaa_aaaa_aaaa_aaaa

// No two bases end in the same four bits. The other entries hold a byte that ends in other bits,
// so no letter can match them.
const base_ending_in: [u8; 16] = [
  'x', 'A', 'x', 'C', 'T', 'x', 'x', 'G', 'y', 'x', 'x', 'x', 'x', 'x', 'x', 'x',
]

// Returns the bits in which a letter differs from the uppercase base that ends as it does. In a
// vector, the lookup is one shuffle.
pub inline fn oddness(letter: u8) -> u8 { base_ending_in[Int(letter & 15)] ^ letter }

// Says whether the letter is A, C, G or T, in either case.
pub inline fn is_base(letter: u8) -> Bool {
  claim result == (letter is 'A' | 'C' | 'G' | 'T' | 'a' | 'c' | 'g' | 't')

  (oddness(letter) & ~lowercase_bit) == 0
}

pub inline fn is_lowercase(letter: u8) -> Bool {
  claim result == (letter is 'a'..='z')

  letter -% 'a' < 26
}

pub inline fn uppercase(letter: u8) -> u8 {
  claim result == if letter is 'a'..='z' { letter - 32 } else { letter }

  if is_lowercase(letter) { letter & ~lowercase_bit } else { letter }
}

// The letter across from an uppercase one. An ambiguity code stands for a set of bases, so its
// complement is the code for theirs.
pub table complement(letter: u8) -> u8 {
  'A'  => 'T'
  'T'  => 'A'
  'C'  => 'G'
  'G'  => 'C'
  'R'  => 'Y'
  'Y'  => 'R'
  'K'  => 'M'
  'M'  => 'K'
  'B'  => 'V'
  'V'  => 'B'
  'D'  => 'H'
  'H'  => 'D'
  else => letter
}

claim every letter: u8 { complement(complement(letter)) == letter }

// A complement that changed a letter's kind would belong in another part of its block.
claim every letter: u8 {
  is_base(complement(letter)) == is_base(letter)
    and is_lowercase(complement(letter)) == is_lowercase(letter)
}

// Returns what an uppercase letter of the forward strand reads as on this one.
pub fn Strand.reading(self, letter: u8) -> u8 {
  claim if not is_lowercase(letter) { result == plain.read_as(letter, self) }

  match self {
    :forward => letter
    :opposite => complement(letter)
  }
}
