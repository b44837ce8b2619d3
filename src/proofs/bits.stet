part of bits

pub proof fn loaded_bits(bits: [u8], at: Int) {
  require 0 <= at, at + 8 <= bits.size

  claim every k in 0..64 { has_bit(bits.load_le64(at), k) == bit(bits, 8 * at + k) }
}

pub spec fn ones_before(word: u64, end: Int) -> Int {
  if end <= 0 { 0 } else { ones_before(word, end - 1) + Int(has_bit(word, end - 1)) }
}

proof fn runs_in_word(bits: [u8], index: Int) {
  require 0 <= index, 8 * index + 8 <= bits.size

  spec previous = if index == 0 { 0 } else { bits.load_le64(8 * index - 8) }
  spec starts = run_starts(bits.load_le64(8 * index), previous)
  claim runs_before(bits, 64 * index + 64) == runs_before(bits, 64 * index) + starts.count_ones()

  loaded_bits(bits, 8 * index)
  if index > 0 { loaded_bits(bits, 8 * index - 8) }
  prove every k in 0..64 {
    has_bit(starts, k) == (bit(bits, 64 * index + k) and not bit(bits, 64 * index + k - 1))
  }

  prove every k in 0..=64 {
    runs_before(bits, 64 * index + k) == runs_before(bits, 64 * index) + ones_before(starts, k)
  }
}

pub proof fn bit_in_byte(bits: [u8], at: Int) {
  require 0 <= at < 8 * bits.size

  claim bit(bits, at) == has_bit(bits[at / 8], at % 8)
}

pub proof fn bits_of_part(whole: [u8], part: [u8], byte: Int) {
  require appears_at(whole, part, byte)

  claim every i in 0..8 * part.size { bit(part, i) == bit(whole, 8 * byte + i) }
  claim every i in 8 * byte..8 * (byte + part.size) { bit(whole, i) == bit(part, i - 8 * byte) }
}

spec fn without_pairs(pairs: u8, unwanted: u8, half: Int) -> u8 {
  pairs & pairs_kept[Int(if half == 0 { unwanted & 15 } else { unwanted >> 4 })]
}

proof fn pair_is_cleared(pairs: u8, unwanted: u8, half: Int, k: Int) {
  require 0 <= half < 2, 0 <= k < 8

  claim has_bit(without_pairs(pairs, unwanted, half), k)
    == (has_bit(pairs, k) and not has_bit(unwanted, 4 * half + k / 2))
}

proof fn bit_of_flags(flags: [Bool], byte: Int, k: Int) {
  require 0 <= k < 8

  claim has_bit(byte_of_flags(flags, byte), k) == is_set(flags, 8 * byte + k) by { cases k }
}

pub proof fn strings_are_equal(a: [u8], b: [u8]) {
  require a.size == b.size, every i in 0..8 * a.size { bit(a, i) == bit(b, i) }

  claim a == b

  prove every byte in 0..a.size { a[byte] == b[byte] } by {
    prove every k in 0..8 { has_bit(a[byte], k) == has_bit(b[byte], k) } by {
      bit_in_byte(a, 8 * byte + k)
    }
  }
}

pub proof fn runs_grow(bits: [u8], from: Int, to: Int) {
  require from <= to

  claim runs_before(bits, from) <= runs_before(bits, to)
  claim if every i in from..to { not bit(bits, i) } {
    runs_before(bits, from) == runs_before(bits, to)
  }
}

pub proof fn stored_bits(bits: [u8], at: Int, word: u64) {
  require has_le64(bits, at, word)

  claim every k in 0..64 { bit(bits, 8 * at + k) == has_bit(word, k) }
}
