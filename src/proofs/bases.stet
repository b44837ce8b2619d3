part of bases

pub proof fn code_in_byte(codes: [u8], at: Int) {
  require 0 <= at < 4 * codes.size

  claim code_at(codes, at) == code_in(codes[at / 4], at % 4)
}

proof fn code_in_word_byte(word: u64, at: Int) {
  require 0 <= at < 32

  claim code_in(word, at) == code_in(word.le_bytes()[at / 4], at % 4)
}

pub proof fn codes_of_part(whole: [u8], part: [u8], byte: Int) {
  require appears_at(whole, part, byte)

  claim every i in 0..4 * part.size { code_at(part, i) == code_at(whole, 4 * byte + i) }
  claim every i in 4 * byte..4 * (byte + part.size) {
    code_at(whole, i) == code_at(part, i - 4 * byte)
  }
}

pub proof fn code_is_two_bits(codes: [u8], at: Int) {
  require 0 <= at < 4 * codes.size

  claim code_at(codes, at) == Int(bits.bit(codes, 2 * at)) + 2 * Int(bits.bit(codes, 2 * at + 1))
}

spec fn packs_four(four: u8, text: [u8], at: Int) -> Bool {
  opaque

  0 <= at <= text.size - 4 and every k in 0..4 { code_in(four, k) == code_of(text[at + k]) }
}

proof fn four_are_packed(text: [u8], at: Int) {
  require 0 <= at, at + 4 <= text.size

  claim packs_four(pack_four(text.load_le32(at)), text, at)
}

proof fn readers_are_right(skipped: Int, strand: Strand) {
  require 0 <= skipped < 4

  spec reader = readers[Int(strand is :opposite)][skipped]
  claim reader.is_for(skipped, strand)

  prove every k in 0..row_size {
    at = plain.place(skipped, row_size, strand, k)
    reader.byte_of[k] == at / 4
      and reader.low[k] == low_half(at % 4)
      and reader.high[k] == high_half(at % 4)
  }

  prove every code in 0..4 {
    reader.alphabet[code] == base_for(code, strand)
      and reader.alphabet[4 * code] == base_for(code, strand)
  }
}

spec fn low_half(at: Int) -> u8 {
  match at {
    0 => 3
    1 => 12
    else => 0
  }
}

spec fn high_half(at: Int) -> u8 {
  match at {
    2 => 3
    3 => 12
    else => 0
  }
}

proof fn reader_reads(reader: Reader, skipped: Int, strand: Strand, k: Int, four: u8) {
  require reader.is_for(skipped, strand), 0 <= k < row_size

  spec at = plain.place(skipped, row_size, strand, k)
  claim reader.byte_of[k] == at / 4
    and reader.base(k, four) == base_for(code_in(four, at % 4), strand)
}

proof fn row_is_unpacked(
  reader: Reader,
  row: Row,
  codes: [u8],
  byte: Int,
  skipped: Int,
  strand: Strand,
) {
  require reader.is_for(skipped, strand), 0 <= skipped < 4, 0 <= byte, byte + 32 <= codes.size
  require every k in 0..row_size {
    row[k] == reader.base(k, codes[byte + Int(reader.byte_of[k] & 31)])
  }

  claim is_unpacked(row, codes, 4 * byte + skipped, strand)
}

pub proof fn replaces_codes(before: [u8], codes: [u8], part: [u8], byte: Int) {
  require codes.size == before.size, 0 <= byte <= codes.size - part.size
  require every k in 0..codes.size {
    codes[k] == if 0 <= k - byte < part.size { part[k - byte] } else { before[k] }
  }

  claim every i in 0..4 * codes.size {
    code_at(codes, i)
      == if 0 <= i - 4 * byte < 4 * part.size {
        code_at(part, i - 4 * byte)
      } else {
        code_at(before, i)
      }
  }
}

pub proof fn reads_a_code(letter: u8, strand: Strand) {
  spec seen = plain.read_as(letter, strand)
  claim plain.is_base(seen) == plain.is_base(letter)
    and plain.is_lowercase(seen) == plain.is_lowercase(letter)
  claim if plain.is_base(letter) { code_of(seen) == read_code(code_of(letter), strand) }
}

pub proof fn words_are_equal(a: u64, b: u64) {
  require every k in 0..32 { code_in(a, k) == code_in(b, k) }

  claim a == b

  prove every k in 0..32 { (a >> (2 * k)) & 3 == (b >> (2 * k)) & 3 }
}
