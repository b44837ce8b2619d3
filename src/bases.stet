// The two-bit codes of A, C, G and T, four to a byte, as a string of bits.

import cpu/simd512
import ./bits
import ./letters { Strand }

// What each code reads as on the opposite strand.
const complements: [u8; 4] = ['T', 'G', 'A', 'C']

claim every i in 0..4 { complements[i] == letters.complement(letters.bases[i]) }

// Text is made and read this many letters at a time.
pub const row_size = 64

pub type Row = [u8; row_size]

// Returns the row of a text that starts at `at`. Past the text's end it has A, whose code is 0.
pub inline fn row_at(text: [u8], at: Size) -> Row {
  rest = text[at..]
  var row = [u8('A'); row_size]
  if rest.size >= row_size {
    row.copy_from(rest[..row_size])
  } else {
    row[..rest.size].copy_from(rest)
  }

  row
}

// Returns the codes of a row of letters. It packs every letter as if it were a base, so the codes
// of other letters mean nothing.
pub inline fn pack_row(text: [u8]) -> [u8; row_size / 4] {
  require text.size == row_size

  var codes = [u8(0); row_size / 4]
  for k in 0..row_size / 4 { codes[k] = pack_four(text.load_le32(4 * k)) }
  codes
}

// The multiplication moves each byte's code into the top byte, where they can't collide.
inline fn pack_four(four: u32) -> u8 {
  claim every i in 0..4 {
    letter = u8((four >> (8 * i)) & 0xff)
    if letters.is_base(letter) {
      letters.bases[Int((result >> (2 * i)) & 3)] == letter.upper_ascii()
    }
  }

  u8(((four & 0x0606_0606) *% 0x0082_0820) >> 24)
}

pub fn letter(codes: [u8], at: Size) -> u8 { letters.bases[code(codes, at)] }

inline fn code(codes: [u8], at: Size) -> Int { Int((codes[at / 4] >> (2 * (at % 4))) & 3) }

// How to turn codes into a row of bases. Each letter takes the byte `byte_of` of the codes, and
// keeps two bits of either its `low` half or its `high` half. `alphabet` names the base for those.
data Reader { byte_of: Row, low: Row, high: Row, alphabet: [u8; 16] }

// The readers of each strand, for each number of codes that their first byte has before the row's.
const readers: [[Reader; 4]; 2] = [readers_of(:forward), readers_of(:opposite)]

fn readers_of(strand: Strand) -> [Reader; 4] {
  var all = [Reader {
    byte_of: [0; row_size],
    low: [0; row_size],
    high: [0; row_size],
    alphabet: [0; 16],
  }; 4]

  for skipped, edit reader in all {
    for k in 0..row_size {
      at = skipped + if strand is :forward { k } else { row_size - 1 - k }
      reader.byte_of[k] = u8(at / 4)
      pair = u8(3 << (2 * (at % 4)))
      (reader.low[k], reader.high[k]) = (pair & 15, pair >> 4)
    }

    for code, base in if strand is :forward { letters.bases } else { complements } {
      reader.alphabet[code] = base
      reader.alphabet[code << 2] = base
    }
  }

  all
}

// Returns the reader for rows that start at `start`, or at any multiple of 4 from it.
pub inline fn reader_at(start: Size, strand: Strand) -> Reader {
  readers[Int(strand is :opposite)][start % 4]
}

// Returns one strand of the row of bases whose first code is in `codes[byte]`. It loads 32 bytes.
pub inline fn Reader.row(self, codes: [u8], byte: Size) -> Row {
  near = codes[byte..byte + 32]
  var loaded = [u8(0); 32], row = [u8(0); row_size]
  for k in 0..32 { loaded[k] = near[k] }
  for k in 0..row_size { row[k] = loaded[Int(@byte_of[k] & 31)] }
  for k in 0..row_size { row[k] = @base(k, row[k]) }
  row
}

inline fn Reader.base(self, k: Size, four: u8) -> u8 {
  @alphabet[Int((four & (@low[k] & 15)) | ((four >> 4) & @high[k]))]
}

// Returns the 32 bases of a word of codes.
pub inline fn unpack_word(word: u64) -> [u8; 32] {
  reader = reader_at(0, :forward)
  codes = word.le_bytes()
  var row = [u8(0); 32]
  for k in 0..32 { row[k] = codes[k / 4] }
  for k in 0..32 { row[k] = reader.base(k, row[k]) }
  row
}

// Fills `text` with one strand of the bases from `start` on. At least 32 bytes have to follow the
// last of their codes.
pub simd fn unpack(codes: [u8], start: Size, strand: Strand, edit text: [u8]) {
  simd512.enable()
  size = text.size
  if size < row_size {
    row = reader_at(start, strand).row(codes, start / 4)
    text.copy_from(if strand is :forward { row[..size] } else { row[row_size - size..] })
    return
  }

  reader = reader_at(start, strand)
  for i in 0..size / row_size {
    at = if strand is :forward { row_size * i } else { size - row_size * (i + 1) }
    put_row(edit text, at, reader.row(codes, start / 4 + row_size / 4 * i))
  }

  // What's left over is done as a whole row, which overlaps the one before.
  last = start + size - row_size
  last_row = reader_at(last, strand).row(codes, last / 4)
  put_row(edit text, if strand is :forward { size - row_size } else { 0 }, last_row)
}

inline fn put_row(edit text: [u8], at: Size, row: Row) {
  edit place = text[at..at + row_size]
  for k in 0..row_size { place[k] = row[k] }
}

// Codes are copied in groups of this many words, of 32 letters each.
pub const group_size = 4

// Copies one strand of `count` codes, from `start` on, to `at` in `to`. It keeps what's before
// `at`, but may write over what comes after the copy. At least 32 bytes have to follow the last
// word of `from` that it needs.
pub inline fn transfer(
  from: [u8],
  start: Size,
  count: Size,
  strand: Strand,
  edit to: [u8],
  at: Size,
) {
  require count > 0

  match strand {
    :forward => transfer_strand(from, start, count, :forward, edit to, at)
    :opposite => transfer_strand(from, start, count, :opposite, edit to, at)
  }
}

inline fn transfer_strand(
  from: [u8],
  start: Size,
  count: Size,
  strand: Strand,
  edit to: [u8],
  at: Size,
) {
  end = start + count
  first = if strand is :forward { word_at(from, start) } else { opposite_before(from, end) }
  put_word(edit to, at, first)

  // The smaller steps are only taken near either end of `from`, or the end of `to`.
  var done = 32 - at % 32
  done = transfer_groups<2 * group_size>(from, start, end, strand, edit to, at, done)
  if done >= count { return }

  done = transfer_groups<group_size>(from, start, end, strand, edit to, at, done)
  while done < count {
    word = if strand is :forward {
      word_at(from, start + done)
    } else {
      opposite_before(from, end - done)
    }

    to.store_le64((at + done) / 4, word)
    done += 32
  }
}

// Goes on with a transfer that has `done` codes, `n` words at a time, as far as both strings have
// room. Returns how many it has then.
inline fn transfer_groups<n>(
  from: [u8],
  start: Size,
  end: Size,
  strand: Strand,
  edit to: [u8],
  at: Size,
  done: Size,
) -> Size {
  var moved = done, place = (at + done) / 4
  while moved < end - start and place + 8 * n <= to.size {
    source = if strand is :forward { start + moved } else { end - moved - 32 * n }
    if source < 0 or source / 32 * 8 + 8 * n + 8 > from.size { break }

    words = words_at<n>(from, source, strand)
    edit group = to[place..place + 8 * n]
    for k in 0..n { group.store_le64(8 * k, words[k]) }
    place += 8 * n
    moved += 32 * n
  }

  moved
}

// Puts as many of a word's codes at `at` as fit in the word that's there.
pub inline fn put_word(edit codes: [u8], at: Size, word: u64) {
  used = 2 * (at % 32)
  kept = codes.load_le64(at / 32 * 8) & ((u64(1) << used) - 1)
  codes.store_le64(at / 32 * 8, kept | (word <<% used))
}

// Returns one strand of `n` words of codes, from `start` on.
pub inline fn words_at<n>(codes: [u8], start: Size, strand: Strand) -> [u64; n] {
  near = codes[start / 32 * 8..start / 32 * 8 + 8 * n + 8]
  shift = 2 * (start % 32)
  var words = [u64(0); n], ordered = [u64(0); n]
  for k in 0..n {
    words[k] =
      (near.load_le64(8 * k) >> shift) | ((near.load_le64(8 * k + 8) <<% 1) <<% (63 - shift))
  }

  if strand is :forward { return words }
  for k in 0..n { ordered[k] = opposite_word(words[n - 1 - k]) }
  ordered
}

inline fn word_at(codes: [u8], start: Size) -> u64 { words_at<1>(codes, start, :forward)[0] }

// Returns the opposite strand of the 32 codes before `end`, or of as many as there are.
inline fn opposite_before(codes: [u8], end: Size) -> u64 {
  require end > 0

  start = max(end - 32, 0)
  opposite_word(word_at(codes, start)) >> (2 * (start + 32 - end))
}

// Clears the rest of the word that has the last of `size` codes.
pub inline fn clear_after(edit codes: [u8], size: Size) {
  require size > 0

  last = (size - 1) / 32 * 8
  codes.store_le64(last, codes.load_le64(last) & (u64.max_value() >> (62 - 2 * ((size - 1) % 32))))
}

// Returns the opposite strand of 32 bases.
pub inline fn opposite_word(word: u64) -> u64 {
  claim every i in 0..32 {
    base_in(result, i) == letters.complement(base_in(word, 31 - i))
  }

  bits.reverse_pairs(word) ^ letters.complement_bits
}

spec fn base_in(word: u64, at: Int) -> u8 { letters.bases[Int((word >> (2 * at)) & 3)] }

pub proof fn opposite_twice_restores_a_word(word: u64) {
  claim opposite_word(opposite_word(word)) == word
}
