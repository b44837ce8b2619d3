// The two-bit codes of A, C, G and T, four to a byte, as a string of bits.

must only panic explicitly

part proofs/bases

import masks
import cpu/simd512
import ./bits
import ./letters { Strand }
import ./plain

// The code at a position. For proofs, it's 0 outside the string.
pub spec fn code_at(codes: [u8], at: Int) -> Int {
  opaque

  claim 0 <= result < 4

  if 0 <= at < 4 * codes.size { Int((codes[at / 4] >> (2 * (at % 4))) & 3) } else { 0 }
}

pub spec fn code_in(word: u64, at: Int) -> Int {
  opaque

  claim 0 <= result < 4

  if 0 <= at < 32 { Int((word >> (2 * at)) & 3) } else { 0 }
}

pub spec fn code_among(words: [u64], at: Int) -> Int {
  if 0 <= at < 32 * words.size { code_in(words[at / 32], at % 32) } else { 0 }
}

// The code that a letter is packed as, which only means something for a base.
pub spec fn code_of(letter: u8) -> Int {
  opaque

  claim 0 <= result < 4

  Int((letter >> 1) & 3)
}

pub spec fn read_code(code: Int, strand: Strand) -> Int {
  if strand is :forward { code } else if code < 2 { code + 2 } else { code - 2 }
}

// The base that a strand reads for a code.
pub spec fn base_for(code: Int, strand: Strand) -> u8 {
  opaque

  plain.read_as(
    match code {
      0 => 'A'
      1 => 'C'
      2 => 'T'
      else => 'G'
    },
    strand,
  )
}

// The bytes that `size` codes take, in whole words.
pub spec fn room_for(size: Int) -> Int { (size + 31) / 32 * 8 }

// What each code reads as on the opposite strand.
const complements: [u8; 4] = ['T', 'G', 'A', 'C']

claim every i in 0..4 { complements[i] == letters.complement(letters.bases[i]) }

// Text is made and read this many letters at a time.
pub const row_size = 64

pub type Row = [u8; row_size]

// Returns the row of a text that starts at `at`. Past the text's end it has A, whose code is 0.
pub inline fn row_at(text: [u8], at: Size) -> Row {
  require at <= text.size

  claim every k in 0..row_size {
    result[k] == if at + k < text.size { text[at + k] } else { 'A' }
  }

  rest = text[at..]
  var row = [u8('A'); row_size]
  if rest.size >= row_size {
    row.copy_from(rest[..row_size])
  } else {
    row[..rest.size].copy_from(rest)
  }

  row
}

// Returns a bit for each letter of a row that isn't an uppercase base.
pub inline fn odd_letters(row: Row) -> u64 {
  claim (result == 0) == every k in 0..row_size { letters.oddness(row[k]) == 0 }

  masks.bitmask_x64(k => letters.oddness(row[k]) != 0)
}

// Returns the codes of a row of letters. It packs every letter as if it were a base, so the codes
// of other letters mean nothing.
pub inline fn pack_row(text: [u8]) -> [u8; row_size / 4] {
  require text.size == row_size
  claim every k in 0..row_size { code_at(result, k) == code_of(text[k]) }

  var codes = [u8(0); row_size / 4]
  for k in 0..row_size / 4 {
    invariant every i in 0..k { packs_four(codes[i], text, 4 * i) }

    codes[k] = pack_four(text.load_le32(4 * k))
    prove packs_four(codes[k], text, 4 * k) by { four_are_packed(text, 4 * k) }
  }

  codes
}

// Packs a row of letters into the codes from `byte` on.
pub inline fn store_row(edit codes: [u8], byte: Size, text: [u8]) {
  require text.size == row_size, byte + row_size / 4 <= codes.size

  claim every i in 0..4 * codes.size {
    code_at(codes, i)
      == if 0 <= i - 4 * byte < row_size {
        code_of(text[i - 4 * byte])
      } else {
        code_at(old codes, i)
      }
  }

  packed = pack_row(text)
  for k, four in packed { codes[byte + k] = four }
}

// Packs a row of letters onto the end of the codes.
pub inline fn add_row(edit codes: List<u8>, text: Row) {
  spec size = 4 * old codes.size
  claim 4 * codes.size == size + row_size
  claim every i in 0..size + row_size {
    code_at(codes, i) == if i < size { code_at(old codes, i) } else { code_of(text[i - size]) }
  }

  packed = pack_row(text)
  codes.extend(packed)
}

// The multiplication moves each byte's code into the top byte, where they can't collide.
inline fn pack_four(four: u32) -> u8 {
  claim every i in 0..4 {
    letter = u8((four >> (8 * i)) & 0xff)
    if letters.is_base(letter) {
      letters.bases[Int((result >> (2 * i)) & 3)] == letter.upper_ascii()
    }
  }

  u8(((four & 0x0606_0606) *% 0x0082_0820) >> 24)
}

pub fn letter(codes: [u8], at: Size) -> u8 {
  require at < 4 * codes.size

  claim result == base_for(code_at(codes, at), :forward)

  letters.bases[Int((codes[at / 4] >> (2 * (at % 4))) & 3)]
}

// How to turn codes into a row of bases. Each letter takes the byte `byte_of` of the codes, and
// keeps two bits of either its `low` half or its `high` half. `alphabet` names the base for those.
data Reader { byte_of: Row, low: Row, high: Row, alphabet: [u8; 16] }

// Says that this is the strand's reader for rows that begin `skipped` codes into a byte.
pub spec fn Reader.is_for(self, skipped: Int, strand: Strand) -> Bool {
  opaque

  every k in 0..row_size {
    at = plain.place(skipped, row_size, strand, k)
    @byte_of[k] == at / 4
      and every four: u8 { @base(k, four) == base_for(code_in(four, at % 4), strand) }
  }
}

// The readers of each strand, for each number of codes that their first byte has before the row's.
const readers: [[Reader; 4]; 2] = [readers_of(:forward), readers_of(:opposite)]

fn readers_of(strand: Strand) -> [Reader; 4] {
  var all = [Reader {
    byte_of: [0; row_size],
    low: [0; row_size],
    high: [0; row_size],
    alphabet: [0; 16],
  }; 4]

  for skipped, edit reader in all {
    for k in 0..row_size {
      at = skipped + if strand is :forward { k } else { row_size - 1 - k }
      reader.byte_of[k] = u8(at / 4)
      pair = u8(3 << (2 * (at % 4)))
      (reader.low[k], reader.high[k]) = (pair & 15, pair >> 4)
    }

    for code, base in if strand is :forward { letters.bases } else { complements } {
      reader.alphabet[code] = base
      reader.alphabet[code << 2] = base
    }
  }

  all
}

// Returns the reader for rows that start at `start`, or at any multiple of 4 from it.
pub inline fn reader_at(start: Size, strand: Strand) -> Reader {
  claim result.is_for(start % 4, strand)

  proof readers_are_right(start % 4, strand)
  readers[Int(strand is :opposite)][start % 4]
}

// Says that `text` is one strand of the bases from `start` on.
pub spec fn is_unpacked(text: [u8], codes: [u8], start: Int, strand: Strand) -> Bool {
  every k in 0..text.size {
    text[k] == base_for(code_at(codes, plain.place(start, text.size, strand, k)), strand)
  }
}

// Returns one strand of the row of bases whose first code is in `codes[byte]`. It loads 32 bytes.
pub inline fn Reader.row(self, codes: [u8], byte: Size) -> Row {
  require byte + 32 <= codes.size

  claim every strand: Strand {
    every skipped in 0..4 {
      if @is_for(skipped, strand) { is_unpacked(result, codes, 4 * byte + skipped, strand) }
    }
  }

  near = codes[byte..byte + 32]
  var loaded = [u8(0); 32], row = [u8(0); row_size]
  for k in 0..32 { loaded[k] = near[k] }
  for k in 0..row_size { row[k] = loaded[Int(@byte_of[k] & 31)] }
  for k in 0..row_size { row[k] = @base(k, row[k]) }
  prove every strand: Strand {
    every skipped in 0..4 {
      if @is_for(skipped, strand) { is_unpacked(row, codes, 4 * byte + skipped, strand) }
    }
  } by {
    row_is_unpacked(self, row, codes, byte, skipped, strand)
  }

  row
}

inline fn Reader.base(self, k: Size, four: u8) -> u8 {
  require k < row_size

  @alphabet[Int((four & (@low[k] & 15)) | ((four >> 4) & @high[k]))]
}

// Returns the 32 bases of a word of codes.
pub inline fn unpack_word(word: u64) -> [u8; 32] {
  claim every k in 0..32 { result[k] == base_for(code_in(word, k), :forward) }

  reader = reader_at(0, :forward)
  codes = word.le_bytes()
  var row = [u8(0); 32]
  for k in 0..32 { row[k] = codes[k / 4] }
  for k in 0..32 { row[k] = reader.base(k, row[k]) }
  prove every k in 0..32 { row[k] == base_for(code_in(word, k), :forward) } by {
    reader_reads(reader, 0, :forward, k, codes[k / 4])
    code_in_word_byte(word, k)
  }

  row
}

// Fills `text` with one strand of the bases from `start` on. At least 32 bytes have to follow the
// last of their codes.
pub simd fn unpack(codes: [u8], start: Size, strand: Strand, edit text: [u8]) {
  require (start + text.size) / 4 + 32 <= codes.size

  claim is_unpacked(text, codes, start, strand)

  simd512.enable()
  size = text.size
  if size < row_size {
    row = reader_at(start, strand).row(codes, start / 4)
    text.copy_from(if strand is :forward { row[..size] } else { row[row_size - size..] })
    return
  }

  reader = reader_at(start, strand)
  for i in 0..size / row_size {
    invariant every k in 0..size {
      at = plain.place(start, size, strand, k)
      at >= start + row_size * i or text[k] == base_for(code_at(codes, at), strand)
    }

    at = if strand is :forward { row_size * i } else { size - row_size * (i + 1) }
    put_row(edit text, at, reader.row(codes, start / 4 + row_size / 4 * i))
  }

  // What's left over is done as a whole row, which overlaps the one before.
  last = start + size - row_size
  last_row = reader_at(last, strand).row(codes, last / 4)
  put_row(edit text, if strand is :forward { size - row_size } else { 0 }, last_row)
}

inline fn put_row(edit text: [u8], at: Size, row: Row) {
  require at + row_size <= text.size

  claim every k in 0..text.size {
    text[k] == if at <= k < at + row_size { row[k - at] } else { (old text)[k] }
  }

  edit place = text[at..at + row_size]
  for k in 0..row_size { place[k] = row[k] }
}

// Codes are copied in groups of this many words, of 32 letters each.
pub const group_size = 4

// Says that the first `done` codes of a transfer are in `to`, after the ones that it had `before`.
pub spec fn is_transferred(
  from: [u8],
  start: Int,
  count: Int,
  strand: Strand,
  before: [u8],
  to: [u8],
  at: Int,
  done: Int,
) -> Bool {
  every i in 0..at + min(done, count) {
    code_at(to, i)
      == if i < at {
        code_at(before, i)
      } else {
        read_code(code_at(from, plain.place(start, count, strand, i - at)), strand)
      }
  }
}

// Copies one strand of `count` codes, from `start` on, to `at` in `to`. It keeps what's before
// `at`, but may write over what comes after the copy. A word has to follow the last one of
// `from` that it needs.
pub inline fn transfer(
  from: [u8],
  start: Size,
  count: Size,
  strand: Strand,
  edit to: [u8],
  at: Size,
) {
  proved require count > 0,
    room_for(start + count) + 8 <= from.size,
    room_for(at + count) <= to.size

  claim is_transferred(from, start, count, strand, old to, to, at, count)

  match strand {
    :forward => transfer_strand(from, start, count, :forward, edit to, at)
    :opposite => transfer_strand(from, start, count, :opposite, edit to, at)
  }
}

inline fn transfer_strand(
  from: [u8],
  start: Size,
  count: Size,
  strand: Strand,
  edit to: [u8],
  at: Size,
) {
  proved require count > 0,
    room_for(start + count) + 8 <= from.size,
    room_for(at + count) <= to.size

  claim is_transferred(from, start, count, strand, old to, to, at, count)

  end = start + count
  put_word(edit to, at, next_word(from, start, end, strand, 0))

  // The smaller steps are only taken near either end of `from`, or the end of `to`.
  var done = 32 - at % 32
  done = transfer_groups<2 * group_size>(from, start, end, strand, edit to, at, done)
  if done >= count { return }

  done = transfer_groups<group_size>(from, start, end, strand, edit to, at, done)
  while done < count {
    invariant (at + done) % 32 == 0
    invariant is_transferred(from, start, count, strand, old to, to, at, done)

    store_word(edit to, (at + done) / 4, next_word(from, start, end, strand, done))
    done += 32
  }
}

// Returns the codes that a strand has next, once `done` of those from `start` to `end` are read.
inline fn next_word(codes: [u8], start: Size, end: Size, strand: Strand, done: Size) -> u64 {
  proved require start + done < end, room_for(end) + 8 <= codes.size

  claim every k in 0..min(end - start - done, 32) {
    code_in(result, k)
      == read_code(code_at(codes, plain.place(start, end - start, strand, done + k)), strand)
  }

  if strand is :forward { word_at(codes, start + done) } else { opposite_before(codes, end - done) }
}

// Goes on with a transfer that has `done` codes, `n` words at a time, as far as both strings have
// room. Returns how many it has then.
inline fn transfer_groups<n>(
  from: [u8],
  start: Size,
  end: Size,
  strand: Strand,
  edit to: [u8],
  at: Size,
  done: Size,
) -> Size {
  proved require (at + done) % 32 == 0,
    start < end,
    done <= end - start + 256,
    end <= 4 * from.size,
    at + end - start <= 4 * to.size

  claim done <= result <= end - start + 256 and (at + result) % 32 == 0
  claim every i in 0..at + result {
    code_at(to, i)
      == if i < at + done {
        code_at(old to, i)
      } else {
        read_code(code_at(from, plain.place(start, end - start, strand, i - at)), strand)
      }
  }

  var moved = done, place = (at + done) / 4
  while moved < end - start and place + 8 * n <= to.size {
    source = if strand is :forward { start + moved } else { end - moved - 32 * n }
    if source < 0 or source / 32 * 8 + 8 * n + 8 > from.size { break }

    store_words<n>(edit to, place, words_at<n>(from, source, strand))
    place += 8 * n
    moved += 32 * n
  }

  moved
}

pub inline fn load_word(codes: [u8], byte: Size) -> u64 {
  require byte + 8 <= codes.size

  claim every k in 0..32 { code_in(result, k) == code_at(codes, 4 * byte + k) }

  codes.load_le64(byte)
}

pub inline fn store_word(edit codes: [u8], byte: Size, word: u64) {
  require byte + 8 <= codes.size

  claim every i in byte + 8..codes.size { codes[i] == (old codes)[i] }
  claim every i in 0..4 * codes.size {
    code_at(codes, i)
      == if 0 <= i - 4 * byte < 32 { code_in(word, i - 4 * byte) } else { code_at(old codes, i) }
  }

  codes.store_le64(byte, word)
}

pub inline fn store_words<n>(edit codes: [u8], byte: Size, words: [u64; n]) {
  require byte + 8 * n <= codes.size

  claim every i in 0..4 * codes.size {
    code_at(codes, i)
      == if 0 <= i - 4 * byte < 32 * n {
        code_among(words, i - 4 * byte)
      } else {
        code_at(old codes, i)
      }
  }

  claim every i in byte + 8 * n..codes.size { codes[i] == (old codes)[i] }

  for k in 0..n { store_word(edit codes, byte + 8 * k, words[k]) }
}

// Puts as many of a word's codes at `at` as fit in the word that's there.
pub inline fn put_word(edit codes: [u8], at: Size, word: u64) {
  require at / 32 * 8 + 8 <= codes.size

  claim every i in 0..4 * codes.size {
    code_at(codes, i)
      == if at <= i < at / 32 * 32 + 32 { code_in(word, i - at) } else { code_at(old codes, i) }
  }

  (there, used) = (load_word(codes, at / 32 * 8), at % 32)
  merged = (there & ((u64(1) << (2 * used)) - 1)) | (word <<% (2 * used))
  prove every k in 0..32 {
    code_in(merged, k) == if k < used { code_in(there, k) } else { code_in(word, k - used) }
  }

  store_word(edit codes, at / 32 * 8, merged)
}

// Returns the codes that `put_word` has no room for, after `used` others.
pub inline fn overflow_of(word: u64, used: Int) -> u64 {
  require 0 <= used < 32

  claim every k in 0..used { code_in(result, k) == code_in(word, k + 32 - used) }

  (word >> 1) >> (63 - 2 * used)
}

// Returns the 32 codes of two words that start `skipped` codes into the first.
pub inline fn joined(low: u64, high: u64, skipped: Int) -> u64 {
  require 0 <= skipped < 32

  claim every k in 0..32 {
    code_in(result, k)
      == if k + skipped < 32 { code_in(low, k + skipped) } else { code_in(high, k + skipped - 32) }
  }

  bits.joined(low, high, 2 * skipped)
}

// Returns one strand of `n` words of codes, from `start` on.
pub inline fn words_at<n>(codes: [u8], start: Size, strand: Strand) -> [u64; n] {
  require start / 32 * 8 + 8 * n + 8 <= codes.size

  claim every i in 0..32 * n {
    code_among(result, i)
      == read_code(code_at(codes, plain.place(start, 32 * n, strand, i)), strand)
  }

  near = codes[start / 32 * 8..start / 32 * 8 + 8 * n + 8]
  proof codes_of_part(codes, near, start / 32 * 8)
  var words = [u64(0); n], ordered = [u64(0); n]
  for k in 0..n {
    words[k] = joined(load_word(near, 8 * k), load_word(near, 8 * k + 8), start % 32)
  }

  if strand is :forward { return words }
  for k in 0..n { ordered[k] = opposite_word(words[n - 1 - k]) }

  ordered
}

inline fn word_at(codes: [u8], start: Size) -> u64 {
  require start / 32 * 8 + 16 <= codes.size

  claim every k in 0..32 { code_in(result, k) == code_at(codes, start + k) }

  words = words_at<1>(codes, start, :forward)
  words[0]
}

// Returns the opposite strand of the 32 codes before `end`, or of as many as there are.
inline fn opposite_before(codes: [u8], end: Size) -> u64 {
  proved require end > 0, room_for(end) + 8 <= codes.size

  claim every k in 0..min(end, 32) {
    code_in(result, k) == read_code(code_at(codes, end - 1 - k), :opposite)
  }

  start = max(end - 32, 0)
  joined(opposite_word(word_at(codes, start)), 0, start + 32 - end)
}

// Clears the rest of the word that has the last of `size` codes.
pub inline fn clear_after(edit codes: [u8], size: Size) {
  proved require size > 0, room_for(size) <= codes.size

  claim every i in 0..4 * codes.size {
    code_at(codes, i) == if size <= i < 4 * room_for(size) { 0 } else { code_at(old codes, i) }
  }

  (byte, last) = ((size - 1) / 32 * 8, (size - 1) % 32)
  word = load_word(codes, byte)
  kept = word & (u64.max_value() >> (62 - 2 * last))
  prove every k in 0..32 {
    code_in(kept, k) == if k <= last { code_in(word, k) } else { 0 }
  }

  store_word(edit codes, byte, kept)
}

// Returns the opposite strand of 32 bases.
pub inline fn opposite_word(word: u64) -> u64 {
  claim every i in 0..32 {
    code_in(result, i) == read_code(code_in(word, 31 - i), :opposite)
  }

  bits.reverse_pairs(word) ^ letters.complement_bits
}
