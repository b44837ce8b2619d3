// Strings of bits, kept in bytes with the lowest bit first. Each string is padded with zeros to a
// whole number of 64-bit words, so that it can be read and written a word at a time.

must only panic explicitly

part proofs/bits

import masks
import cpu/simd512

// For proofs, a string has clear bits on both sides of it.
pub spec fn bit(bits: [u8], at: Int) -> Bool {
  opaque

  claim if result { 0 <= at < 8 * bits.size }

  0 <= at < 8 * bits.size and ((bits[at / 8] >> (at % 8)) & 1) == 1
}

// The bytes that `count` bits take, in whole words.
pub spec fn room_for(count: Int) -> Int { (count + 63) / 64 * 8 }

// Says that the string is just large enough for `count` bits, and has none past those.
pub spec fn is_padded(bits: [u8], count: Int) -> Bool {
  bits.size == room_for(count) and every i in count..8 * bits.size { not bit(bits, i) }
}

// The string that has a bit for each flag.
pub spec fn string_of(flags: [Bool]) -> [u8] {
  opaque

  claim result.size == room_for(flags.size)
  claim every i in 0..8 * result.size { bit(result, i) == is_set(flags, i) } by {
    bit_in_byte(result, i)
    bit_of_flags(flags, i / 8, i % 8)
  }

  range_list(0, room_for(flags.size)).map(byte => byte_of_flags(flags, byte))
}

spec fn is_set(flags: [Bool], at: Int) -> Bool { 0 <= at < flags.size and flags[at] }

spec fn byte_of_flags(flags: [Bool], byte: Int) -> u8 {
  opaque

  var all: u8 = 0
  for k in 0..8 {
    all |= if is_set(flags, 8 * byte + k) { u8(1) << k } else { 0 }
  }

  all
}

// Returns how many bytes a string of `count` bits takes.
pub fn byte_size(count: Size) -> Size { (count + 63) / 64 * 8 }

pub fn zeros(count: Size) -> List<u8> {
  claim result.size == byte_size(count)
  claim every i in 0..8 * result.size { not bit(result, i) }

  List.filled(byte_size(count), u8(0))
}

// Adds clear bits until there's room for `count`.
pub inline fn grow_to(edit bits: List<u8>, count: Size) {
  claim bits.size == max(room_for(count), old bits.size)
  claim every i in 0..8 * bits.size { bit(bits, i) == bit(old bits, i) }

  bits.grow_to(byte_size(count), 0)
}

pub fn has(bits: [u8], at: Size) -> Bool {
  require at < 8 * bits.size
  claim result == bit(bits, at)

  ((bits[at / 8] >> (at % 8)) & 1) == 1
}

// Returns the word that starts at a byte.
pub inline fn word_at(bits: [u8], byte: Size) -> u64 {
  require byte + 8 <= bits.size

  claim every k in 0..64 { has_bit(result, k) == bit(bits, 8 * byte + k) }

  bits.load_le64(byte)
}

pub inline fn set_word(edit bits: [u8], byte: Size, word: u64) {
  require byte + 8 <= bits.size

  claim every i in 0..8 * bits.size {
    bit(bits, i)
      == if 0 <= i - 8 * byte < 64 { has_bit(word, i - 8 * byte) } else { bit(old bits, i) }
  }

  bits.store_le64(byte, word)
}

// Makes a bit for each byte of `text`, which is set if the byte passes `is_wanted`.
pub inline fn find(text: [u8], edit bits: [u8], is_wanted: fn(u8) -> Bool) {
  require bits.size == byte_size(text.size)
  claim every i in 0..8 * bits.size { bit(bits, i) == (i < text.size and is_wanted(text[i])) }

  whole_words = text.size / 64
  edit whole = bits[..8 * whole_words]
  for i in 0..whole_words {
    invariant every k in 0..64 * i { bit(whole, k) == is_wanted(text[k]) }

    set_word(edit whole, 8 * i, masks.bitmask_x64(k => is_wanted(text[64 * i + k])))
  }

  rest = text[64 * whole_words..]
  if not rest.is_empty() {
    var row = [u8(0); 64]
    row[..rest.size].copy_from(rest)
    set_word(
      edit bits,
      8 * whole_words,
      first_bits(masks.bitmask_x64(k => is_wanted(row[k])), rest.size),
    )
  }
}

// Returns how far it is from `start` to the first set bit from there on.
pub simd fn distance_to_set(bits: [u8], start: Size) -> Size? {
  claim if result is some(distance) { bit(bits, start + distance) }
  claim every i in start..start + (result else (8 * bits.size)) { not bit(bits, i) }

  first = try bits.get(start / 8)
  if first >> (start % 8) != 0 { return (first >> (start % 8)).trailing_zeros() }

  next = start / 8 + 1
  for i, byte in bits[next..] {
    if byte != 0 { return 8 * (next + i) + byte.trailing_zeros() - start }
  }

  none
}

// Sets or clears the bits from `start` up to `end`.
pub fn fill(edit bits: [u8], start: Size, end: Size, is_set: Bool) {
  require start <= end, byte_size(end) <= bits.size
  claim every i in 0..8 * bits.size {
    bit(bits, i) == if start <= i < end { is_set } else { bit(old bits, i) }
  }

  (head, words, tail) = split_at_words(start, end - start)
  if head > 0 { fill_in_word(edit bits, start, head, is_set) }
  if tail > 0 { fill_in_word(edit bits, end - tail, tail, is_set) }
  bits[(start + head) / 64 * 8..][..8 * words].fill(if is_set { 0xff } else { 0 })
}

inline fn fill_in_word(edit bits: [u8], start: Size, width: Width, is_set: Bool) {
  require start % 64 + width <= 64, byte_size(start + width) <= bits.size
  claim every i in 0..8 * bits.size {
    bit(bits, i) == if start <= i < start + width { is_set } else { bit(old bits, i) }
  }

  at = start / 64 * 8
  mask = lowest(width) << (start % 64)
  word = word_at(bits, at)
  filled = if is_set { word | mask } else { word & ~mask }

  set_word(edit bits, at, filled)
}

// Clears each bit that's set in `unwanted`.
pub simd fn remove(edit bits: [u8], unwanted: [u8]) {
  require unwanted.size == bits.size
  claim every i in 0..8 * bits.size { bit(bits, i) == (bit(old bits, i) and not bit(unwanted, i)) }

  for i in 0..bits.size { bits[i] &= ~unwanted[i] }
}

// For each group of four bits, the byte that keeps the pairs whose bits are clear.
const pairs_kept: [u8; 16] = [
  0xff, 0xfc, 0xf3, 0xf0, 0xcf, 0xcc, 0xc3, 0xc0, 0x3f, 0x3c, 0x33, 0x30, 0x0f, 0x0c, 0x03, 0x00,
]

// Clears a pair of bits in `pairs` for each bit that's set in `unwanted`.
pub simd fn remove_pairs(edit pairs: [u8], unwanted: [u8]) {
  require pairs.size % 2 == 0, pairs.size / 2 <= unwanted.size
  claim every i in 0..8 * pairs.size {
    bit(pairs, i) == (bit(old pairs, i) and not bit(unwanted, i / 2))
  }

  for i, byte in unwanted[..pairs.size / 2] {
    invariant every k in 0..pairs.size {
      pairs[k]
        == if k < 2 * i {
          without_pairs((old pairs)[k], unwanted[k / 2], k % 2)
        } else {
          (old pairs)[k]
        }
    }

    pairs[2 * i] &= pairs_kept[Int(byte & 15)]
    pairs[2 * i + 1] &= pairs_kept[Int(byte >> 4)]
  }

  prove every i in 0..8 * pairs.size {
    bit(pairs, i) == (bit(old pairs, i) and not bit(unwanted, i / 2))
  } by {
    bit_in_byte(pairs, i)
    pair_is_cleared((old pairs)[i / 8], unwanted[i / 16], i / 8 % 2, i % 8)
  }
}

// Applies `change` to each byte of `text` whose bit is set. The bits are those from `start` on, and
// if `is_mirrored`, the first of them is for the last byte.
pub simd fn change_where_set(
  bits: [u8],
  start: Size,
  is_mirrored: Bool,
  edit text: [u8],
  change: fn(u8) -> u8,
) {
  require start + text.size <= 8 * bits.size, bits.size % 8 == 0
  claim every k in 0..text.size {
    at = if is_mirrored { start + text.size - 1 - k } else { start + k }
    text[k] == if bit(bits, at) { change((old text)[k]) } else { (old text)[k] }
  }

  for i in 0..text.size / 64 {
    invariant every k in 0..text.size {
      at = if is_mirrored { start + text.size - 1 - k } else { start + k }
      text[k] == if k < 64 * i and bit(bits, at) { change((old text)[k]) } else { (old text)[k] }
    }

    word = if is_mirrored {
      load_mirrored(bits, start + text.size - 64 * (i + 1), 64)
    } else {
      load(bits, start + 64 * i, 64)
    }

    change_row(word, edit text[64 * i..][..64], change)
  }

  done = text.size / 64 * 64
  edit rest = text[done..]
  if not rest.is_empty() {
    word = if is_mirrored {
      load_mirrored(bits, start, rest.size)
    } else {
      load(bits, start + done, rest.size)
    }

    var row = [u8(0); 64]
    row[..rest.size].copy_from(rest)
    change_row(word, edit row, change)
    rest.copy_from(row[..rest.size])
  }
}

// Applies `change` to the bytes from `start` up to `end`, a whole row at a time unless only a
// few are left or there's no room.
pub inline fn change_range(edit text: [u8], start: Size, end: Size, change: fn(u8) -> u8) {
  require start <= end <= text.size
  claim every k in 0..text.size {
    text[k] == if start <= k < end { change((old text)[k]) } else { (old text)[k] }
  }

  var at = start
  while at + 4 < end and at + 64 <= text.size {
    invariant every k in 0..text.size {
      text[k] == if start <= k < min(at, end) { change((old text)[k]) } else { (old text)[k] }
    }

    change_row(lowest(min(end - at, 64)), edit text[at..at + 64], change)
    at += 64
  }

  for i in at..end { text[i] = change(text[i]) }
}

inline fn change_row(word: u64, edit row: [u8], change: fn(u8) -> u8) {
  require row.size == 64
  claim every k in 0..64 {
    row[k] == if has_bit(word, k) { change((old row)[k]) } else { (old row)[k] }
  }

  for k in 0..64 {
    row[k] = if ((word >> k) & 1) != 0 { change(row[k]) } else { row[k] }
  }
}

// Copies `count` bits of `from`, from `start` on, to `at` in `to`. The bits there have to be clear.
pub simd fn transfer(from: [u8], start: Size, count: Size, edit to: [u8], at: Size) {
  require byte_size(start + count) <= from.size, byte_size(at + count) <= to.size
  proved require every i in at..at + count { not bit(to, i) }

  claim every i in 0..8 * to.size {
    bit(to, i) == if at <= i < at + count { bit(from, start + i - at) } else { bit(old to, i) }
  }

  (head, words, tail) = split_at_words(at, count)
  if head > 0 { store(edit to, at, load(from, start, head)) }
  if tail > 0 {
    store(edit to, at + count - tail, load(from, start + count - tail, tail))
  }

  copy_words(from, start + head, false, edit to[(at + head) / 64 * 8..][..8 * words])
}

// Like `transfer`, but it puts the last bit first.
pub simd fn transfer_mirrored(from: [u8], start: Size, count: Size, edit to: [u8], at: Size) {
  require byte_size(start + count) <= from.size, byte_size(at + count) <= to.size
  proved require every i in at..at + count { not bit(to, i) }

  claim every i in 0..8 * to.size {
    bit(to, i)
      == if at <= i < at + count { bit(from, start + count - 1 - (i - at)) } else { bit(old to, i) }
  }

  (head, words, tail) = split_at_words(at, count)
  if head > 0 {
    store(edit to, at, load_mirrored(from, start + count - head, head))
  }

  if tail > 0 {
    store(edit to, at + count - tail, load_mirrored(from, start, tail))
  }

  copy_words(from, start + tail, true, edit to[(at + head) / 64 * 8..][..8 * words])
}

// Reverses the order of a word's 32 pairs of bits.
pub inline fn reverse_pairs(word: u64) -> u64 {
  claim every i in 0..32 { ((result >> (2 * i)) & 3) == ((word >> (62 - 2 * i)) & 3) }

  nibbles = swap_groups(word.swap_bytes(), 4, 0x0f0f_0f0f_0f0f_0f0f)
  swap_groups(nibbles, 2, 0x3333_3333_3333_3333)
}

// Exchanges the groups of `width` bits that `lower` covers with the groups just above them.
inline fn swap_groups(word: u64, width: Int, lower: u64) -> u64 {
  ((word >> width) & lower) | ((word & lower) <<% width)
}

// Splits the `count` bits from `at` on into the bits before a word starts, whole words, and the
// bits after those.
inline fn split_at_words(at: Size, count: Size) -> (Size, Size, Size) {
  head = min((64 - at % 64) % 64, count)
  (head, (count - head) / 64, (count - head) % 64)
}

// Fills the words of `to` with the bits from `start` on. Each loop has one shift for all of its
// words, so it's done a vector at a time.
inline fn copy_words(from: [u8], start: Size, is_mirrored: Bool, edit to: [u8]) {
  require to.size % 8 == 0, byte_size(start + 8 * to.size) <= from.size

  claim has_words(to, from, start, is_mirrored, to.size / 8)

  words = to.size / 8
  if words == 0 { return }

  shift = start % 64
  if shift == 0 {
    source = from[start / 8..][..8 * words]
    proof bits_of_part(from, source, start / 8)
    for i in 0..words {
      word = word_at(source, 8 * i)
      put_word(edit to, i, word, is_mirrored)
    }
  } else {
    source = from[start / 64 * 8..][..8 * words + 8]
    proof bits_of_part(from, source, start / 64 * 8)
    for i in 0..words {
      word = joined(word_at(source, 8 * i), word_at(source, 8 * i + 8), shift)
      put_word(edit to, i, word, is_mirrored)
    }
  }
}

// Says that `to` has the first `count` words of the bits from `start` on.
spec fn has_words(to: [u8], from: [u8], start: Int, is_mirrored: Bool, count: Int) -> Bool {
  size = 8 * to.size
  every i in 0..size {
    k = if is_mirrored { size - 1 - i } else { i }
    k >= 64 * count or bit(to, i) == bit(from, start + k)
  }
}

// If `is_mirrored`, both the words and their bits are counted from the end.
inline fn put_word(edit bits: [u8], index: Size, word: u64, is_mirrored: Bool) {
  require 8 * index + 8 <= bits.size

  claim every i in 0..8 * bits.size {
    k = (if is_mirrored { 8 * bits.size - 1 - i } else { i }) - 64 * index
    bit(bits, i) == if 0 <= k < 64 { has_bit(word, k) } else { bit(old bits, i) }
  }

  if is_mirrored {
    set_word(edit bits, bits.size - 8 - 8 * index, mirrored(word, 64))
  } else {
    set_word(edit bits, 8 * index, word)
  }
}

// The number of stretches of set bits that start before `end`.
pub spec fn runs_before(bits: [u8], end: Int) -> Int {
  claim 0 <= result <= max(end, 0)

  if end <= 0 { return 0 }
  runs_before(bits, end - 1) + Int(bit(bits, end - 1) and not bit(bits, end - 2))
}

// Counts the stretches of set bits.
pub simd fn run_count(bits: [u8]) -> Int {
  require bits.size % 8 == 0
  claim result == runs_before(bits, 8 * bits.size)

  simd512.enable()
  if bits.is_empty() { return 0 }

  proof runs_in_word(bits, 0)
  var count = run_starts(bits.load_le64(0), 0).count_ones()
  for i in 1..bits.size / 8 {
    invariant count == runs_before(bits, 64 * i)

    proof runs_in_word(bits, i)
    count += run_starts(bits.load_le64(8 * i), bits.load_le64(8 * i - 8)).count_ones()
  }

  count
}

inline fn run_starts(word: u64, previous: u64) -> u64 { word & changes(word, previous) }

// Returns the bits of `word` that differ from the bit before them.
pub inline fn changes(word: u64, previous: u64) -> u64 {
  claim every k in 0..64 {
    has_bit(result, k)
      == (has_bit(word, k) != if k == 0 { has_bit(previous, 63) } else { has_bit(word, k - 1) })
  }

  word ^ ((word <<% 1) | (previous >> 63))
}

// How many bits of a word are in use.
type Width = Int where 1 <= it <= 64

// Returns the `width` bits from `start` on.
inline fn load(bits: [u8], start: Size, width: Width) -> u64 {
  require byte_size(start + width) <= bits.size
  claim every k in 0..64 { has_bit(result, k) == (k < width and bit(bits, start + k)) }

  at = start / 64 * 8
  shift = start % 64
  next = if shift + width > 64 { word_at(bits, at + 8) } else { 0 }
  first_bits(joined(word_at(bits, at), next, shift), width)
}

// Like `load`, but it returns the last bit first.
inline fn load_mirrored(bits: [u8], start: Size, width: Width) -> u64 {
  require byte_size(start + width) <= bits.size

  claim every k in 0..64 {
    has_bit(result, k) == (k < width and bit(bits, start + width - 1 - k))
  }

  mirrored(load(bits, start, width), width)
}

// Sets the bits of `value` from `at` on. They have to fit in the rest of that word.
inline fn store(edit bits: [u8], at: Size, value: u64) {
  require at / 64 * 8 + 8 <= bits.size
  proved require every k in 64 - at % 64..64 { not has_bit(value, k) }
  claim every i in 0..8 * bits.size { bit(bits, i) == (bit(old bits, i) or has_bit(value, i - at)) }

  (word, shift) = (word_at(bits, at / 64 * 8), at % 64)
  merged = word | (value <<% shift)

  set_word(edit bits, at / 64 * 8, merged)
}

// Returns a word whose lowest `width` bits are set.
inline fn lowest(width: Width) -> u64 {
  claim every k in 0..64 { has_bit(result, k) == (k < width) }

  u64.max_value() >> (64 - width)
}

inline fn first_bits(word: u64, width: Width) -> u64 {
  claim every k in 0..64 { has_bit(result, k) == (k < width and has_bit(word, k)) }

  word & lowest(width)
}

// Returns the first `width` bits of a word, in reverse order.
inline fn mirrored(word: u64, width: Width) -> u64 {
  claim every k in 0..64 { has_bit(result, k) == has_bit(word, width - 1 - k) }

  word.reverse_bits() >> (64 - width)
}

// Returns the 64 bits of two words that start `shift` bits into the first.
pub inline fn joined(low: u64, high: u64, shift: Int) -> u64 {
  require 0 <= shift < 64

  claim every k in 0..64 {
    has_bit(result, k)
      == if k + shift < 64 { has_bit(low, k + shift) } else { has_bit(high, k + shift - 64) }
  }

  (low >> shift) | ((high <<% 1) <<% (63 - shift))
}
