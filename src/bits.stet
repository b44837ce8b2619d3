// Strings of bits, kept in bytes with the lowest bit first. Each string is padded with zeros to a
// whole number of 64-bit words, so that it can be read and written a word at a time.

import masks
import cpu/simd512

// Returns how many bytes a string of `count` bits takes.
pub fn byte_size(count: Size) -> Size { (count + 63) / 64 * 8 }

pub fn zeros(count: Size) -> List<u8> { List.filled(byte_size(count), u8(0)) }

pub fn has(bits: [u8], at: Size) -> Bool {
  require at < 8 * bits.size

  ((bits[at / 8] >> (at % 8)) & 1) == 1
}

// Makes a bit for each byte of `text`, which is set if the byte passes `is_wanted`.
pub inline fn find(text: [u8], edit bits: [u8], is_wanted: fn(u8) -> Bool) {
  require bits.size == byte_size(text.size)

  whole_words = text.size / 64
  edit whole = bits[..8 * whole_words]
  for i in 0..whole_words {
    whole.store_le64(8 * i, masks.bitmask_x64(k => is_wanted(text[64 * i + k])))
  }

  rest = text[64 * whole_words..]
  if not rest.is_empty() {
    var row = [u8(0); 64]
    row[..rest.size].copy_from(rest)
    bits.store_le64(8 * whole_words, masks.bitmask_x64(k => is_wanted(row[k])) & lowest(rest.size))
  }
}

// Returns the position of the first set bit from `start` on.
pub simd fn next_set(bits: [u8], start: Size) -> Size? {
  claim if result is some(at) { at >= start }

  first = try bits.get(start / 8)
  if first >> (start % 8) != 0 { return start + (first >> (start % 8)).trailing_zeros() }

  next = start / 8 + 1
  for i, byte in bits[next..] {
    if byte != 0 { return 8 * (next + i) + byte.trailing_zeros() }
  }

  none
}

// Sets or clears the bits from `start` up to `end`.
pub fn fill(edit bits: [u8], start: Size, end: Size, is_set: Bool) {
  require start <= end, byte_size(end) <= bits.size

  (head, words, tail) = split_at_words(start, end - start)
  if head > 0 { fill_in_word(edit bits, start, head, is_set) }
  if tail > 0 { fill_in_word(edit bits, end - tail, tail, is_set) }
  bits[(start + head) / 64 * 8..][..8 * words].fill(if is_set { 0xff } else { 0 })
}

inline fn fill_in_word(edit bits: [u8], start: Size, width: Width, is_set: Bool) {
  at = start / 64 * 8
  mask = lowest(width) << (start % 64)
  word = bits.load_le64(at)
  bits.store_le64(at, if is_set { word | mask } else { word & ~mask })
}

// Clears each bit that's set in `unwanted`.
pub simd fn remove(edit bits: [u8], unwanted: [u8]) {
  require unwanted.size == bits.size

  for i in 0..bits.size { bits[i] &= ~unwanted[i] }
}

// For each group of four bits, the byte that keeps the pairs whose bits are clear.
const pairs_kept: [u8; 16] = [
  0xff, 0xfc, 0xf3, 0xf0, 0xcf, 0xcc, 0xc3, 0xc0, 0x3f, 0x3c, 0x33, 0x30, 0x0f, 0x0c, 0x03, 0x00,
]

// Clears a pair of bits in `pairs` for each bit that's set in `unwanted`.
pub simd fn remove_pairs(edit pairs: [u8], unwanted: [u8]) {
  for i, byte in unwanted[..pairs.size / 2] {
    pairs[2 * i] &= pairs_kept[Int(byte & 15)]
    pairs[2 * i + 1] &= pairs_kept[Int(byte >> 4)]
  }
}

// Applies `change` to each byte of `text` whose bit is set. The bits are those from `start` on, and
// if `is_mirrored`, the first of them is for the last byte.
pub simd fn change_where_set(
  bits: [u8],
  start: Size,
  is_mirrored: Bool,
  edit text: [u8],
  change: fn(u8) -> u8,
) {
  for i in 0..text.size / 64 {
    word = if is_mirrored {
      load(bits, start + text.size - 64 * (i + 1), 64).reverse_bits()
    } else {
      load(bits, start + 64 * i, 64)
    }

    change_row(word, edit text[64 * i..][..64], change)
  }

  done = text.size / 64 * 64
  edit rest = text[done..]
  if not rest.is_empty() {
    word = if is_mirrored {
      load(bits, start, rest.size).reverse_bits() >> (64 - rest.size)
    } else {
      load(bits, start + done, rest.size)
    }

    var row = [u8(0); 64]
    row[..rest.size].copy_from(rest)
    change_row(word, edit row, change)
    rest.copy_from(row[..rest.size])
  }
}

// Applies `change` to the bytes from `start` up to `end`, a whole row at a time unless only a
// few are left or there's no room.
pub inline fn change_range(edit text: [u8], start: Size, end: Size, change: fn(u8) -> u8) {
  var at = start
  while at + 4 < end and at + 64 <= text.size {
    change_row(lowest(min(end - at, 64)), edit text[at..at + 64], change)
    at += 64
  }

  for i in at..end { text[i] = change(text[i]) }
}

inline fn change_row(word: u64, edit row: [u8], change: fn(u8) -> u8) {
  require row.size == 64

  for k in 0..64 {
    row[k] = if ((word >> k) & 1) != 0 { change(row[k]) } else { row[k] }
  }
}

// Copies `count` bits of `from`, from `start` on, to `at` in `to`. The bits there have to be clear.
pub simd fn transfer(from: [u8], start: Size, count: Size, edit to: [u8], at: Size) {
  require byte_size(start + count) <= from.size, byte_size(at + count) <= to.size

  (head, words, tail) = split_at_words(at, count)
  if head > 0 { store(edit to, at, load(from, start, head)) }
  if tail > 0 {
    store(edit to, at + count - tail, load(from, start + count - tail, tail))
  }

  edit middle = to[(at + head) / 64 * 8..][..8 * words]
  each_word(from, start + head, words, (i, word) => middle.store_le64(8 * i, word))
}

// Like `transfer`, but it puts the last part first. `mirror` reverses one word, so it decides
// whether single bits or pairs of them change places. For pairs, the positions and `count` have to
// be even.
pub simd fn transfer_mirrored(
  from: [u8],
  start: Size,
  count: Size,
  edit to: [u8],
  at: Size,
  mirror: fn(u64) -> u64,
) {
  require byte_size(start + count) <= from.size, byte_size(at + count) <= to.size

  (head, words, tail) = split_at_words(at, count)
  if head > 0 {
    store(edit to, at, mirror(load(from, start + count - head, head)) >> (64 - head))
  }

  if tail > 0 {
    store(edit to, at + count - tail, mirror(load(from, start, tail)) >> (64 - tail))
  }

  edit middle = to[(at + head) / 64 * 8..][..8 * words]
  each_word(
    from,
    start + tail,
    words,
    (i, word) => middle.store_le64(8 * (words - 1 - i), mirror(word)),
  )
}

// Reverses the order of a word's 32 pairs of bits.
pub inline fn reverse_pairs(word: u64) -> u64 {
  claim every i in 0..32 { ((result >> (2 * i)) & 3) == ((word >> (62 - 2 * i)) & 3) }

  nibbles = swap_groups(word.swap_bytes(), 4, 0x0f0f_0f0f_0f0f_0f0f)
  swap_groups(nibbles, 2, 0x3333_3333_3333_3333)
}

// Exchanges the groups of `width` bits that `lower` covers with the groups just above them.
inline fn swap_groups(word: u64, width: Int, lower: u64) -> u64 {
  ((word >> width) & lower) | ((word & lower) <<% width)
}

// Splits the `count` bits from `at` on into the bits before a word starts, whole words, and the
// bits after those.
inline fn split_at_words(at: Size, count: Size) -> (Size, Size, Size) {
  head = min((64 - at % 64) % 64, count)
  (head, (count - head) / 64, (count - head) % 64)
}

// Visits `words` whole words from the bit `start` on. Each loop has one shift for all of its words,
// so it's done a vector at a time.
inline fn each_word(bits: [u8], start: Size, words: Size, visit: fn(Size, u64)) {
  if words == 0 { return }

  shift = start % 64
  if shift == 0 {
    source = bits[start / 8..][..8 * words]
    for i in 0..words { visit(i, source.load_le64(8 * i)) }
  } else {
    source = bits[start / 64 * 8..][..8 * words + 8]
    for i in 0..words {
      visit(i, (source.load_le64(8 * i) >> shift) | (source.load_le64(8 * i + 8) <<% (64 - shift)))
    }
  }
}

// Counts the stretches of set bits.
pub simd fn run_count(bits: [u8]) -> Int {
  require bits.size % 8 == 0

  simd512.enable()
  if bits.is_empty() { return 0 }

  var count = run_starts(bits.load_le64(0), 0).count_ones()
  for i in 1..bits.size / 8 {
    count += run_starts(bits.load_le64(8 * i), bits.load_le64(8 * i - 8)).count_ones()
  }

  count
}

inline fn run_starts(word: u64, previous: u64) -> u64 { word & changes(word, previous) }

// Returns the bits of `word` that differ from the bit before them.
pub inline fn changes(word: u64, previous: u64) -> u64 { word ^ ((word <<% 1) | (previous >> 63)) }

// How many bits of a word are in use.
type Width = Int where 1 <= it <= 64

// Returns the `width` bits from `start` on.
inline fn load(bits: [u8], start: Size, width: Width) -> u64 {
  at = start / 64 * 8
  shift = start % 64
  var word = bits.load_le64(at) >> shift
  if shift + width > 64 { word |= bits.load_le64(at + 8) <<% (64 - shift) }
  word & lowest(width)
}

// Sets the bits of `value` from `at` on. They have to fit in the rest of that word.
inline fn store(edit bits: [u8], at: Size, value: u64) {
  bits.store_le64(at / 64 * 8, bits.load_le64(at / 64 * 8) | (value << (at % 64)))
}

// Returns a word whose lowest `width` bits are set.
inline fn lowest(width: Width) -> u64 { u64.max_value() >> (64 - width) }
