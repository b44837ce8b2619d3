// A short sequence of nothing but uppercase bases, as most of a sequencer's reads are. Its codes
// are kept in the sequence itself, so it needs no allocation.

must only panic explicitly

import cpu/simd512
import ./bases { code_among, code_at, code_in, row_size }
import ./directory { BlockEntry, entry_size }
import ./format { stored_code }
import ./letters
import ./packed
import ./plain
import ./runs

// This many fit beside the tag of a form.
pub const capacity = 152

pub type ShortSize = Int where 0 <= it <= capacity

const word_count = 5

// The codes past the last letter are 0.
pub type Codes = [u64; word_count]

pub spec fn fits(text: [u8]) -> Bool { text.size <= capacity and format.is_uppercase_bases(text) }

pub spec fn holds(codes: Codes, text: [u8]) -> Bool {
  opaque

  claim if result { fits(text) }

  fits(text) and every i in 0..32 * word_count { code_among(codes, i) == stored_code(text, i) }
}

// The last word has room for a tag, and equal texts have equal codes.
pub proof fn has_one_form(a: Codes, b: Codes, text: [u8]) {
  require holds(a, text), holds(b, text)

  claim a == b and a[4] < 1 << 48

  prove every k in 0..word_count { a[k] == b[k] } by {
    prove every i in 0..32 { code_in(a[k], i) == code_in(b[k], i) } by {
      prove code_among(a, 32 * k + i) == code_among(b, 32 * k + i)
    }

    bases.words_are_equal(a[k], b[k])
  }

  prove every i in 24..32 { code_in(a[4], i) == 0 } by { prove code_among(a, 128 + i) == 0 }
}

// Returns none if the text has anything but uppercase bases.
pub inline fn pack(text: [u8]) -> Codes? {
  require text.size <= capacity

  claim if result is some(codes) { holds(codes, text) } else { not fits(text) }

  var codes = [u8(0); 48]
  if not pack_rows(text, edit codes) { return none }
  words_of(codes, 32 * word_count, proof_only(text))
}

// Loads the words that have the first `size` codes, and leaves the rest 0.
inline fn words_of(codes: [u8], size: Size, text: ProofOnly<List<u8>>) -> Codes {
  proved require fits(text),
    text.size <= size <= 32 * word_count,
    bases.room_for(size) <= codes.size
  proved require every i in 0..4 * bases.room_for(size) {
    code_at(codes, i) == stored_code(text, i)
  }

  claim holds(result, text)

  var words = [u64(0); word_count]
  for k in 0..word_count {
    words[k] = if 32 * k < size { bases.load_word(codes, 8 * k) } else { 0 }
  }

  words
}

simd fn pack_rows(text: [u8], edit codes: [u8; 48]) -> Bool {
  require text.size <= capacity
  proved require every i in 0..192 { code_at(codes, i) == 0 }

  claim result == fits(text)
  claim if result {
    every i in 0..192 { code_at(codes, i) == stored_code(text, i) }
  }

  simd512.enable()
  var others: u64 = 0
  prove bases.code_of('A') == 0
  for i in 0..3 {
    invariant every at in 0..192 {
      code_at(codes, at)
        == if at < min(row_size * i, text.size) { bases.code_of(text[at]) } else { 0 }
    }

    invariant (others == 0) == every at in 0..row_size * i { letters.oddness(text[at]) == 0 }

    row = bases.row_at(text, row_size * i)
    others |= bases.odd_letters(row)

    bases.store_row(edit codes, row_size / 4 * i, row)
    if text.size <= row_size * (i + 1) { break }
  }

  others == 0
}

pub fn letter(codes: Codes, at: ShortSize, text: ProofOnly<List<u8>>) -> u8 {
  proved require holds(codes, text), at < text.size

  claim result == text[at]

  letters.bases[Int((codes[at / 32] >> (2 * (at % 32))) & 3)]
}

pub inline fn opposite(codes: Codes, size: ShortSize, text: ProofOnly<List<u8>>) -> Codes {
  proved require holds(codes, text), size == text.size

  claim holds(result, plain.region(text, 0, size, :opposite))

  // The words are reversed whole, which puts the unused codes first, and then those are dropped.
  var flipped = [u64(0); 2 * word_count + 1], words = [u64(0); word_count]
  for k, word in codes { flipped[word_count - 1 - k] = bases.opposite_word(word) }

  prove every i in 0..32 * flipped.size {
    code_among(flipped, i)
      == if i < 160 { bases.read_code(code_among(codes, 159 - i), :opposite) } else { 0 }
  }

  unused = 32 * word_count - size
  for k in 0..word_count {
    invariant every i in 0..32 * k { code_among(words, i) == code_among(flipped, unused + i) }

    words[k] = bases.joined(flipped[unused / 32 + k], flipped[unused / 32 + k + 1], unused % 32)
  }

  spec wanted = plain.region(text, 0, size, :opposite)
  prove fits(wanted) by {
    prove every i in 0..size {
      plain.is_base(wanted[i]) and not plain.is_lowercase(wanted[i])
    }
  }

  prove every i in 0..160 { code_among(words, i) == stored_code(wanted, i) } by {
    if i < size { bases.reads_a_code(text[size - 1 - i], :opposite) }
  }

  words
}

pub inline fn unpack(codes: Codes, size: ShortSize, text: ProofOnly<List<u8>>) -> List<u8> {
  proved require holds(codes, text), size == text.size

  claim result == text

  [a, b, c, d, e] = codes
  unpack_words(a, b, c, d, e, size)
}

simd fn unpack_words(a: u64, b: u64, c: u64, d: u64, e: u64, size: ShortSize) -> List<u8> {
  claim result.size == size
  claim every at in 0..size {
    result[at] == bases.base_for(code_among([a, b, c, d, e], at), :forward)
  }

  simd512.enable()
  var text = List<u8>()
  text.reserve_exact((size + 31) / 32 * 32)
  for i, word in [a, b, c, d, e] {
    if size <= 32 * i { break }
    text.extend(bases.unpack_word(word))
  }

  text.truncate(size)
  text
}

const records_start = 8 * word_count
const widened_size = records_start + packed.padding + entry_size

// Returns the codes as the bytes of a packed sequence, with no records.
pub inline fn widened(codes: Codes, text: ProofOnly<List<u8>>) -> [u8; widened_size] {
  proved require holds(codes, text)

  claim format.is_readable(result, text)

  var bytes = [runs.past_the_end; widened_size]
  bases.store_words<word_count>(edit bytes, 0, codes)
  proof format.are_codes_of(bytes, text)
  entry = BlockEntry(records_start, 0, 0)
  bytes.store_le64(widened_size - entry_size, entry.word)
  proof if text.size > 0 {
    format.has_no_lowercase(text)
    format.only_bases(entry, text)
    format.records_start_well(text, plain.lowercase_key)
    format.lays_out_one_block(bytes, text, records_start, entry)
  }

  bytes
}

// Returns the codes of a packed sequence, if they fit and it has no records.
pub inline fn narrowed(source: packed.Packed) -> Codes? {
  proved require source.size == source.text.size, format.is_stored(source.bytes, source.text)

  claim if result is some(codes) { holds(codes, source.text) } else { not fits(source.text) }

  proof if 0 < source.size <= capacity { format.needs_records(source.bytes, source.text) }

  if source.size > capacity or source.has_records() { return none }
  words_of(source.bytes, source.size, source.text)
}
