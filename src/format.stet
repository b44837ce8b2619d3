// The bytes that a text has to be stored as, for proofs. src/packed.stet and src/records.stet
// describe them in words.

part proofs/format, proofs/layout

import ./bases { code_at, code_of }
import ./bits { bit, is_padded, runs_before }
import ./directory { BlockEntry }
import ./marks { suits_runs }
import ./plain {
  block, block_count, is_base, is_lowercase, is_marked, key_limit, key_of, lowercase_key,
}
import ./runs { Runs, block_size, covers, is_past_the_end }

// Says that the text needs no record with a key in `from..to`.
pub spec fn has_none(text: [u8], from: Int, to: Int) -> Bool {
  every i in 0..text.size {
    not (from <= key_of(text[i]) < min(to, key_limit))
      and not (from < 0 <= to and is_lowercase(text[i]))
  }
}

pub spec fn picture(text: [u8], key: Int) -> [u8] {
  opaque

  claim is_padded(result, text.size)
  claim every i in 0..text.size { bit(result, i) == is_marked(text[i], key) }

  bits.string_of(text.map(letter => is_marked(letter, key)))
}

pub spec fn letter_for(key: Int) -> u8 {
  if 0 <= key < key_limit { u8(key) } else { 'a' }
}

pub spec fn header(letter: u8, is_bitmap: Bool, size: Int) -> [u8] {
  [letter, if is_bitmap { 0x81 } else { 0x80 }, as_byte(size % 256), as_byte(0x80 + size / 256)]
}

spec fn as_byte(number: Int) -> u8 {
  if 0 <= number < 256 { u8(number) } else { 0 }
}

// A record's marks are in whichever form is smaller, and one with no marks is left out.
pub spec fn record(text: [u8], key: Int) -> [u8] {
  opaque

  marked = picture(text, key)
  body = marks.stored(marked, text.size)
  if body.size == 0 { return [] }
  header(letter_for(key), not suits_runs(marked, text.size), body.size) + body
}

pub spec fn records_from(text: [u8], key: Int) -> [u8] {
  opaque

  decreases key_limit - key

  if key >= key_limit { [] } else { record(text, key) + records_from(text, key + 1) }
}

pub spec fn is_gap(text: [u8]) -> Bool {
  text.size == block_size and every i in 0..block_size { text[i] == 'N' }
}

pub spec fn lowercase_runs(text: [u8]) -> Int {
  runs_before(picture(text, lowercase_key), text.size)
}

// Says that a record keeps an eighth of its block from being read by its lowercase runs alone.
pub spec fn spoils(text: [u8], key: Int, eighth: Int) -> Bool {
  opaque

  not suits_runs(picture(text, key), text.size)
    or (key >= 0 and marks.touches(picture(text, key), eighth))
}

pub spec fn is_spoiled(text: [u8], limit: Int, eighth: Int) -> Bool {
  any key in lowercase_key..limit { spoils(text, key, eighth) }
}

// Says that this is the directory's entry for a block, wherever its records start.
pub spec fn describes(entry: BlockEntry, text: [u8]) -> Bool {
  opaque

  run_count = lowercase_runs(text)
  entry.is_gap() == is_gap(text)
    and entry.lowercase_runs()
      == (if is_gap(text) { 1 } else if entry.is_all_unusual() { 0 } else { run_count })
    and every eighth in 0..8 {
      entry.is_unusual(eighth)
        == (run_count > directory.most_runs or is_spoiled(text, key_limit, eighth))
    }
}

// The code that's stored at a position, which is 0 unless a base is there.
pub spec fn stored_code(text: [u8], at: Int) -> Int {
  if 0 <= at < text.size and is_base(text[at]) { code_of(text[at]) } else { 0 }
}

pub spec fn codes_of(text: [u8]) -> [u8] {
  opaque

  claim result.size == bases.room_for(text.size)
  claim every i in 0..4 * result.size { code_at(result, i) == stored_code(text, i) } by {
    bases.code_in_byte(result, i)
    code_of_byte(text, i / 4, i % 4)
  }

  range_list(0, bases.room_for(text.size)).map(byte => code_byte(text, byte))
}

spec fn code_byte(text: [u8], byte: Int) -> u8 {
  opaque

  at = 4 * byte
  as_byte(
    stored_code(text, at)
      + 4 * stored_code(text, at + 1)
      + 16 * stored_code(text, at + 2)
      + 64 * stored_code(text, at + 3)
  )
}

// The records of the first `count` blocks.
pub spec fn records_before(text: [u8], count: Int) -> [u8] {
  opaque

  if count <= 0 {
    []
  } else {
    records_before(text, count - 1) + records_from(block(text, count - 1), lowercase_key)
  }
}

pub spec fn entry_at(bytes: [u8], at: Int) -> BlockEntry {
  opaque

  BlockEntry { word: bytes.le64(at) else 0 }
}

// Says that an entry is the one for a block, in a sequence whose records start at `first`.
pub spec fn is_entry(entry: BlockEntry, text: [u8], index: Int, first: Int) -> Bool {
  describes(entry, block(text, index))
    and entry.records_start() == first + records_before(text, index).size
}

// Says that the bytes hold a text, with its records from `first` on.
pub spec fn is_laid_out(bytes: [u8], text: [u8], first: Int) -> Bool {
  opaque

  count = block_count(text.size)
  end = first + records_before(text, count).size
  bytes.size == end + 24 + 8 * count
    and bases.room_for(text.size) <= first
    and appears_at(bytes, codes_of(text), 0)
    and appears_at(bytes, records_before(text, count), first)
    and (every i in end..end + 24 { bytes[i] == 0x80 })
    and every index in 0..count {
      is_entry(entry_at(bytes, bytes.size - 8 * (index + 1)), text, index, first)
    }
}

// Says that these are the one string of bytes that a text is stored as.
pub spec fn is_stored(bytes: [u8], text: [u8]) -> Bool {
  if text.size == 0 { bytes.size == 0 } else { is_laid_out(bytes, text, bases.room_for(text.size)) }
}

// Like `is_stored`, but there may be unused bytes after the codes.
pub spec fn is_readable(bytes: [u8], text: [u8]) -> Bool {
  count = block_count(text.size)
  text.size == 0
    or is_laid_out(bytes, text, bytes.size - 8 * count - 24 - records_before(text, count).size)
}

pub spec fn is_uppercase_bases(text: [u8]) -> Bool {
  every i in 0..text.size { is_base(text[i]) and not is_lowercase(text[i]) }
}
