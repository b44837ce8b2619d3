// The bytes that a text has to be stored as, for proofs. src/packed.stet and src/records.stet
// describe them in words.

part proofs/format

import ./bases { code_at, code_of }
import ./bits { bit, is_padded, runs_before }
import ./directory { Entry }
import ./marks { suits_runs }
import ./plain { is_base, is_lowercase, is_marked, key_limit, key_of }
import ./runs { Runs, block_size, covers, is_past_the_end }

// Says that the text needs no record with a key in `from..to`.
pub spec fn has_none(text: [u8], from: Int, to: Int) -> Bool {
  every i in 0..text.size {
    not (from <= key_of(text[i]) < min(to, key_limit))
      and not (from < 0 <= to and is_lowercase(text[i]))
  }
}

pub spec fn picture(text: [u8], key: Int) -> [u8] {
  opaque

  claim is_padded(result, text.size)
  claim every i in 0..text.size { bit(result, i) == is_marked(text[i], key) }

  bits.string_of(text.map(letter => is_marked(letter, key)))
}

pub spec fn letter_for(key: Int) -> u8 {
  if 0 <= key < key_limit { u8(key) } else { 'a' }
}

pub spec fn header(letter: u8, is_bitmap: Bool, size: Int) -> [u8] {
  [letter, if is_bitmap { 0x81 } else { 0x80 }, as_byte(size % 256), as_byte(0x80 + size / 256)]
}

spec fn as_byte(number: Int) -> u8 {
  if 0 <= number < 256 { u8(number) } else { 0 }
}

// A record's marks are in whichever form is smaller, and one with no marks is left out.
pub spec fn record(text: [u8], key: Int) -> [u8] {
  opaque

  marked = picture(text, key)
  body = marks.stored(marked, text.size)
  if body.size == 0 { return [] }
  header(letter_for(key), not suits_runs(marked, text.size), body.size) + body
}

pub spec fn records_from(text: [u8], key: Int) -> [u8] {
  opaque

  decreases key_limit - key

  if key >= key_limit { [] } else { record(text, key) + records_from(text, key + 1) }
}

pub spec fn is_gap(text: [u8]) -> Bool {
  text.size == block_size and every i in 0..block_size { text[i] == 'N' }
}

pub spec fn lowercase_runs(text: [u8]) -> Int { runs_before(picture(text, -1), text.size) }

// Says that a record keeps an eighth of its block from being read by its lowercase runs alone.
pub spec fn spoils(text: [u8], key: Int, eighth: Int) -> Bool {
  opaque

  not suits_runs(picture(text, key), text.size)
    or (key >= 0 and marks.touches(picture(text, key), eighth))
}

pub spec fn is_spoiled(text: [u8], limit: Int, eighth: Int) -> Bool {
  any key in -1..limit { spoils(text, key, eighth) }
}

// Says that this is the directory's entry for a block, wherever its records start.
pub spec fn describes(entry: Entry, text: [u8]) -> Bool {
  opaque

  run_count = lowercase_runs(text)
  entry.is_gap() == is_gap(text)
    and entry.lowercase_runs()
      == (if is_gap(text) { 1 } else if entry.is_all_unusual() { 0 } else { run_count })
    and every eighth in 0..8 {
      entry.is_unusual(eighth)
        == (run_count > directory.most_runs or is_spoiled(text, key_limit, eighth))
    }
}

// The code that's stored at a position, which is 0 unless a base is there.
pub spec fn stored_code(text: [u8], at: Int) -> Int {
  if 0 <= at < text.size and is_base(text[at]) { code_of(text[at]) } else { 0 }
}
