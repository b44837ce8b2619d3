// What the package has to do, said of plain text. The public calls' claims are written in these
// terms. They come from SPEC.md and NOTES.md, and mustn't call the package's code.

import ./letters { Strand }

pub spec fn is_base(letter: u8) -> Bool { letter is 'A' | 'C' | 'G' | 'T' | 'a' | 'c' | 'g' | 't' }

pub spec fn is_lowercase(letter: u8) -> Bool { letter is 'a'..='z' }

pub spec fn uppercase(letter: u8) -> u8 {
  if is_lowercase(letter) { u8(letter - 32) } else { letter }
}

// The letter across from this one, in the same case.
pub spec fn across(letter: u8) -> u8 {
  opaque

  match letter {
    'A' => 'T'
    'T' => 'A'
    'a' => 't'
    't' => 'a'
    'C' => 'G'
    'G' => 'C'
    'c' => 'g'
    'g' => 'c'
    'R' => 'Y'
    'Y' => 'R'
    'r' => 'y'
    'y' => 'r'
    'K' => 'M'
    'M' => 'K'
    'k' => 'm'
    'm' => 'k'
    'B' => 'V'
    'V' => 'B'
    'b' => 'v'
    'v' => 'b'
    'D' => 'H'
    'H' => 'D'
    'd' => 'h'
    'h' => 'd'
    else => letter
  }
}

pub proof fn keeps_kinds(letter: u8) {
  claim across(across(letter)) == letter
  claim is_base(across(letter)) == is_base(letter)
    and is_lowercase(across(letter)) == is_lowercase(letter)
  claim uppercase(across(letter)) == across(uppercase(letter))
}

pub spec fn read_as(letter: u8, strand: Strand) -> u8 {
  if strand is :forward { letter } else { across(letter) }
}

// Where a strand's letter `index` is, in the `count` positions from `start` on.
pub spec fn place(start: Int, count: Int, strand: Strand, index: Int) -> Int {
  if strand is :forward { start + index } else { start + count - 1 - index }
}

pub spec fn opposite(text: [u8]) -> [u8] { text.reversed().map(letter => across(letter)) }

pub spec fn region(text: [u8], start: Int, end: Int, strand: Strand) -> [u8] {
  opaque

  require 0 <= start <= end <= text.size

  claim result.size == end - start
  claim every i in 0..end - start {
    result[i] == read_as(text[place(start, end - start, strand, i)], strand)
  }

  if strand is :forward { text[start..end] } else { opposite(text[start..end]) }
}

// A key names one of a block's records. It's `lowercase_key`, or else an uppercase letter, so
// lowercase has the only negative key.
pub const lowercase_key = -1
pub const key_limit = 256

// The key of the record that has a letter. A base needs none, and gets `key_limit`.
pub spec fn key_of(letter: u8) -> Int {
  if is_base(letter) { key_limit } else { uppercase(letter) }
}

pub spec fn is_marked(letter: u8, key: Int) -> Bool {
  if key < 0 { is_lowercase(letter) } else { key < key_limit and key_of(letter) == key }
}

// The two forms that a record's marks can take.
pub spec type MarksForm = runs | bitmap

pub spec fn starts_run(block: [u8], key: Int, at: Int) -> Bool {
  0 <= at < block.size
    and is_marked(block[at], key)
    and (at == 0 or not is_marked(block[at - 1], key))
}

// The bytes that one record of a block takes in a form. It's 0 unless that's the smaller form, and
// runs win a tie.
pub spec fn record_size(block: [u8], key: Int, form: MarksForm) -> Int {
  opaque

  as_runs = 4 * range_list(0, block.size).count(at => starts_run(block, key, at))
  as_bitmap = (block.size + 63) / 64 * 8
  match form {
    :runs => if as_runs <= as_bitmap { as_runs } else { 0 }
    :bitmap => if as_runs <= as_bitmap { 0 } else { as_bitmap }
  }
}

pub spec fn records_size(block: [u8], limit: Int, form: MarksForm) -> Int {
  range_list(lowercase_key, limit).sum(key => record_size(block, key, form))
}

pub spec fn block_count(size: Int) -> Int { (size + 32_767) / 32_768 }

pub spec fn block(text: [u8], index: Int) -> [u8] {
  opaque

  claim result.size == if index < 0 { 0 } else { max(min(text.size - 32_768 * index, 32_768), 0) }
  claim every i in 0..result.size { result[i] == text[32_768 * index + i] }

  if not (0 <= 32_768 * index < text.size) { return [] }
  text[32_768 * index..min(32_768 * index + 32_768, text.size)]
}

// The bytes that the records of the first `count` blocks take in a form.
pub spec fn marks_size(text: [u8], count: Int, form: MarksForm) -> Int {
  range_list(0, count).sum(index => records_size(block(text, index), key_limit, form))
}
