// What the package has to do, said of plain text. The public calls' claims are written in these
// terms. They come from SPEC.md and NOTES.md, and mustn't call the package's code.

import ./letters { Strand }

// The letter across from this one, in the same case.
pub spec fn across(letter: u8) -> u8 {
  opaque

  match letter {
    'A' => 'T'
    'T' => 'A'
    'a' => 't'
    't' => 'a'
    'C' => 'G'
    'G' => 'C'
    'c' => 'g'
    'g' => 'c'
    'R' => 'Y'
    'Y' => 'R'
    'r' => 'y'
    'y' => 'r'
    'K' => 'M'
    'M' => 'K'
    'k' => 'm'
    'm' => 'k'
    'B' => 'V'
    'V' => 'B'
    'b' => 'v'
    'v' => 'b'
    'D' => 'H'
    'H' => 'D'
    'd' => 'h'
    'h' => 'd'
    else => letter
  }
}

pub spec fn read_as(letter: u8, strand: Strand) -> u8 {
  if strand is :forward { letter } else { across(letter) }
}

// Where a strand's letter `index` is, in the `count` positions from `start` on.
pub spec fn place(start: Int, count: Int, strand: Strand, index: Int) -> Int {
  if strand is :forward { start + index } else { start + count - 1 - index }
}

pub spec fn opposite(text: [u8]) -> [u8] { text.reversed().map(letter => across(letter)) }

pub spec fn region(text: [u8], start: Int, end: Int, strand: Strand) -> [u8] {
  opaque

  require 0 <= start <= end <= text.size

  claim result.size == end - start
  claim every i in 0..end - start {
    result[i] == read_as(text[place(start, end - start, strand, i)], strand)
  }

  if strand is :forward { text[start..end] } else { opposite(text[start..end]) }
}
