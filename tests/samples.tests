// Texts for tests, which reach both forms of marks and cross the boundaries of blocks.

import random

// The tests have their own copy, so that they don't depend on the package's private modules.
pub const block_size = 32_768

// Each style draws its letters from an alphabet, and repeats each up to `longest` times.
pub table Style | alphabet: Str                    | longest: Int {
  upper         | "ACGT"                           | 1
  lower         | "acgt"                           | 1
  gap           | "N"                              | 1000
  lower_gap     | "n"                              | 1000
  mixed_case    | "ACGTacgt"                       | 1
  scattered     | "ACGTNn"                         | 1
  stretches     | "ACGTacgtNnRy-"                  | 90
  ambiguous     | "ACGTRYKMBVDHSWNacgtrykmbvdhswn" | 1
  not_dna       | "AaUuXxZz@[`\{-*.!1 \né"         | 3
}

type ShortSize = Int where 0 <= it <= 200
type LongSize = Int where 0 <= it <= 40_000
type Nudge = Int where -70 <= it <= 70

// `boundary` makes the text end near the next boundary between blocks.
pub type Extent = short(ShortSize) | long(LongSize) | boundary(Nudge)
pub data Stretch { style: Style, extent: Extent }
type Stretches = List<Stretch> where it.size <= 6
pub data Sample { seed: u8, stretches: Stretches }

pub fn Sample.letters(self) -> List<u8> {
  var rng = random.new(@seed), text = List<u8>()
  for stretch in @stretches {
    size = match stretch.extent {
      :short(size) => size
      :long(size) => size
      :boundary(nudge) => max(block_size - text.size % block_size + nudge, 0)
    }

    text.extend(letters_in(stretch.style, size, edit rng))
  }

  text
}

pub fn letters_in(style: Style, size: Size, edit rng: random.Rng) -> List<u8> {
  var text = List<u8>()
  while text.size < size {
    text.grow_by(1 + rng.below(style.longest), style.alphabet[rng.below(style.alphabet.size)])
  }

  text.truncate(size)
  text
}

// Random bases, in stretches of each case that have up to `longest` letters. About one stretch in
// `rarity` is another letter.
pub fn genome_like(size: Size, longest: Int, rarity: Int, edit rng: random.Rng) -> List<u8> {
  var text = List<u8>()
  while text.size < size {
    style = if rng.below(2) == 0 { Style.upper } else { Style.lower }
    text.append(letters_in(style, 1 + rng.below(longest), edit rng))
    if rng.below(rarity) == 0 { text.grow_by(1 + rng.below(longest), "NnRy"[rng.below(4)]) }
  }

  text.truncate(size)
  text
}

// A position in a text of any size. Most of the interesting ones are near an end or a boundary.
pub type Cut =
  | from_start(ShortSize)
  | from_end(ShortSize)
  | near_boundary(u8, Nudge)
  | anywhere(u32)

pub fn Cut.position(self, size: Size) -> Int {
  match self {
    :from_start(distance) => min(distance, size)
    :from_end(distance) => max(size - distance, 0)
    :near_boundary(block, nudge) => {
      (Int(block) % (size / block_size + 1) * block_size + nudge).clamp(0, size)
    }
    :anywhere(number) => Int(number) * 7919 % (size + 1)
  }
}

// Returns the start and the end of the region between two cuts.
pub fn between(a: Cut, b: Cut, size: Size) -> (Int, Int) {
  (min(a.position(size), b.position(size)), max(a.position(size), b.position(size)))
}

pub const every_byte: List<u8> = List.filled_by(256, byte => u8(byte))
