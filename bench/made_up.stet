// Makes up the texts that are timed. bench/day.stet has its own, which test/day.sh's digests need.

import random { Rng }

// Each kind draws its letters from an alphabet.
// - `plain` is only uppercase bases.
// - `masked` is half lowercase, as a human's letters are, and has one gap of up to a twentieth.
// - `ambiguous` is half lowercase too, and has a gap of 50,000 and an ambiguity code for each
//   million letters.
// - `noisy` changes case at random and has an N in every 16 letters, so its marks are bitmaps.
// - `noisier` does that with an N in every 8.
pub table Kind | alphabet: Str {
  plain        | "ACGT"
  masked       | "ACGT"
  ambiguous    | "ACGT"
  noisy        | "ACGTacgtACGTacgtACGTacgtACGTacNn"
  noisier      | "ACGTacgtACGTacNn"
}

// For a line of usage.
pub const kind_names: Text = Kind.all.map(kind => kind.name).join("|")

pub fn text(size: Size, kind: Kind, edit rng: Rng) -> List<u8> {
  // With 32 letters in every alphabet, the loop needs no division.
  alphabet = kind.alphabet.repeat(32 / kind.alphabet.size)
  var letters = rng.bytes(size)
  for edit letter in letters { letter = alphabet[Int(letter % 32)] }

  match kind {
    :plain | :noisy | :noisier => {}
    :masked => {
      mask_repeats(edit letters, edit rng)
      add_gap(edit letters, size / 20, edit rng)
    }
    :ambiguous => {
      mask_repeats(edit letters, edit rng)
      for _ in 0..size / 1_000_000 {
        add_gap(edit letters, 50_000, edit rng)
        letters[rng.below(size)] = "RYKMSW"[rng.below(6)]
      }
    }
  }

  letters
}

// Puts half of the letters in lowercase, in stretches of about 300.
fn mask_repeats(edit letters: [u8], edit rng: Rng) {
  var at = 0
  while at < letters.size {
    edit repeat = letters[at..].first_items(rng.between(1, 600))
    for edit letter in repeat { letter = letter.lower_ascii() }
    at += repeat.size + rng.between(1, 600)
  }
}

// The gap is cut short if it reaches the end.
fn add_gap(edit letters: [u8], size: Size, edit rng: Rng) {
  letters[rng.below(letters.size)..].first_items(size).fill('N')
}
