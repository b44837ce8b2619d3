// What the package should do, worked out on plain text. Nothing here calls the package.

import twobit { Storage, Strand }
import ./samples { block_size }

pub fn region(text: [u8], start: Int, end: Int, strand: Strand) -> List<u8> {
  match strand {
    :forward => text[start..end].list()
    :opposite => opposite(text[start..end])
  }
}

pub fn opposite(text: [u8]) -> List<u8> {
  text.reversed().map(letter => {
    at = "ACGTRYKMBVDHacgtrykmbvdh".find(letter) else return letter
    "TGCAYRMKVBHDtgcayrmkvbhd"[at]
  })
}

// Sizes both forms of each block's lowercase and of each of its other letters, and takes the
// smaller.
pub fn storage(text: [u8]) -> Storage {
  var total = Storage {}
  for block in text.chunks(block_size) {
    total.bases += block.size.ceil_div(32) * 8
    add_smaller_form(edit total, block.map(letter => letter is 'a'..='z'))

    upper = block.upper_ascii()
    for other in Set.of(upper) {
      if not "ACGT".has(other) {
        add_smaller_form(edit total, upper.map(letter => letter == other))
      }
    }
  }

  total
}

fn add_smaller_form(edit total: Storage, marked: [Bool]) {
  var as_runs = 0
  for at, is_marked in marked {
    if is_marked and (at == 0 or not marked[at - 1]) { as_runs += 4 }
  }

  as_bitmap = marked.size.ceil_div(64) * 8
  if as_runs <= as_bitmap { total.runs += as_runs } else { total.bitmaps += as_bitmap }
}
