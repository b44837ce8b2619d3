// What the package should do, worked out on plain text. Nothing here calls the package.

import twobit { Strand }

pub fn region(text: [u8], start: Int, end: Int, strand: Strand) -> List<u8> {
  match strand {
    :forward => text[start..end].list()
    :opposite => opposite(text[start..end])
  }
}

pub fn opposite(text: [u8]) -> List<u8> {
  text.reversed().map(letter => {
    at = "ACGTRYKMBVDHacgtrykmbvdh".find(letter) else return letter
    "TGCAYRMKVBHDtgcayrmkvbhd"[at]
  })
}
