// A stretch of a sequence that's short enough to stay in the processor's cache while it's worked
// on.

import ./bases
import ./bits
import ./letters { Strand }
import ./marks { Marks, Offset, block_size }

// Where a block has one letter that isn't a base, in either case. `letter` is its uppercase form.
pub data OtherLetter { letter: u8, places: Marks }

// `others` is sorted by letter, and only has letters that the block holds.
pub data Block { size: Offset, codes: List<u8>, lowercase: Marks, others: List<OtherLetter> }

pub fn Block.pack(text: [u8]) -> Block {
  require text.size <= block_size

  Block {
    size: text.size,
    codes: bases.pack(text),
    lowercase: Marks.from_bitmap(
      bits.matching(text, byte => letters.is_lowercase(byte)),
      text.size,
    ),
    others: find_others(text),
  }
}

// Takes a pass over the text for each different letter that it finds. Most blocks have none.
fn find_others(text: [u8]) -> List<OtherLetter> {
  require text.size <= block_size

  var others = List<OtherLetter>()
  var unrecorded = bits.matching(text, byte => not letters.is_base(byte))
  while bits.first_set(unrecorded) is some(at) {
    letter = letters.uppercase(text[at])
    places = bits.matching(text, byte => letters.uppercase(byte) == letter)
    bits.remove(edit unrecorded, places)
    others.push(OtherLetter { letter, places: Marks.from_bitmap(places, text.size) })
  }

  others.sort_by(other => other.letter)
  others
}

pub fn Block.letter(self, at: Offset) -> u8 {
  require at < @size

  upper = @others.first_where(other => other.places.has(at))?.letter else bases.letter(@codes, at)
  if @lowercase.has(at) { upper | letters.lowercase_bit } else { upper }
}

// Fills `text` with one strand of the block's `text.size` letters from `start` on.
pub fn Block.unpack(self, start: Offset, strand: Strand, edit text: [u8]) {
  require start + text.size <= @size

  bases.unpack(@codes, start, strand, edit text)
  for other in @others {
    letter = strand.reading(other.letter)
    other.places.apply(start, edit text, _ => letter)
  }

  @lowercase.apply(start, edit text, letter => letter | letters.lowercase_bit)
  if strand is :opposite { text.reverse() }
}
