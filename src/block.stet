// A stretch of a sequence that's short enough to stay in the processor's cache while it's worked
// on.

import ./bases
import ./bits
import ./letters { Strand }
import ./marks { Marks, Offset, block_size }

// Where a block has one letter that isn't a base, in either case. `letter` is its uppercase form.
data OtherLetter { letter: u8, places: Marks }

// Equal letters make equal blocks, however they were put together. For that, `others` is sorted by
// letter and only has letters that the block holds, and the code under each of those is 0.
pub type Block {
  pub readonly size: Offset,
  codes: List<u8>,
  lowercase: Marks,
  others: List<OtherLetter>,
}

pub Block is Equal

fn Block.new(
  size: Offset,
  take codes: List<u8>,
  take lowercase: Marks,
  take others: List<OtherLetter>,
) -> Block {
  others.sort_by(other => other.letter)
  for other in others { other.places.clear_pairs(edit codes) }
  others.shrink_to_fit()
  codes.shrink_to_fit()
  Block { size, codes, lowercase, others }
}

pub fn Block.pack(text: [u8]) -> Block {
  require text.size <= block_size

  lowercase = bits.matching(text, byte => letters.is_lowercase(byte))
  Block(text.size, bases.pack(text), Marks.from_bitmap(lowercase, text.size), find_others(text))
}

// Takes a pass over the text for each different letter that it finds. Most blocks have none.
fn find_others(text: [u8]) -> List<OtherLetter> {
  require text.size <= block_size

  var others = List<OtherLetter>()
  var unrecorded = bits.matching(text, byte => not letters.is_base(byte))
  var from: Size = 0
  while from < text.size {
    decreases text.size - from

    at = bits.next_set(unrecorded, from) else break
    from = at + 1
    letter = letters.uppercase(text[at])
    places = bits.matching(text, byte => letters.uppercase(byte) == letter)
    bits.remove(edit unrecorded, places)
    others.push(OtherLetter { letter, places: Marks.from_bitmap(places, text.size) })
  }

  others
}

// A short region of a large sequence spends most of its time waiting for memory, so this asks for
// the codes and the marks together.
inline fn Block.prefetch(self, start: Offset, count: Offset) {
  @codes.prefetch(start / 4)
  @codes.prefetch((start + count) / 4)
  @lowercase.prefetch(start)
  for other in @others { other.places.prefetch(start) }
}

pub fn Block.letter(self, at: Offset) -> u8 {
  require at < @size

  upper = @others.first_where(other => other.places.has(at))?.letter else bases.letter(@codes, at)
  if @lowercase.has(at) { upper | letters.lowercase_bit } else { upper }
}

// The bytes that hold letters: the two-bit codes, and the marks in each of their forms.
pub data Storage { bases: Int = 0, runs: Int = 0, bitmaps: Int = 0 }

pub fn Storage.total(self) -> Int { @bases + @runs + @bitmaps }

pub fn Block.add_storage_to(self, edit storage: Storage) {
  storage.bases += @codes.size
  storage.runs += @lowercase.run_bytes() + @others.sum(other => other.places.run_bytes())
  storage.bitmaps += @lowercase.bitmap_bytes() + @others.sum(other => other.places.bitmap_bytes())
}

// Fills `text` with one strand of the block's `text.size` letters from `start` on.
pub fn Block.unpack(self, start: Offset, strand: Strand, edit text: [u8]) {
  require start + text.size <= @size

  @prefetch(start, text.size)
  bases.unpack(@codes, start, strand, edit text)
  for other in @others {
    letter = strand.reading(other.letter)
    other.places.apply(start, edit text, _ => letter)
  }

  @lowercase.apply(start, edit text, letter => letter | letters.lowercase_bit)
  if strand is :opposite { text.reverse() }
}

type OtherDraft { letter: u8, places: marks.Draft = marks.Draft.new() }

// A block that's being put together from parts of others.
pub type Draft {
  pub readonly size: Offset = 0,
  codes: List<u8> = [],
  lowercase: marks.Draft = marks.Draft.new(),
  others: List<OtherDraft> = [],
}

pub fn Draft.new() -> Draft { Draft {} }

// How many more letters fit.
pub fn Draft.room(self) -> Offset { block_size - @size }

// Makes room for `count` more letters, so that adding them in parts doesn't move the codes.
pub fn Draft.reserve(edit self, count: Offset) {
  @codes.reserve(bits.byte_size(2 * (@size + count)) - @codes.size)
}

// Adds one strand of `count` letters of `source`, from `start` on.
pub fn Draft.add(edit self, source: Block, start: Offset, count: Offset, strand: Strand) {
  require 0 < count <= @room(), start + count <= source.size

  source.prefetch(start, count)
  at = @size
  @size += count
  @codes.grow_to(bits.byte_size(2 * @size), 0)
  bases.transfer(source.codes, start, count, strand, edit @codes, at)
  @lowercase.add(source.lowercase, start, count, strand)
  for other in source.others {
    edit places = @others[@find_or_add(strand.reading(other.letter))].places
    places.grow_to(at)
    places.add(other.places, start, count, strand)
  }
}

fn Draft.find_or_add(edit self, letter: u8) -> Int {
  if @others.find_where(other => other.letter == letter) is some(index) { return index }
  @others.push(OtherDraft { letter })
  @others.size - 1
}

pub fn Draft.finish(take self) -> Block {
  Draft { size, codes, lowercase, others } = take self
  var present = List<OtherLetter>()
  for other in take others {
    if other.places.is_unmarked() { continue }

    var places = take other.places
    places.grow_to(size)
    present.push(OtherLetter { letter: other.letter, places: places.finish() })
  }

  Block(size, codes, lowercase.finish(), present)
}
