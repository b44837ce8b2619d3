// What a block's two-bit codes leave out: where its lowercase is, and where each other letter is.
//
// A block has a record for each of those that it holds, one after another. Lowercase comes first,
// and then the other letters in order, so equal letters make equal records. A record's header is
// its letter, a byte that's 1 for a bitmap and 0 for runs, and two bytes for the size of its marks.
// Each half of it also has the bit that `Runs` needs in whatever follows them.

import cpu/simd512
import ./bits
import ./directory { Entry }
import ./letters { Strand }
import ./marks { Marks }
import ./runs { Offset, Runs, block_size }

pub const header_size = 4

// The letter of the record of lowercase. Other letters are recorded in uppercase.
pub const lowercase_key: u8 = 'a'

data Record { letter: u8, marks: Marks }

// The records in the first `size` of `bytes`, which go on for at least `runs.padding` more.
pub data Records { bytes: [u8], size: Size }

Records is Iterator {
  inline fn next(edit self) -> Record? {
    if @size == 0 { return none }

    (letter, is_bitmap, size) = (@bytes[0], (@bytes[1] & 1) == 1, Int(@bytes.load_le16(2) & 0x7fff))
    body = @bytes[header_size..]
    @bytes = body[size..]
    @size -= header_size + size
    marks: Marks = if is_bitmap {
      :bitmap(body[..size])
    } else {
      :runs(Runs { bytes: body, offset: 0, edge_count: size / 2 })
    }

    Record { letter, marks }
  }
}

// Finding each record means waiting for the header before it. But a full block's bitmaps all have
// one size, so if it starts with some of those, this loads their headers and the bits at `at`
// together.
pub inline fn Records.prefetch(self, at: Offset) {
  stride = header_size + block_size / 8
  for index in 0..min(@size / stride, 4) {
    @bytes.prefetch(stride * index + header_size + at / 8)
    @bytes.prefetch(stride * (index + 1))
  }
}

// Returns the letter at a position whose code reads as `base`.
pub simd fn Records.letter(self, at: Offset, base: u8) -> u8 {
  @prefetch(at)
  var letter = base
  for record in copy self {
    is_marked = record.marks.has(at)
    if record.letter == lowercase_key {
      letter |= letters.lowercase_bit * u8(Int(is_marked))
    } else if is_marked {
      return with_case_of(letter, record.letter)
    }
  }

  letter
}

inline fn with_case_of(base: u8, letter: u8) -> u8 { letter | (base & letters.lowercase_bit) }

// Turns one strand of the block's bases, from `start` on, into its letters.
pub fn Records.apply(self, start: Offset, strand: Strand, edit text: [u8]) {
  @prefetch(start)
  for record in copy self {
    if record.letter == lowercase_key {
      record.marks.apply(start, strand, edit text, base => base | letters.lowercase_bit)
    } else {
      letter = strand.reading(record.letter)
      record.marks.apply(start, strand, edit text, base => with_case_of(base, letter))
    }
  }
}

// The bytes that hold letters: the two-bit codes, and the marks in each of their forms.
pub data Storage { bases: Int = 0, runs: Int = 0, bitmaps: Int = 0 }

pub fn Storage.total(self) -> Int { @bases + @runs + @bitmaps }

pub fn Records.add_storage_to(self, edit storage: Storage) {
  for record in copy self {
    match record.marks {
      :runs(own) => storage.runs += 2 * own.edge_count
      :bitmap(bitmap) => storage.bitmaps += bitmap.size
    }
  }
}

type OtherDraft { letter: u8, places: marks.Draft = marks.Draft() }

// The records of a block that's being put together. Each of its parts may be shorter than `size`,
// and is unmarked from there on.
pub type Draft {
  pub readonly size: Offset = 0,
  lowercase: marks.Draft = marks.Draft(),
  others: List<OtherDraft> = [],  // Sorted by letter.
}

pub fn Draft.new() -> Draft { Draft {} }

// How many more letters fit.
pub fn Draft.room(self) -> Offset { block_size - @size }

// Adds one strand of `count` letters of another block, from `start` on.
pub simd fn Draft.add(edit self, source: Records, start: Offset, count: Offset, strand: Strand) {
  require 0 < count <= @room()

  simd512.enable()
  source.prefetch(start)
  for record in copy source {
    edit places = if record.letter == lowercase_key {
      @lowercase
    } else {
      @others[@find_or_add(strand.reading(record.letter))].places
    }

    places.grow_to(@size)
    places.add(record.marks, start, count, strand)
  }

  @size += count
}

// Like `add`, for letters that are known to be bases.
pub inline fn Draft.add_usual(
  edit self,
  lowercase: Runs,
  start: Offset,
  count: Offset,
  strand: Strand,
) {
  require 0 < count <= @room()

  if lowercase.edge_count > 0 {
    @lowercase.grow_to(@size)
    @lowercase.add(:runs(lowercase), start, count, strand)
  }

  @size += count
}

// Adds `count` uppercase bases.
pub inline fn Draft.add_uppercase(edit self, count: Offset) {
  require count <= @room()

  @size += count
}

// Adds `count` bases, given the bitmap of their lowercase.
pub inline fn Draft.add_bases(edit self, count: Offset, lowercase: [u8]) {
  require 0 < count <= @room()

  @lowercase.grow_to(@size)
  @lowercase.add_found(lowercase, count)
  @size += count
}

// Adds any text of up to `rows` rows. It takes a pass over it for each different letter that it
// finds.
pub simd fn Draft.add_text<rows>(edit self, text: [u8]) {
  require 0 < text.size <= min(@room(), 64 * rows)

  simd512.enable()
  var scratch = [u8(0); 8 * rows], more_scratch = [u8(0); 8 * rows]
  edit found = scratch[..bits.byte_size(text.size)]
  edit unrecorded = more_scratch[..found.size]
  bits.find(text, edit unrecorded, byte => not letters.is_base(byte))
  var from: Size = 0
  while from < text.size {
    decreases text.size - from

    at = bits.next_set(unrecorded, from) else break
    from = at + 1
    letter = letters.uppercase(text[at])
    bits.find(text, edit found, byte => letters.uppercase(byte) == letter)
    bits.remove(edit unrecorded, found)
    edit places = @others[@find_or_add(letter)].places
    places.grow_to(@size)
    places.add_found(found, text.size)
  }

  bits.find(text, edit found, byte => letters.is_lowercase(byte))
  @add_bases(text.size, found)
}

fn Draft.find_or_add(edit self, letter: u8) -> Int {
  index = @others.partition_point(other => other.letter < letter)
  if @others.get(index)?.letter != letter { @others.insert(index, OtherDraft { letter }) }
  index
}

// Appends the block's records to `bytes`, returns its entry for the directory, and leaves the draft
// empty. The code under each other letter becomes 0, so that equal letters have equal `codes`.
pub fn Draft.close(edit self, edit codes: [u8], edit bytes: List<u8>) -> Entry {
  start = bytes.size
  write_record(lowercase_key, edit @lowercase, @size, edit bytes)
  var unusual = if @lowercase.is_bitmap() { directory.every_eighth } else { 0 }
  for edit other in @others {
    write_record(other.letter, edit other.places, @size, edit bytes)
    other.places.clear_pairs(edit codes)
    unusual |= other.places.eighths()
  }

  is_gap = @lowercase.byte_size() == 0
    and @others.any(other => other.letter == directory.gap_letter and other.places.is_full())
  entry = if is_gap {
    Entry.of_gap(start)
  } else {
    Entry(start, @lowercase.byte_size() / marks.bytes_per_run, unusual)
  }

  @size = 0
  @lowercase.clear()
  @others.clear()
  entry
}

simd fn write_record(letter: u8, edit places: marks.Draft, size: Offset, edit bytes: List<u8>) {
  places.grow_to(size)
  places.settle()
  if places.byte_size() == 0 { return }

  bytes.put_le32(header(letter, places.is_bitmap(), places.byte_size()))
  places.write_to(edit bytes)
}

pub inline fn header(letter: u8, is_bitmap: Bool, size: Size) -> u32 {
  u32(letter)
    | (u32(Int(is_bitmap)) << 8)
    | (u32(u16(size)) << 16)
    | (u32(runs.past_the_end) * 0x0100_0100)
}
