// What a block's two-bit codes leave out: where its lowercase is, and where each other letter is.
//
// A block has a record for each of those that it holds, one after another. Lowercase comes first,
// and then the other letters in order, so equal letters make equal records. A record is a header
// and then its marks. This module reads them, and src/records_draft.stet makes them.

must only panic explicitly

part proofs/records

import ./bases
import ./format { has_none, letter_for, records_from }
import ./letters { Strand }
import ./marks { Change, Marks }
import ./plain { is_marked, key_limit, key_of }
import ./record_header { Header, RecordKey, header_size, lowercase_key }
import ./runs { Offset, Runs, block_size }

// `end` is where the record ends, in the bytes that it was read from.
pub data Record { key: RecordKey, marks: Marks, end: Size }

// Reads the record at `at`, and checks nothing. src/saved_block.stet checks one from a file.
pub inline fn Record.read(bytes: [u8], at: Size) -> Record {
  proved require at + header_size <= bytes.size
  proved require at + header_size + Header.read(bytes, at).marks_size <= bytes.size

  Header { key, is_bitmap, marks_size } = Header.read(bytes, at)
  start = at + header_size
  end = start + marks_size
  if is_bitmap {
    return Record { key, marks: :bitmap(bytes[start..end]), end }
  }

  Record { key, marks: :runs(Runs { bytes, offset: start, edge_count: marks_size / 2 }), end }
}

// Returns what the record does to each letter that it marks, as one strand reads it.
pub inline fn Record.change(self, strand: Strand) -> Change {
  if @key == lowercase_key {
    Change { kept: 0xff, gained: letters.lowercase_bit }
  } else {
    Change { kept: letters.lowercase_bit, gained: strand.reading(u8(@key)) }
  }
}

// The records in the first `size` of `bytes`, which go on for at least `runs.padding` more.
// They're those of a block's `text`, from `key` on.
pub data Records { bytes: [u8], size: Size, text: ProofOnly<List<u8>>, key: ProofOnly<Int> }

pub spec fn Records.is_valid(self) -> Bool {
  format.has_records(@bytes, 0, @text, @key) and @size == records_from(@text, @key).size
}

// Says that these are all of a block's records, and that it has at least `size` letters.
pub spec fn Records.is_whole(self, size: Int) -> Bool {
  @is_valid() and @key == lowercase_key and size <= @text.size
}

pub inline fn Records.next(edit self) -> Record? {
  proved require @is_valid()

  claim @is_valid() and @text == old @text
  claim if result is none { has_none(@text, old @key, key_limit) } else { @size < old @size }
  claim if result is some(record) {
    key = @key - 1
    old @key <= key < key_limit
      and has_none(@text, old @key, key)
      and record.key == key
      and not (key >= 0 and plain.is_lowercase(letter_for(key)))
      and record.marks.reaches(@text.size)
  }

  claim if result is some(record) {
    every i in 0..@text.size { record.marks.is_marked(i) == is_marked(@text[i], @key - 1) }
  }

  claim if result is some(record) {
    runs_size = plain.record_size(@text, @key - 1, :runs)
    bitmap_size = plain.record_size(@text, @key - 1, :bitmap)
    @size + runs_size + bitmap_size < old @size and match record.marks {
      :runs(own) => runs_size == 2 * own.edge_count and bitmap_size == 0
      :bitmap(bitmap) => runs_size == 0 and bitmap_size == bitmap.size
    }
  }

  proof format.records_start_well(@text, @key)
  if @size == 0 { return none }

  spec key = format.next_key(@text, @key)
  spec picture = format.picture(@text, key)
  proof format.skips_records(@text, @key, key)
  proof format.first_record(@bytes, 0, @text, key)
  proof format.record_takes(@text, key)
  spec header = Header.read(@bytes, 0)
  prove header.marks_size == marks.stored(picture, @text.size).size
    and header.is_bitmap != marks.suits_runs(picture, @text.size)
  record = Record.read(@bytes, 0)
  proof if record.marks is :runs(own) { format.runs_read_back(own, @text, key) }
  @bytes = @bytes[record.end..]
  @size -= record.end
  @key = proof_only(key + 1)
  record
}

// Finding each record means waiting for the header before it. But a full block's bitmaps all have
// one size, so if it starts with some of those, this loads their headers and the bits at `at`
// together.
pub inline fn Records.prefetch(self, at: Offset) {
  stride = header_size + block_size / 8
  for index in 0..min(@size / stride, 4) {
    @bytes.prefetch(stride * index + header_size + at / 8)
    @bytes.prefetch(stride * (index + 1))
  }
}

// Returns the letter at a position whose code reads as `base`.
pub simd fn Records.letter(self, at: Offset, base: u8) -> u8 {
  proved require @is_whole(at + 1), is_applied(base, @text[at], :forward, lowercase_key)

  claim result == @text[at]

  @prefetch(at)
  var letter = base, rest = self
  loop {
    invariant rest.is_valid()
      and rest.text == @text
      and is_applied(letter, @text[at], :forward, rest.key)
    decreases rest.size

    spec from = rest.key
    record = rest.next() else return letter

    proof applies_a_record(letter, @text[at], :forward, from, rest.key - 1)
    is_set = record.marks.has(at)
    if record.key == lowercase_key {
      letter |= letters.lowercase_bit * u8(Int(is_set))
    } else if is_set {
      return with_case_of(letter, u8(record.key))
    }
  }
}

inline fn with_case_of(base: u8, letter: u8) -> u8 { letter | (base & letters.lowercase_bit) }

pub spec fn Records.are_applied(self, text: [u8], start: Int, strand: Strand, key: Int) -> Bool {
  0 <= start <= @text.size - text.size and every k in 0..text.size {
    is_applied(text[k], @text[plain.place(start, text.size, strand, k)], strand, key)
  }
}

// Turns one strand of the block's bases, from `start` on, into its letters.
pub fn Records.apply(self, start: Offset, strand: Strand, edit text: [u8]) {
  proved require @is_whole(start + text.size), @are_applied(text, start, strand, lowercase_key)

  claim text == plain.region(@text, start, start + text.size, strand)

  @prefetch(start)
  var rest = self
  loop {
    invariant rest.is_valid() and rest.text == @text and @are_applied(text, start, strand, rest.key)
    decreases rest.size

    spec (from, before) = (rest.key, text)
    record = rest.next() else return

    record.marks.apply(start, strand, edit text, record.change(strand))

    prove every k in 0..text.size {
      is_applied(text[k], @text[plain.place(start, text.size, strand, k)], strand, rest.key)
    } by {
      spec own = @text[plain.place(start, text.size, strand, k)]

      applies_a_record(before[k], own, strand, from, rest.key - 1)
    }
  }
}
