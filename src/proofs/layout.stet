part of format

proof fn code_of_byte(text: [u8], byte: Int, k: Int) {
  require 0 <= k < 4

  claim bases.code_in(code_byte(text, byte), k) == stored_code(text, 4 * byte + k)
}

pub proof fn are_codes_of(codes: [u8], text: [u8]) {
  require bases.room_for(text.size) <= codes.size
  require every i in 0..4 * bases.room_for(text.size) { code_at(codes, i) == stored_code(text, i) }

  claim appears_at(codes, codes_of(text), 0)
}

pub proof fn adds_a_block(text: [u8], count: Int) {
  require count >= 0

  claim records_before(text, count + 1)
    == records_before(text, count) + records_from(block(text, count), lowercase_key)
  claim records_before(text, 0) == []
}

// What follows the records of the blocks before `from`, up to those of `to`.
spec fn records_between(text: [u8], from: Int, to: Int) -> [u8] {
  decreases to - from

  if to <= from {
    []
  } else {
    records_between(text, from, to - 1) + records_from(block(text, to - 1), lowercase_key)
  }
}

proof fn splits_records(text: [u8], from: Int, to: Int) {
  require 0 <= from <= to
  decreases to - from

  claim records_before(text, to) == records_before(text, from) + records_between(text, from, to)
  claim starts_well(records_between(text, from, to))

  if from < to {
    splits_records(text, from, to - 1)
    records_start_well(block(text, to - 1), lowercase_key)
  }
}

pub proof fn records_grow(text: [u8], from: Int, to: Int) {
  require 0 <= from <= to

  claim records_before(text, from).size <= records_before(text, to).size
  claim records_before(text, from).size % 4 == 0 and records_before(text, to).size % 4 == 0

  splits_records(text, from, to)
}

pub proof fn reads_codes(bytes: [u8], text: [u8]) {
  require is_readable(bytes, text), text.size > 0

  claim bases.room_for(text.size) + 24 + 8 * block_count(text.size) <= bytes.size
  claim every i in 0..4 * bases.room_for(text.size) { code_at(bytes, i) == stored_code(text, i) }
}

pub proof fn reads_block(bytes: [u8], text: [u8], index: Int) {
  require is_readable(bytes, text), 0 <= index < block_count(text.size)

  spec count = block_count(text.size)
  spec entry = entry_at(bytes, bytes.size - 8 * (index + 1))
  claim describes(entry, block(text, index))
    and has_records(bytes, entry.records_start(), block(text, index), lowercase_key)
  claim entry.records_start() + records_from(block(text, index), lowercase_key).size
    == if index + 1 < count {
      entry_at(bytes, bytes.size - 8 * (index + 2)).records_start()
    } else {
      bytes.size - 8 * count - 24
    }

  splits_records(text, index + 1, count)
}

// `own` is where an entry says that the lowercase runs of a block are, which is usual somewhere.
pub proof fn reads_lowercase(own: Runs, at: Int, text: [u8]) {
  require has_records(own.bytes, at, text, lowercase_key),
    suits_runs(picture(text, lowercase_key), text.size)
  require own.edge_count == 2 * lowercase_runs(text), own.offset == at + min(2 * own.edge_count, 4)

  claim own.is_valid()
  claim every i in 0..text.size { covers(own.edges(), i) == is_lowercase(text[i]) }

  record_is(text, lowercase_key)
  marks.edges_are_right(picture(text, lowercase_key), text.size)

  runs_read_back(own, text, lowercase_key)
}

// Only uppercase bases need no records.
pub proof fn needs_records(bytes: [u8], text: [u8]) {
  require is_stored(bytes, text), 0 < text.size <= block_size

  claim (bytes.size > bases.room_for(text.size) + 32) == not is_uppercase_bases(text)

  records_start_well(text, lowercase_key)
}

pub proof fn lays_out_one_block(bytes: [u8], text: [u8], first: Int, entry: BlockEntry) {
  spec end = first + records_from(text, lowercase_key).size

  require 0 < text.size <= block_size, bases.room_for(text.size) <= first, bytes.size == end + 32
  require appears_at(bytes, codes_of(text), 0),
    appears_at(bytes, records_from(text, lowercase_key), first)
  require every i in end..end + 24 { bytes[i] == 0x80 }
  require bytes.load_le64(end + 24) == entry.word,
    entry.records_start() == first,
    describes(entry, text)

  claim is_laid_out(bytes, text, first)
}

// A block of nothing but bases, with its lowercase as a few runs, is usual all over.
pub proof fn only_bases(entry: BlockEntry, text: [u8]) {
  require text.size <= block_size, every i in 0..text.size { is_base(text[i]) }
  require not entry.is_gap(), every eighth in 0..8 { not entry.is_unusual(eighth) }
  require suits_runs(picture(text, lowercase_key), text.size),
    entry.lowercase_runs() == lowercase_runs(text)

  claim records_from(text, lowercase_key) == record(text, lowercase_key) and describes(entry, text)

  has_two_records(text, 0)
  skips_spoilers(text, 0, 1)

  prove text.size == 0 or is_base(text[0])
  prove not entry.is_unusual(0)
}

pub proof fn has_no_lowercase(text: [u8]) {
  require is_uppercase_bases(text)

  claim lowercase_runs(text) == 0
}

// The only letters besides the bases are those of one key.
pub proof fn has_two_records(text: [u8], key: Int) {
  require text.size <= block_size,
    0 <= key < key_limit,
    has_none(text, 0, key),
    has_none(text, key + 1, key_limit)

  claim records_from(text, lowercase_key) == record(text, lowercase_key) + record(text, key)
  claim every eighth in 0..8 {
    is_spoiled(text, key_limit, eighth)
      == (spoils(text, lowercase_key, eighth) or spoils(text, key, eighth))
  }

  unfold records_from(text, key)
  skips_records(text, key + 1, key_limit)
  skips_spoilers(text, 0, key)
  skips_spoilers(text, key + 1, key_limit)
}

// Equal texts are stored as equal bytes.
pub proof fn has_one_layout(a: [u8], b: [u8], text: [u8]) {
  require is_stored(a, text), is_stored(b, text)

  claim a == b

  if text.size > 0 {
    spec (first, count) = (bases.room_for(text.size), block_count(text.size))
    spec end = first + records_before(text, count).size

    prove every i in end + 24..a.size { a[i] == b[i] } by {
      spec index = (a.size - 1 - i) / 8
      spec at = a.size - 8 * (index + 1)
      has_one_entry(entry_at(a, at), entry_at(b, at), block(text, index))
      prove a.load_le64(at) == b.load_le64(at)
    }
  }
}

proof fn has_one_entry(a: BlockEntry, b: BlockEntry, text: [u8]) {
  require describes(a, text), describes(b, text), a.records_start() == b.records_start()

  claim a == b

  unfold describes(a, text)
  unfold describes(b, text)
  directory.entries_are_equal(a, b)
}

pub proof fn describes_alike(entry: BlockEntry, other: BlockEntry, text: [u8]) {
  require describes(entry, text), other.is_like(entry)

  claim describes(other, text)
}

// The first `count` blocks of `part` are the text's from `first` on.
pub proof fn shares_records(text: [u8], part: [u8], first: Int, count: Int) {
  require first >= 0,
    count >= 0,
    every index in 0..count { block(part, index) == block(text, first + index) }
  decreases count

  claim records_before(text, first + count)
    == records_before(text, first) + records_before(part, count)

  if count > 0 { shares_records(text, part, first, count - 1) }
}

pub proof fn records_are_limited(text: [u8], count: Int) {
  require count >= 0

  claim records_before(text, count).size <= 257 * 4100 * count

  if count > 0 {
    records_are_limited(text, count - 1)
    block_is_limited(block(text, count - 1), lowercase_key)
  }
}

pub proof fn block_is_limited(text: [u8], key: Int) {
  require text.size <= block_size, lowercase_key <= key <= key_limit
  decreases key_limit - key

  claim records_from(text, key).size <= 4100 * (key_limit - key)

  if key < key_limit {
    record_is(text, key)
    block_is_limited(text, key + 1)
  }
}

// Different texts of one size are stored as different bytes.
pub proof fn has_one_text(bytes: [u8], a: [u8], b: [u8]) {
  require is_stored(bytes, a), is_stored(bytes, b), a.size == b.size

  claim a == b

  prove every at in 0..a.size { a[at] == b[at] } by {
    spec (index, offset) = (at / block_size, at % block_size)
    spec start = entry_at(bytes, bytes.size - 8 * (index + 1)).records_start()
    reads_codes(bytes, a)
    reads_codes(bytes, b)
    reads_block(bytes, a, index)
    reads_block(bytes, b, index)
    have_same_marks(bytes, start, block(a, index), block(b, index), lowercase_key, offset)
    letters_are_equal(a[at], b[at])
  }
}

proof fn letters_are_equal(a: u8, b: u8) {
  require every key in lowercase_key..key_limit { is_marked(a, key) == is_marked(b, key) }
  require not is_base(a) or not is_base(b) or code_of(a) == code_of(b)

  claim a == b

  prove is_base(a) or is_marked(b, key_of(a))
  prove is_base(b) or is_marked(a, key_of(b))
}

proof fn have_same_marks(bytes: [u8], start: Int, a: [u8], b: [u8], from: Int, at: Int) {
  require has_records(bytes, start, a, from),
    has_records(bytes, start, b, from),
    a.size == b.size,
    0 <= at < a.size
  require records_from(a, from).size == records_from(b, from).size
  decreases key_limit - from

  claim every key in from..key_limit { is_marked(a[at], key) == is_marked(b[at], key) }

  records_start_well(a, from)
  records_start_well(b, from)
  if not has_none(a, from, key_limit) {
    spec (key, other) = (next_key(a, from), next_key(b, from))
    skips_records(a, from, key)
    skips_records(b, from, other)
    first_record(bytes, start, a, key)
    first_record(bytes, start, b, other)
    prove not (key >= 0 and is_lowercase(letter_for(key)))
      and not (other >= 0 and is_lowercase(letter_for(other)))

    spec (first, second) = (picture(a, key), picture(b, key))
    spec size = marks.stored(first, a.size).size

    marks.stores_one_picture(first, second, a.size, at)
    have_same_marks(bytes, start + 4 + size, a, b, key + 1, at)
  }
}

// The bytes are `front`, which is all of a block up to its entry, and then that.
pub proof fn ends_one_block(bytes: [u8], front: [u8], text: [u8], entry: BlockEntry) {
  spec (first, own) = (bases.room_for(text.size), records_from(text, lowercase_key))

  require 0 < text.size <= block_size, front == codes_of(text) + own + [runs.past_the_end; 24]
  require bytes.size == front.size + 8,
    bytes[..front.size] == front,
    bytes.load_le64(front.size) == entry.word
  require entry.records_start() == first, describes(entry, text)

  claim is_stored(bytes, text)

  prove appears_at(bytes, front, 0)
  parts_appear(bytes, codes_of(text) + own, [runs.past_the_end; 24], 0)
  parts_appear(bytes, codes_of(text), own, 0)
  prove every i in front.size - 24..front.size { bytes[i] == 0x80 }
}
