part of format

pub proof fn record_is(text: [u8], key: Int) {
  require text.size <= block_size, lowercase_key <= key < key_limit

  spec marked = picture(text, key)
  spec body = marks.stored(marked, text.size)
  claim (body.size == 0) == has_none(text, key, key + 1)
  claim body.size <= 4096 and body.size % 4 == 0
  claim suits_runs(marked, text.size) or body.size > 0
  claim record(text, key)
    == if body.size == 0 {
      []
    } else {
      header(letter_for(key), not suits_runs(marked, text.size), body.size) + body
    }

  marks.edges_are_right(marked, text.size)
}

// Records that would have no marks can be passed over.
pub proof fn skips_records(text: [u8], from: Int, to: Int) {
  require text.size <= block_size,
    lowercase_key <= from <= to <= key_limit,
    has_none(text, from, to)
  decreases to - from

  claim records_from(text, from) == records_from(text, to)

  if from < to {
    record_is(text, from)
    skips_records(text, from + 1, to)
  }
}

pub proof fn skips_spoilers(text: [u8], from: Int, to: Int) {
  require text.size <= block_size,
    lowercase_key <= from <= to <= key_limit,
    has_none(text, from, to)

  claim every eighth in 0..8 {
    is_spoiled(text, to, eighth) == is_spoiled(text, from, eighth)
  }

  prove every key in from..to {
    every eighth in 0..8 { not spoils(text, key, eighth) }
  } by {
    record_is(text, key)
  }
}

// The first key from `key` on that the text has a record for, or `key_limit`.
pub spec fn next_key(text: [u8], key: Int) -> Int {
  opaque

  require lowercase_key <= key <= key_limit
  decreases key_limit - key

  claim key <= result <= key_limit and has_none(text, key, result)
  claim result == key_limit or not has_none(text, result, result + 1)

  if key < key_limit and has_none(text, key, key + 1) { next_key(text, key + 1) } else { key }
}

// Says that the bytes are whole records, or none, as far as what comes before them needs to know.
pub spec fn starts_well(bytes: [u8]) -> Bool {
  bytes.size % 4 == 0
    and (bytes.size == 0 or (is_past_the_end(bytes, 0) and is_past_the_end(bytes, 2)))
}

pub proof fn records_start_well(text: [u8], key: Int) {
  require text.size <= block_size, lowercase_key <= key <= key_limit
  decreases key_limit - key

  claim starts_well(records_from(text, key))
  claim (records_from(text, key).size == 0) == has_none(text, key, key_limit)

  if key < key_limit {
    record_is(text, key)
    records_start_well(text, key + 1)
  }
}

// Says that a block's records from `key` on are at `at`, and that they're safe to read past.
pub spec fn has_records(bytes: [u8], at: Int, text: [u8], key: Int) -> Bool {
  end = at + records_from(text, key).size
  text.size <= block_size
    and lowercase_key <= key <= key_limit
    and appears_at(bytes, records_from(text, key), at)
    and end + runs.padding <= bytes.size
    and is_past_the_end(bytes, end)
    and is_past_the_end(bytes, end + 2)
}

pub proof fn records_are_past_the_end(bytes: [u8], at: Int, text: [u8], key: Int) {
  require has_records(bytes, at, text, key)

  claim is_past_the_end(bytes, at) and is_past_the_end(bytes, at + 2)

  records_start_well(text, key)
}

pub proof fn first_record(bytes: [u8], at: Int, text: [u8], key: Int) {
  require has_records(bytes, at, text, key), key < key_limit, not has_none(text, key, key + 1)

  spec marked = picture(text, key)
  spec body = marks.stored(marked, text.size)
  claim 0 < body.size <= 4096
    and records_from(text, key).size == 4 + body.size + records_from(text, key + 1).size
  claim bytes[at] == letter_for(key)
    and bytes[at + 1] == if suits_runs(marked, text.size) { 0x80 } else { 0x81 }
  claim bytes[at + 2] == body.size % 256 and bytes[at + 3] == 0x80 + body.size / 256
  claim appears_at(bytes, body, at + 4) and has_records(bytes, at + 4 + body.size, text, key + 1)

  record_is(text, key)
}

pub proof fn parts_appear(bytes: [u8], first: [u8], second: [u8], at: Int) {
  require appears_at(bytes, first + second, at)

  claim appears_at(bytes, first, at) and appears_at(bytes, second, at + first.size)
}

// `own` is where a record's runs are, and the later records follow it.
pub proof fn runs_read_back(own: Runs, text: [u8], key: Int) {
  spec marked = picture(text, key)

  require key >= lowercase_key,
    suits_runs(marked, text.size),
    own.edge_count == marks.stored(marked, text.size).size / 2
  require appears_at(own.bytes, marks.stored(marked, text.size), own.offset)
  require has_records(own.bytes, own.offset + 2 * own.edge_count, text, key + 1)

  claim own.is_valid()
  claim every i in 0..text.size { covers(own.edges(), i) == is_marked(text[i], key) }

  marks.edges_are_right(marked, text.size)
  marks.edges_read_back(own.bytes, own.offset, marks.edges_of(marked, text.size))
  records_are_past_the_end(own.bytes, own.offset + 2 * own.edge_count, text, key + 1)
}

pub proof fn gap_is_unusual(text: [u8]) {
  require is_gap(text)

  claim every eighth in 0..8 { is_spoiled(text, key_limit, eighth) } by {
    prove bit(picture(text, 'N'), 4096 * eighth)
    prove spoils(text, 'N', eighth)
  }
}

pub proof fn usual_eighth(entry: BlockEntry, text: [u8], eighth: Int) {
  require text.size <= block_size,
    describes(entry, text),
    0 <= eighth < 8,
    not entry.is_unusual(eighth)

  claim not entry.is_gap()
    and suits_runs(picture(text, lowercase_key), text.size)
    and entry.lowercase_runs() == lowercase_runs(text)
  claim every i in 4096 * eighth..min(4096 * eighth + 4096, text.size) { is_base(text[i]) } by {
    unfold describes(entry, text)
    if not is_base(text[i]) { prove spoils(text, key_of(text[i]), eighth) }
  }

  prove not spoils(text, lowercase_key, eighth)
}

// The form that's stored is the one that src/plain.stet calls smaller, from the letters alone.
pub proof fn record_takes(text: [u8], key: Int) {
  require text.size <= block_size, lowercase_key <= key < key_limit

  spec marked = picture(text, key)
  spec size = marks.stored(marked, text.size).size
  claim plain.record_size(text, key, :runs) == if suits_runs(marked, text.size) { size } else { 0 }
  claim plain.record_size(text, key, :bitmap)
    == if suits_runs(marked, text.size) { 0 } else { size }

  marks.edges_are_right(marked, text.size)
  prove every end in 0..=text.size {
    runs_before(marked, end) == range_list(0, end).count(at => plain.starts_run(text, key, at))
  }
}

pub proof fn skips_sizes(text: [u8], from: Int, to: Int) {
  require text.size <= block_size,
    lowercase_key <= from <= to <= key_limit,
    has_none(text, from, to)
  decreases to - from

  claim plain.records_size(text, to, :runs) == plain.records_size(text, from, :runs)
  claim plain.records_size(text, to, :bitmap) == plain.records_size(text, from, :bitmap)

  if from < to {
    skips_sizes(text, from, to - 1)
    record_is(text, to - 1)
    record_takes(text, to - 1)
  }
}
