part of saved_block

// A block's codes are a slice of its sequence's.
proof fn has_codes(bytes: [u8], text: [u8], index: Int) {
  require format.is_readable(bytes, text), 0 <= index * block_size < text.size

  spec (first, end) =
    (index * block_size / 4, bases.room_for(min((index + 1) * block_size, text.size)))
  claim first <= end <= bytes.size and bytes[first..end] == codes_of(plain.block(text, index))

  format.reads_codes(bytes, text)
  format.are_codes_of(bytes[first..end], plain.block(text, index))
}

// Says that a block's records from `key` on are at `at`, and that those before have been applied to
// the `text` that's read from `start` on.
spec fn is_read_up_to(bytes: [u8], at: Int, block: [u8], key: Int, text: [u8], start: Int) -> Bool {
  opaque

  format.has_records(bytes, at, block, key)
    and at + records_from(block, key).size + runs.padding == bytes.size
    and 0 <= start <= block.size - text.size
    and every k in 0..text.size { records.is_applied(text[k], block[start + k], :forward, key) }
}

// Says that this is a block's first record from the key `from` on.
spec fn is_next(record: Record, bytes: [u8], block: [u8], from: Int) -> Bool {
  from <= record.key
    and has_none(block, from, record.key)
    and format.has_records(bytes, record.end, block, record.key + 1)
    and record.end + records_from(block, record.key + 1).size + runs.padding == bytes.size
    and every i in 0..block.size { record.marks.is_marked(i) == is_marked(block[i], record.key) }
}

proof fn starts_reading(saved: [u8], bytes: [u8], block: [u8], text: [u8], start: Int) {
  require is_saved(saved, block), bytes == saved + [runs.past_the_end; runs.padding]
  require 0 <= start <= block.size - text.size, bases.is_unpacked(text, bytes, start, :forward)

  claim is_read_up_to(bytes, bases.room_for(block.size), block, lowercase_key, text, start)

  prove every k in 0..text.size {
    records.is_applied(text[k], block[start + k], :forward, lowercase_key)
  }
}

proof fn finds_record(bytes: [u8], at: Size, block: [u8], from: Int, text: [u8], start: Int) {
  require is_read_up_to(bytes, at, block, from, text, start), at + runs.padding < bytes.size
  require bytes.size <= Size.max_items()

  claim block.size <= block_size
  claim checked_record(bytes, at, block.size) is some(record)
    and is_next(record, bytes, block, from)

  spec key = format.next_key(block, from)
  spec picture = format.picture(block, key)
  spec size = marks.stored(picture, block.size).size
  format.skips_records(block, from, key)
  format.first_record(bytes, at, block, key)
  format.record_is(block, key)
  prove Int(bytes.load_le16(at + 2) & 0x7fff) == size
  if marks.suits_runs(picture, block.size) {
    format.runs_read_back(Runs { bytes, offset: at + 4, edge_count: size / 2 }, block, key)
  }
}

proof fn applies_record(
  record: Record,
  bytes: [u8],
  at: Int,
  block: [u8],
  from: Int,
  before: [u8],
  text: [u8],
  start: Int,
) {
  require is_read_up_to(bytes, at, block, from, before, start), is_next(record, bytes, block, from)
  require text.size == before.size,
    every k in 0..text.size {
      text[k]
        == if record.marks.is_marked(start + k) {
          record.change(:forward).made_to(before[k])
        } else {
          before[k]
        }
    }

  claim is_read_up_to(bytes, record.end, block, record.key + 1, text, start)

  prove every k in 0..text.size {
    records.is_applied(text[k], block[start + k], :forward, record.key + 1)
  } by {
    records.applies_a_record(before[k], block[start + k], :forward, from, record.key)
  }
}

proof fn ends_reading(bytes: [u8], at: Int, block: [u8], key: Int, text: [u8], start: Int) {
  require is_read_up_to(bytes, at, block, key, text, start), at + runs.padding >= bytes.size

  claim 0 <= start <= block.size - text.size and text == block[start..start + text.size]

  format.records_start_well(block, key)
}
