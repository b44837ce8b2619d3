part of writer

// Says that a letter could be among those whose oddness was gathered.
spec fn allows(gathered: u8, letter: u8) -> Bool {
  opaque

  ((gathered & ~lowercase_bit) != 0 or plain.is_base(letter))
    and (gathered != 0 or not plain.is_lowercase(letter))
}

proof fn allows_both(gathered: u8, added: u8, letter: u8) {
  require allows(gathered, letter) or letter == added

  claim allows(gathered | letters.oddness(added), letter)
}

proof fn adds_codes(before: [u8], codes: [u8], text: [u8], more: [u8], cleared: Int) {
  require has_codes(before, text, cleared),
    cleared <= text.size,
    room_for(text.size + more.size) <= codes.size
  require every i in 0..text.size { code_at(codes, i) == code_at(before, i) }
  require every i in 0..more.size {
    code_at(codes, text.size + i) == bases.code_of(more[i]) or not plain.is_base(more[i])
  }

  claim has_codes(codes, text + more, cleared)
}

proof fn has_every_code(codes: [u8], text: [u8]) {
  require has_codes(codes, text, text.size),
    every i in text.size..4 * room_for(text.size) { code_at(codes, i) == 0 }

  claim appears_at(codes, codes_of(text), 0)
}

proof fn clears_a_block(before: [u8], codes: [u8], own: [u8], closed: [u8], last: [u8]) {
  spec (text, first) = (closed + last, closed.size / 4)

  require closed.size % block_size == 0,
    has_codes(before, text, closed.size),
    codes.size == before.size
  require own.size == room_for(last.size),
    records_draft.are_cleared(before[first..first + own.size], own, last, plain.key_limit)
  require every k in 0..codes.size {
    codes[k] == if 0 <= k - first < own.size { own[k - first] } else { before[k] }
  }

  claim has_codes(codes, text, text.size)
  claim every i in text.size..4 * room_for(text.size) { code_at(codes, i) == code_at(before, i) }

  bases.replaces_codes(before, codes, own, first)
}

proof fn closes_a_block(blocks: [Block], stored: [u8], closed: [u8], block: Block, last: [u8]) {
  require has_blocks(blocks, stored, closed),
    closed.size % block_size == 0,
    0 < last.size <= block_size
  require block.start == stored.size,
    block.entry.records_start() == 0,
    format.describes(block.entry, last)

  claim has_blocks(
    blocks + [block],
    stored + format.records_from(last, plain.lowercase_key),
    closed + last,
  )

  spec (text, count) = (closed + last, blocks.size)
  prove every index in 0..count { plain.block(closed, index) == plain.block(text, 0 + index) }
}

// Says that a writer has the records and the entries of the text's blocks from `first` up to `end`.
spec fn is_section(writer: Writer, text: [u8], first: Int, end: Int) -> Bool {
  opaque

  0 <= first <= end <= block_count(text.size)
    and writer.blocks.size == end - first
    and records_before(text, end) == records_before(text, first) + writer.records
    and every index in 0..end - first {
      writer.blocks[index].is_of(text, first + index, records_before(text, first).size)
    }
}

spec fn are_sections(writers: [Writer], text: [u8], firsts: [Int]) -> Bool {
  firsts.size == writers.size + 1
    and firsts[0] == 0
    and firsts[writers.size] == block_count(text.size)
    and every k in 0..writers.size { is_section(writers[k], text, firsts[k], firsts[k + 1]) }
}

proof fn reads_section(writer: Writer, text: [u8], first: Int, end: Int) {
  require is_section(writer, text, first, end)

  claim 0 <= first <= end <= block_count(text.size) and writer.blocks.size == end - first
  claim records_before(text, end) == records_before(text, first) + writer.records
  claim records_before(text, first).size % 4 == 0
  claim every index in 0..end - first {
    writer.blocks[index].is_of(text, first + index, records_before(text, first).size)
  }

  format.records_grow(text, first, end)
}

proof fn is_a_section(writer: Writer, text: [u8], from: Int, to: Int) {
  require 0 <= from <= to <= text.size,
    from % block_size == 0,
    to % block_size == 0 or to == text.size
  require writer.is_closed(text[from..to])

  claim is_section(writer, text, from / block_size, block_count(to))

  spec (part, first, count) = (text[from..to], from / block_size, writer.blocks.size)
  unfold has_blocks(writer.blocks, writer.records, part)
  format.shares_records(text, part, first, count)
}

proof fn section_has_codes(codes: [u8], text: [u8], from: Int, to: Int) {
  require 0 <= from <= to <= text.size,
    from % block_size == 0,
    to % block_size == 0 or to == text.size
  require appears_at(codes, codes_of(text[from..to]), 0)

  claim every i in from / 4..room_for(to) { codes[i - from / 4] == codes_of(text)[i] }
}

// The first block of each of `count` sections, and then the number of blocks.
spec fn first_blocks(size: Int, section_size: Int, count: Int) -> [Int] {
  opaque

  require count >= 0

  claim result.size == count + 1
  claim every k in 0..count + 1 {
    result[k] == if k == count { block_count(size) } else { k * section_size / block_size }
  }

  range_list(0, count + 1)
    .map(k => if k == count { block_count(size) } else { k * section_size / block_size })
}

// Says that the bytes are `front`, and then the entries of the blocks from the last down to
// `first`.
spec fn has_entries(bytes: [u8], front: [u8], text: [u8], first: Int) -> Bool {
  count = block_count(text.size)
  bytes.size == front.size + 8 * (count - first)
    and first <= count
    and bytes[..front.size] == front
    and every index in first..count {
      format.is_entry(
        format.entry_at(bytes, front.size + 8 * (count - 1 - index)),
        text,
        index,
        room_for(text.size),
      )
    }
}

proof fn adds_an_entry(
  before: [u8],
  bytes: [u8],
  front: [u8],
  text: [u8],
  index: Int,
  entry: BlockEntry,
) {
  require has_entries(before, front, text, index + 1),
    format.is_entry(entry, text, index, room_for(text.size))
  require bytes.size == before.size + 8,
    bytes[..before.size] == before,
    bytes.load_le64(before.size) == entry.word

  claim has_entries(bytes, front, text, index)

  prove every at in 0..before.size - 7 { format.entry_at(bytes, at) == format.entry_at(before, at) }
}
