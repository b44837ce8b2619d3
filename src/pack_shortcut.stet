// Packs a text of a few rows that has at most one letter besides the bases, such as a read with
// some Ns. It makes the same bytes as a writer would, but its marks are a few words and need no
// drafts.

must only panic explicitly

import masks
import cpu/simd512
import ./bases { code_at, row_size }
import ./bits
import ./directory { BlockEntry, entry_size }
import ./format { picture }
import ./letters
import ./marks { edges_before }
import ./packed { codes_size, padding }
import ./plain { is_marked }
import ./record_header { Header, RecordKey, header_size, lowercase_key }
import ./runs

const most_rows = 5

pub const longest_text = most_rows * row_size

// Room for a record of four runs.
const usual_records_size = header_size + 4 * marks.bytes_per_run

// A bit for each letter, and a word of zeros after them, where the last run is sure to have ended.
type Found = [u64; most_rows + 1]

spec fn is_found(found: Found, at: Int) -> Bool {
  0 <= at < 64 * found.size and has_bit(found[at / 64], at % 64)
}

// Returns none if the text needs a writer.
pub simd fn pack(text: [u8]) -> List<u8>? {
  require 0 < text.size <= longest_text

  claim if result is some(bytes) { format.is_stored(bytes, text) }

  simd512.enable()
  row_count = (text.size + row_size - 1) / row_size
  var bytes = List<u8>()
  var lowercase: Found = [0; most_rows + 1], others: Found = [0; most_rows + 1]
  var least: u8 = 0xff, greatest: u8 = 0
  room = codes_size(text.size) + usual_records_size + padding + entry_size
  bytes.reserve_exact(room)
  for i in 0..row_count {
    spec done = min(row_size * i, text.size)

    invariant bytes.size == row_size / 4 * i
    invariant every at in 0..row_size * i { code_at(bytes, at) == format.stored_code(text, at) }
    invariant every at in 0..64 * lowercase.size {
      is_found(lowercase, at) == (at < done and plain.is_lowercase(text[at]))
    }

    invariant every at in 0..64 * others.size {
      is_found(others, at) == (at < done and not plain.is_base(text[at]))
    }

    invariant every at in 0..done {
      plain.is_base(text[at]) or least <= plain.uppercase(text[at]) <= greatest
    }

    row = bases.row_at(text, row_size * i)
    lowercase[i] = masks.bitmask_x64(k => letters.is_lowercase(row[k]))
    others[i] = masks.bitmask_x64(k => not letters.is_base(row[k]))
    bases.add_row(edit bytes, without_others(row, edit least, edit greatest))
  }

  if least < greatest { return none }

  proof format.are_codes_of(bytes, text)
  proof format.has_two_records(text, greatest)
  bytes.truncate(codes_size(text.size))
  lowercase_runs = add_record(lowercase_key, lowercase, text, edit bytes)
  other_runs = add_record(greatest, others, text, edit bytes)
  entry = entry_for(text, lowercase_runs, other_runs, proof_only(greatest))
  bytes.extend([runs.past_the_end; padding])
  spec front = bytes
  bytes.put_le64(entry.word)
  proof format.ends_one_block(bytes, front, text, entry)
  if bytes.size > room { bytes.shrink_to_fit() }
  bytes
}

// Returns a row with A in place of each letter that isn't a base, and widens the range from `least`
// to `greatest` to take those letters in.
inline fn without_others(row: bases.Row, edit least: u8, edit greatest: u8) -> bases.Row {
  claim least <= old least and greatest >= old greatest
  claim every k in 0..row_size {
    if plain.is_base(row[k]) {
      result[k] == row[k]
    } else {
      result[k] == 'A' and least <= plain.uppercase(row[k]) <= greatest
    }
  }

  var kept = [u8(0); row_size]
  for k in 0..row_size {
    is_base = letters.is_base(row[k])
    kept[k] = if is_base { row[k] } else { 'A' }
    least = min(least, if is_base { 0xff } else { letters.uppercase(row[k]) })
    greatest = max(greatest, if is_base { 0 } else { letters.uppercase(row[k]) })
  }

  kept
}

// A record's number of runs, or none if it's a bitmap.
spec fn has_runs(run_count: Size?, text: [u8], key: Int) -> Bool {
  match run_count {
    some(count) => marks.suits_runs(picture(text, key), text.size)
      and count == bits.runs_before(picture(text, key), text.size)
    none => not marks.suits_runs(picture(text, key), text.size)
  }
}

inline fn entry_for(
  text: [u8],
  lowercase_runs: Size?,
  other_runs: Size?,
  key: ProofOnly<Int>,
) -> BlockEntry {
  proved require 0 < text.size <= longest_text, 0 <= key < plain.key_limit
  proved require has_runs(lowercase_runs, text, lowercase_key), has_runs(other_runs, text, key)
  proved require every eighth in 0..8 {
    format.is_spoiled(text, plain.key_limit, eighth)
      == (format.spoils(text, lowercase_key, eighth) or format.spoils(text, key, eighth))
  }

  claim result.records_start() == bases.room_for(text.size)
  claim format.describes(result, text)

  proof marks.edges_are_right(picture(text, key), text.size)
  if lowercase_runs is some(run_count) and other_runs is some(other_count) {
    unusual = if other_count > 0 { directory.eighths_of(0, text.size) } else { 0 }
    return BlockEntry(codes_size(text.size), run_count, unusual)
  }

  prove every eighth in 0..8 { format.is_spoiled(text, plain.key_limit, eighth) }

  BlockEntry(codes_size(text.size), 0, directory.every_eighth)
}

// Adds a record if anything was found. Returns its number of runs, or none if it's a bitmap.
inline fn add_record(key: RecordKey, found: Found, text: [u8], edit bytes: List<u8>) -> Size? {
  proved require text.size <= longest_text
  proved require every at in 0..64 * found.size {
    is_found(found, at) == (at < text.size and is_marked(text[at], key))
  }

  claim bytes == old bytes + format.record(text, key) and has_runs(result, text, key)

  size = text.size
  spec marked = picture(text, key)
  prove every at in 0..64 * found.size { is_found(found, at) == bits.bit(marked, at) }
  var changes = found, edge_count = 0
  for i in 0..found.size {
    invariant edge_count == edges_before(marked, false, 0, 64 * i).size and edge_count <= 64 * i
    invariant every j in 0..i { has_edges(changes[j], marked, j) }

    changes[i] = bits.changes(found[i], if i == 0 { 0 } else { found[i - 1] })
    prove every k in 0..64 {
      has_bit(changes[i], k) == marks.is_edge(marked, false, 64 * i + k)
    } by {
      prove is_found(found, 64 * i + k) == bits.bit(marked, 64 * i + k)
      prove is_found(found, 64 * i + k - 1) == bits.bit(marked, 64 * i + k - 1)
    }

    proof marks.counts_edges(marked, 64 * i, changes[i])
    edge_count += changes[i].count_ones()
  }

  proof {
    marks.has_all_edges(marked, size, 64 * found.size)
    marks.edges_are_right(marked, size)
  }

  if edge_count == 0 { return 0 }
  if not marks.prefers_runs(edge_count / 2, size) {
    Header { key, is_bitmap: true, marks_size: bits.byte_size(size) }.write_to(edit bytes)
    spec start = bytes.size
    bytes.put_le64s(found[..bits.byte_size(size) / 8], word => word)
    prove every at in 0..8 * marked.size {
      bits.bit(bytes[start..], at) == bits.bit(marked, at)
    } by {
      bits.stored_bits(bytes[start..], 8 * (at / 64), found[at / 64])
    }

    proof bits.strings_are_equal(bytes[start..], marked)
    return none
  }

  Header { key, is_bitmap: false, marks_size: 2 * edge_count }.write_to(edit bytes)
  spec front = bytes
  for i in 0..size / row_size + 1 {
    invariant bytes == front + marks.bytes_of(edges_before(marked, false, 0, 64 * i))

    var left = changes[i]
    spec var done = 0
    while left != 0 {
      invariant 0 <= done <= 64
        and bytes == front + marks.bytes_of(edges_before(marked, false, 0, 64 * i + done))
      invariant every k in 0..64 { has_bit(left, k) == (k >= done and has_bit(changes[i], k)) }

      next = masks.first_set_bit(left)
      proof marks.next_edge(marked, false, 0, 64 * i, changes[i], done, next)
      proof marks.adds_edge_bytes(
        edges_before(marked, false, 0, 64 * i + done),
        u16(row_size * i + next),
      )
      bytes.put_le16(u16(row_size * i + next))
      left = masks.clear_first_set_bit(left)
      spec done = next + 1
    }

    proof marks.next_edge(marked, false, 0, 64 * i, changes[i], done, 64)
  }

  proof marks.has_all_edges(marked, size, 64 * (size / row_size + 1))
  edge_count / 2
}

spec fn has_edges(word: u64, marked: [u8], index: Int) -> Bool {
  opaque

  every k in 0..64 {
    has_bit(word, k) == marks.is_edge(marked, false, 64 * index + k)
  }
}
