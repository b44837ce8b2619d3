// Packs a text of a few rows that has at most one letter besides the bases, such as a read with
// some Ns. It makes the same bytes as a writer would, but its marks are a few words and need no
// drafts.

import masks
import cpu/simd512
import ./bases { row_size }
import ./bits
import ./directory { Entry, entry_size }
import ./letters
import ./marks
import ./packed { codes_size, padding }
import ./records
import ./runs

const most_rows = 5

pub const most_letters = most_rows * row_size

// Room for a record of four runs.
const usual_records_size = records.header_size + 4 * marks.bytes_per_run

// A bit for each letter, and a word of zeros after them, where the last run is sure to have ended.
type Found = [u64; most_rows + 1]

// Returns none if the text needs a writer.
pub simd fn pack(text: [u8]) -> List<u8>? {
  require 0 < text.size <= most_letters

  simd512.enable()
  row_count = (text.size + row_size - 1) / row_size
  var bytes = List<u8>()
  var lowercase: Found = [0; most_rows + 1], others: Found = [0; most_rows + 1]
  var least: u8 = 0xff, greatest: u8 = 0
  room = codes_size(text.size) + usual_records_size + padding + entry_size
  bytes.reserve_exact(room)
  for i in 0..row_count {
    row = bases.row_at(text, row_size * i)
    lowercase[i] = masks.bitmask_x64(k => letters.is_lowercase(row[k]))
    others[i] = masks.bitmask_x64(k => not letters.is_base(row[k]))
    var plain = [u8(0); row_size]
    for k in 0..row_size {
      is_base = letters.is_base(row[k])
      plain[k] = if is_base { row[k] } else { 'A' }
      least = min(least, if is_base { 0xff } else { letters.uppercase(row[k]) })
      greatest = max(greatest, if is_base { 0 } else { letters.uppercase(row[k]) })
    }

    bytes.extend(bases.pack_row(plain))
  }

  if least < greatest { return none }

  bytes.truncate(codes_size(text.size))
  lowercase_runs = add_record(records.lowercase_key, lowercase, text.size, edit bytes)
  other_runs = add_record(greatest, others, text.size, edit bytes)
  entry = if lowercase_runs is some(run_count) and other_runs is some(other_count) {
    Entry(
      codes_size(text.size),
      run_count,
      if other_count > 0 { directory.eighths_of(0, text.size) } else { 0 },
    )
  } else {
    Entry(codes_size(text.size), 0, directory.every_eighth)
  }

  bytes.extend([runs.past_the_end; padding])
  bytes.put_le64(entry.word)
  if bytes.size > room { bytes.shrink_to_fit() }
  bytes
}

// Adds a record if anything was found. Returns its number of runs, or none if it's a bitmap.
inline fn add_record(letter: u8, found: Found, size: Size, edit bytes: List<u8>) -> Size? {
  var changes = found, edge_count = 0
  for i in 0..found.size {
    changes[i] = bits.changes(found[i], if i == 0 { 0 } else { found[i - 1] })
    edge_count += changes[i].count_ones()
  }

  if edge_count == 0 { return 0 }
  if not marks.prefers_runs(edge_count / 2, size) {
    bytes.put_le32(records.header(letter, true, bits.byte_size(size)))
    bytes.put_le64s(found[..bits.byte_size(size) / 8], word => word)
    return none
  }

  bytes.put_le32(records.header(letter, false, 2 * edge_count))
  for i in 0..size / row_size + 1 {
    var left = changes[i]
    while left != 0 {
      bytes.put_le16(u16(row_size * i + masks.first_set_bit(left)))
      left = masks.clear_first_set_bit(left)
    }
  }

  edge_count / 2
}
