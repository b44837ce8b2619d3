// Copies a short region that has only bases and a few runs of lowercase, as most of a genome's do.
// It makes the same bytes as a writer would, with one allocation.

import ./bases
import ./directory { Entry, entry_size }
import ./letters { Strand }
import ./marks
import ./packed { Packed, codes_size, padding }
import ./records { header_size }
import ./region { Region }
import ./runs { block_size, few_edges }

const most_letters = 1024

// Codes are copied in a wide group first, which is enough for most regions, and then narrower ones.
const wide_group = 2 * bases.group_size

// The most that can follow the codes.
const tail_size = header_size + 2 * few_edges + padding + entry_size

// Returns none if the region needs a writer.
pub inline fn copy_of(source: Packed, region: Region) -> List<u8>? {
  (start, size, strand) = (region.start, region.size(), region.strand)

  // A group may reach past either end of the region.
  margin = 32 * wide_group
  if size > most_letters or start < margin or start > source.size - margin { return none }
  entry = try source.usual_entry(start, size)

  var bytes = List<u8>()
  bytes.reserve_exact(max(codes_size(size) + tail_size, 8 * wide_group))
  lowercase = try source.lowercase(entry).few_in(start % block_size, size, strand)
  run_count = lowercase.edge_count / 2
  if not marks.prefers_runs(run_count, size) { return none }

  match strand {
    :forward => add_codes(source, start, size, :forward, edit bytes)
    :opposite => add_codes(source, start, size, :opposite, edit bytes)
  }

  // With no runs there's no record. That's hard to predict, so it's written and then covered.
  bytes.extend([runs.past_the_end; tail_size])
  edit tail = bytes[codes_size(size)..codes_size(size) + tail_size]
  tail.store_le32(0, records.header(records.lowercase_key, false, 2 * lowercase.edge_count))
  for k, edge in lowercase.edges { tail.store_le16(header_size + 2 * k, edge) }
  records_size = header_size * min(run_count, 1) + 2 * lowercase.edge_count
  for k in 0..padding { tail[records_size + k] = runs.past_the_end }
  tail.store_le64(records_size + padding, Entry(codes_size(size), run_count, 0).word)
  bytes.truncate(codes_size(size) + records_size + padding + entry_size)
  bytes
}

inline fn add_codes(source: Packed, start: Size, size: Size, strand: Strand, edit bytes: List<u8>) {
  add_group<wide_group>(source, start, size, strand, 0, edit bytes)
  for done in 32 * wide_group..size by 32 * bases.group_size {
    add_group<bases.group_size>(source, start, size, strand, done, edit bytes)
  }

  bytes.truncate(codes_size(size))
  bases.clear_after(edit bytes, size)
}

// Copies the `n` words of codes that come after the first `done`.
inline fn add_group<n>(
  source: Packed,
  start: Size,
  size: Size,
  strand: Strand,
  done: Size,
  edit bytes: List<u8>,
) {
  from = if strand is :forward { start + done } else { start + size - done - 32 * n }
  var group = [u8(0); 8 * n]
  for k, word in bases.words_at<n>(source.bytes, from, strand) { group.store_le64(8 * k, word) }
  bytes.extend(group)
}
