// Copies a short region that has only bases and a few runs of lowercase, as most of a genome's do.
// It makes the same bytes as a writer would, with one allocation.

import ./bases
import ./directory { Entry, entry_size }
import ./letters { Strand }
import ./marks
import ./packed { Packed, codes_size, padding }
import ./records { header_size }
import ./region { Region }
import ./runs { block_size, few_edges }

const most_letters = 1024

// The letters in a group of words.
const group_letters = 32 * bases.group_size

// Returns none if the region needs a writer.
pub inline fn copy_of(source: Packed, region: Region) -> List<u8>? {
  (start, size, strand) = (region.start, region.size(), region.strand)

  // The last group of the opposite strand begins before the region does.
  if size > most_letters or start < group_letters { return none }
  entry = try source.usual_entry(start, size)

  var bytes = List<u8>()
  bytes.reserve_exact(codes_size(size) + header_size + 2 * few_edges + padding + entry_size)
  match strand {
    :forward => add_codes(source, start, size, :forward, edit bytes)
    :opposite => add_codes(source, start, size, :opposite, edit bytes)
  }

  lowercase = try source.lowercase(entry).few_in(start % block_size, size, strand)
  run_count = lowercase.edge_count / 2
  if not marks.prefers_runs(run_count, size) { return none }

  // With no runs there's no record. That's hard to predict, so it's written and then dropped.
  bytes.put_le32(records.header(records.lowercase_key, false, 2 * lowercase.edge_count))
  bytes.put_le16s(lowercase.edges, edge => edge)
  bytes.truncate(codes_size(size) + header_size * min(run_count, 1) + 2 * lowercase.edge_count)
  bytes.extend([runs.past_the_end; padding])
  bytes.put_le64(Entry(codes_size(size), run_count, 0).word)
  bytes
}

inline fn add_codes(source: Packed, start: Size, size: Size, strand: Strand, edit bytes: List<u8>) {
  for done in 0..size by group_letters {
    from = if strand is :forward { start + done } else { start + size - done - group_letters }
    var group = [u8(0); 8 * bases.group_size]
    for k, word in bases.words_at<bases.group_size>(source.bytes, from, strand) {
      group.store_le64(8 * k, word)
    }

    bytes.extend(group)
  }

  bytes.truncate(codes_size(size))
  bases.clear_after(edit bytes, size)
}
