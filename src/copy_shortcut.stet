// Copies a short region that has only bases and a few runs of lowercase, as most of a genome's do.
// It makes the same bytes as a writer would, with one allocation.

must only panic explicitly

import ./bases { code_at }
import ./directory { BlockEntry, entry_size }
import ./format
import ./letters { Strand }
import ./marks
import ./packed { Packed, codes_size, padding }
import ./plain
import ./record_header { Header, header_size, lowercase_key }
import ./region { Region }
import ./runs { FewRuns, block_size, few_edges }

const longest_region = 1024

// Codes are copied in a wide group first, which is enough for most regions, and then narrower ones.
const wide_group = 2 * bases.group_size

// A group may reach past either end of the region, by up to this many letters.
const margin = 32 * wide_group

// The most that can follow the codes.
const tail_size = header_size + 2 * few_edges + padding + entry_size

// Returns none if the region needs a writer.
pub inline fn copy_of(source: Packed, region: Region) -> List<u8>? {
  proved require source.has(region)

  claim if result is some(bytes) { format.is_stored(bytes, source.text_of(region)) }

  spec text = source.text_of(region)
  (start, size, strand) = (region.start, region.size(), region.strand)

  if size > longest_region or start < margin or start > source.size - margin { return none }
  entry = try source.usual_entry(start, size)

  var bytes = List<u8>()
  bytes.reserve_exact(max(codes_size(size) + tail_size, 8 * wide_group))
  lowercase = try source.lowercase(entry).few_in(start % block_size, size, strand)
  prove every i in 0..size {
    plain.is_base(text[i])
      and runs.covers(lowercase.edges[..lowercase.edge_count], i) == plain.is_lowercase(text[i])
  } by {
    plain.keeps_kinds(source.text[plain.place(start, size, strand, i)])
  }

  proof marks.edges_are_right(format.picture(text, lowercase_key), size)
  proof runs.runs_are_equal(
    lowercase.edges[..lowercase.edge_count],
    marks.edges_of(format.picture(text, lowercase_key), size),
    size,
  )
  if not marks.prefers_runs(lowercase.edge_count / 2, size) { return none }

  match strand {
    :forward => add_codes(source, start, size, :forward, edit bytes)
    :opposite => add_codes(source, start, size, :opposite, edit bytes)
  }

  add_tail(lowercase, size, edit bytes, proof_only(text))
  bytes
}

// Adds all that follows the codes of `size` bases.
inline fn add_tail(
  lowercase: FewRuns,
  size: Size,
  edit bytes: List<u8>,
  text: ProofOnly<List<u8>>,
) {
  spec edges = lowercase.edges[..lowercase.edge_count]
  spec marked = format.picture(text, lowercase_key)
  proved require 0 < size <= longest_region, size == text.size, bytes == format.codes_of(text)
  proved require every i in 0..size { plain.is_base(text[i]) }
  proved require edges == marks.edges_of(marked, size), marks.suits_runs(marked, size)

  claim format.is_stored(bytes, text)

  proof marks.edges_are_right(marked, size)
  entry = BlockEntry(codes_size(size), lowercase.edge_count / 2, 0)
  proof format.only_bases(entry, text)
  proof format.record_is(text, lowercase_key)
  bytes.extend([runs.past_the_end; tail_size])
  edit tail = bytes[codes_size(size)..codes_size(size) + tail_size]
  records_size = write_record(lowercase, edit tail)
  prove appears_at(tail, format.record(text, lowercase_key), 0)
    and records_size == format.record(text, lowercase_key).size
  for k in 0..padding { tail[records_size + k] = runs.past_the_end }
  tail.store_le64(records_size + padding, entry.word)
  bytes.truncate(codes_size(size) + records_size + padding + entry_size)

  proof format.lays_out_one_block(bytes, text, codes_size(size), entry)
}

// Returns the record's size. With no runs there's no record. That's hard to predict, so it's
// written anyway, to be covered.
inline fn write_record(lowercase: FewRuns, edit tail: [u8]) -> Size {
  spec body = marks.bytes_of(lowercase.edges[..lowercase.edge_count])
  require tail.size == tail_size
  proved require lowercase.edge_count % 2 == 0

  claim result == if body.size == 0 { 0 } else { header_size + body.size }
  claim tail[..header_size + body.size] == format.header('a', false, body.size) + body

  header = Header { key: lowercase_key, is_bitmap: false, marks_size: 2 * lowercase.edge_count }
  tail.store_le32(0, header.word())
  for k, edge in lowercase.edges { tail.store_le16(header_size + 2 * k, edge) }

  header_size * min(lowercase.edge_count / 2, 1) + 2 * lowercase.edge_count
}

// Says that the bytes are all codes of one strand of the source, from a region's first on.
spec fn are_copied(source: Packed, start: Int, size: Int, strand: Strand, bytes: [u8]) -> Bool {
  every i in 0..4 * bytes.size {
    code_at(bytes, i)
      == bases.read_code(code_at(source.bytes, plain.place(start, size, strand, i)), strand)
  }
}

inline fn add_codes(source: Packed, start: Size, size: Size, strand: Strand, edit bytes: List<u8>) {
  proved require source.is_valid(),
    0 < size <= source.size - start,
    margin <= start <= source.size - margin
  proved require bytes.size == 0, every at in start..start + size { plain.is_base(source.text[at]) }

  claim bytes == format.codes_of(plain.region(source.text, start, start + size, strand))

  proof format.reads_codes(source.bytes, source.text)
  add_group<wide_group>(source, start, size, strand, 0, edit bytes)
  var done = 32 * wide_group
  while done < size {
    add_group<bases.group_size>(source, start, size, strand, done, edit bytes)
    done += 32 * bases.group_size
  }

  spec (text, copied) = (plain.region(source.text, start, start + size, strand), bytes)
  bytes.truncate(codes_size(size))
  bases.clear_after(edit bytes, size)
  prove every i in 0..size { code_at(bytes, i) == format.stored_code(text, i) } by {
    bases.reads_a_code(source.text[plain.place(start, size, strand, i)], strand)
  }

  proof format.are_codes_of(bytes, text)
}

// Copies the `n` words of codes that come after the first `done`.
inline fn add_group<n>(
  source: Packed,
  start: Size,
  size: Size,
  strand: Strand,
  done: Size,
  edit bytes: List<u8>,
) {
  spec first = if strand is :forward { start + done } else { start + size - done - 32 * n }
  proved require 0 <= first,
    first / 32 * 8 + 8 * n + 8 <= source.bytes.size,
    start + size <= 4 * source.bytes.size
  proved require 4 * bytes.size == done, are_copied(source, start, size, strand, bytes)

  claim bytes.size == old bytes.size + 8 * n and are_copied(source, start, size, strand, bytes)

  from = if strand is :forward { start + done } else { start + size - done - 32 * n }
  var group = [u8(0); 8 * n]
  bases.store_words<n>(edit group, 0, bases.words_at<n>(source.bytes, from, strand))
  bytes.extend(group)
  proof bases.codes_of_part(bytes, group, old bytes.size)
}
