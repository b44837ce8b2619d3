// Marked positions of a block, kept as runs.

must only panic explicitly

part proofs/runs

import masks
import ./letters { Strand }
import ./plain

// The most letters that a block holds. It's the largest power of two that fits in a u16, as the end
// of a run has to.
pub const block_size = 32_768

// A position in a block, or a number of its letters.
pub type Offset = Int where 0 <= it <= block_size

pub const padding = 32

// With this as its high byte, two bytes read as an edge that's past the end of any block.
pub const past_the_end: u8 = 0x80

// A rising list of edges, of two bytes each: where the first run starts, where it ends, where the
// second starts, and so on. Runs are never empty and never touch, so equal marks have equal edges.
// They begin at `offset` in `bytes`. At least `padding` bytes follow the last, so that it can be
// read as part of a vector. The first four of those read as two edges past the end of any block.
pub data Runs { bytes: [u8], offset: Size, edge_count: Offset }

pub spec fn is_rising(edges: [u16]) -> Bool {
  every j in 0..edges.size {
    every i in 0..j { edges[i] < edges[j] }
  }
}

pub spec fn rises_below(edges: [u16], limit: Int) -> Bool {
  is_rising(edges) and every i in 0..edges.size { edges[i] < limit }
}

// Says that the edges are those of whole runs, in a block of `size` positions.
pub spec fn are_whole(edges: [u16], size: Int) -> Bool {
  edges.size % 2 == 0 and rises_below(edges, size + 1)
}

// How many of the edges come before the first that's past `at`.
pub spec fn rank(edges: [u16], at: Int) -> Int {
  opaque

  claim 0 <= result <= edges.size
  claim every i in 0..result { edges[i] <= at }
  claim result == 0 or edges[result - 1] <= at
  claim result == edges.size or at < edges[result]

  edges.find_where(edge => edge > at) else edges.size
}

// Says that a position is in one of the runs.
pub spec fn covers(edges: [u16], at: Int) -> Bool { rank(edges, at) % 2 == 1 }

pub spec fn u16_at(bytes: [u8], at: Int) -> u16 {
  opaque

  if 0 <= at <= bytes.size - 2 { u16(bytes[at]) | (u16(bytes[at + 1]) << 8) } else { 0 }
}

pub spec fn Runs.edges(self) -> [u16] {
  opaque

  claim result.size == @edge_count
  claim every i in 0..@edge_count { result[i] == u16_at(@bytes, @offset + 2 * i) }

  range_list(0, @edge_count).map(i => u16_at(@bytes, @offset + 2 * i))
}

spec fn Runs.is_searchable(self) -> Bool {
  @offset + 2 * @edge_count + padding <= @bytes.size and is_rising(@edges())
}

// Says that the two bytes at `at` read as an edge that's past the end, and not so far past that
// moving it would wrap.
pub spec fn is_past_the_end(bytes: [u8], at: Int) -> Bool {
  claim if result { block_size <= u16_at(bytes, at) < 0x9100 }

  0 <= at <= bytes.size - 2 and 0x80 <= bytes[at + 1] <= 0x90
}

pub spec fn Runs.is_valid(self) -> Bool {
  end = @offset + 2 * @edge_count
  end + padding <= @bytes.size
    and are_whole(@edges(), block_size)
    and is_past_the_end(@bytes, end)
    and is_past_the_end(@bytes, end + 2)
}

// Tests runs that came from a file.
pub fn Runs.is_safe_to_read(self) -> Bool {
  claim result == @is_valid()

  end = @offset + 2 * @edge_count
  if @edge_count % 2 != 0 or end + padding > @bytes.size { return false }
  if @bytes[end + 1] is not 0x80..=0x90 or @bytes[end + 3] is not 0x80..=0x90 { return false }

  var previous = -1
  for index in 0..@edge_count {
    invariant previous == if index == 0 { -1 } else { Int(@edges()[index - 1]) }
    invariant rises_below(@edges()[..index], previous + 1)

    if @edge(index) <= previous { return false }
    previous = @edge(index)
  }

  previous <= block_size
}

pub inline fn Runs.edge(self, index: Size) -> Int {
  proved require index < @edge_count, @offset + 2 * @edge_count <= @bytes.size

  claim result == @edges()[index]

  Int(@bytes.load_le16(@offset + 2 * index))
}

// Returns the bytes of `count` edges from the index `first` on, which may go on past the last.
inline fn Runs.window(self, first: Size, count: Size) -> [u8] {
  proved require @offset + 2 * (first + count) <= @bytes.size

  claim result.size == 2 * count
  claim every k in 0..count {
    result.load_le16(2 * k) == u16_at(@bytes, @offset + 2 * (first + k))
  }

  @bytes[@offset + 2 * first..@offset + 2 * first + 2 * count]
}

// The first of the 32 edges around where `at` would be if they were spread evenly.
inline fn Runs.first_near(self, at: Offset) -> Size {
  claim result <= max(@edge_count - 16, 0)

  max(@edge_count * at / block_size - 16, 0)
}

// Starts to load the edges that are likely to be near `at`.
pub inline fn Runs.prefetch(self, at: Offset) {
  @bytes.prefetch(@offset + 2 * @first_near(at))
  @bytes.prefetch(@offset + 2 * @first_near(at) + 63)
}

// Counts the edges at or before `at`. The count is odd if that position is marked.
//
// It compares the 32 edges around where `at` would be if they were spread evenly, which nearly
// always settles it with one wait for memory, and no branch that depends on what was loaded.
pub inline fn Runs.edges_up_to(self, at: Offset) -> Offset {
  proved require @is_searchable()

  claim result == rank(@edges(), at)

  spec answer = rank(@edges(), at)
  if @edge_count <= 16 {
    few = @window(0, 16)
    passed = masks.bitmask_x16(k => few.load_le16(2 * k) <= u16(at))
    prove every k in 0..@edge_count { has_bit(passed, k) == (@edges()[k] <= at) }
    proof counts_first_bits(passed, @edge_count, answer)
    return (Int(passed) & ((1 << @edge_count) - 1)).count_ones()
  }

  first = @first_near(at)
  near = @window(first, 32)
  passed = masks.bitmask_x32(k => near.load_le16(2 * k) <= u16(at))
  compared = min(@edge_count - first, 32)
  prove every k in 0..compared { has_bit(passed, k) == (@edges()[first + k] <= at) }
  proof counts_first_bits(passed, compared, min(max(answer - first, 0), compared))
  count = (Int(passed) & ((1 << compared) - 1)).count_ones()
  if count < 32 and count >= Int(first > 0) { return first + count }

  if count == 0 { @search(at, 0, first) } else { @search(at, first + 32, @edge_count) }
}

// Like `edges_up_to`, for a count that's known to be from `least` to `most`.
inline fn Runs.search(self, at: Offset, least: Offset, most: Offset) -> Offset {
  proved require @is_searchable(), least <= rank(@edges(), at) <= most <= @edge_count

  claim result == rank(@edges(), at)

  var low = least, high = most
  while low < high {
    decreases high - low

    middle = (low + high) / 2
    if @edge(middle) <= at { low = middle + 1 } else { high = middle }
  }

  low
}

// The most positions that a `Shade` covers.
pub const shade_size = 512

// For each edge, this has the lowercase bit of each position from that edge on, if it's read from
// `shade_size - edge`.
const step: [u8; 2 * shade_size] =
  copy (List.filled(shade_size, u8(0)) + List.filled(shade_size, letters.lowercase_bit))[..]

// The first two runs that a short region may meet, as the places to read `step` from for each of
// their edges. `is_complete` says that the region meets no others.
pub data Shade { steps: [u16; 8], is_complete: Bool }

pub spec fn Shade.is_valid(self) -> Bool {
  every k in 0..4 { @steps[k] <= shade_size }
}

// Says that the shade puts the letter at `at` in lowercase.
pub spec fn Shade.covers(self, at: Int) -> Bool { @run_covers(0, at) or @run_covers(1, at) }

spec fn Shade.run_covers(self, run: Int, at: Int) -> Bool {
  require 0 <= run < 2

  (@steps[2 * run] + at >= shade_size) != (@steps[2 * run + 1] + at >= shade_size)
}

// Returns the shade of one strand of the `count` positions from `start` on.
pub inline fn Runs.shade(self, start: Offset, count: Offset, strand: Strand) -> Shade {
  require @edge_count >= 2, start + count <= block_size
  proved require @is_valid(), count <= shade_size

  claim result.is_valid()
  claim every i in 0..count {
    is_marked = covers(@edges(), plain.place(start, count, strand, i))
    if result.covers(i) { is_marked } else { not is_marked or not result.is_complete }
  }

  // It never starts later than the last two runs, so that what it reads past them does no harm.
  end = start + count
  earlier = Runs { ..self, edge_count: max(@edge_count - 3, 0) }
  prove earlier.edges() == @edges()[..earlier.edge_count]
  first = earlier.edges_up_to(start) & ~1
  prove first % 2 == 0
    and first <= rank(@edges(), start)
    and (first + 4 <= @edge_count or first == 0)
  near = @window(first, 8)
  var steps = [u16(0); 8]
  for k in 0..8 {
    edge = near.load_le16(2 * k)
    steps[k] = min(shade_size, match strand {
      :forward => u16(start + shade_size).saturating_sub(edge)
      :opposite => (edge +% shade_size).saturating_sub(u16(end))
    })
  }

  prove every k in 0..4 {
    steps[k] <= shade_size and every i in 0..count {
      (steps[k] + i >= shade_size)
        == ((first + k < rank(@edges(), plain.place(start, count, strand, i)))
          == (strand is :forward))
    }
  }

  Shade { steps, is_complete: near.load_le16(8) >= end }
}

// Puts the shaded letters of the row at `at` in lowercase.
pub inline fn Shade.lower(self, at: Size, edit row: [u8; 64]) {
  require at <= shade_size - 64
  proved require @is_valid()

  claim every k in 0..64 {
    row[k] == if @covers(at + k) { (old row)[k] | letters.lowercase_bit } else { (old row)[k] }
  }

  for run in 0..2 {
    invariant every k in 0..64 {
      is_lowered = (run > 0 and @run_covers(0, at + k)) or (run > 1 and @run_covers(1, at + k))
      row[k] == if is_lowered { (old row)[k] | letters.lowercase_bit } else { (old row)[k] }
    }

    lower_between(Int(@steps[2 * run]) + at, Int(@steps[2 * run + 1]) + at, edit row)
  }
}

inline fn lower_between(first: Size, second: Size, edit row: [u8; 64]) {
  proved require first + 64 <= step.size, second + 64 <= step.size

  claim every k in 0..64 {
    is_lowered = (first + k >= shade_size) != (second + k >= shade_size)
    row[k] == if is_lowered { (old row)[k] | letters.lowercase_bit } else { (old row)[k] }
  }

  (from, to) = (step[first..][..64], step[second..][..64])

  for k in 0..64 { row[k] |= from[k] ^ to[k] }
}

pub const few_edges = 8

// The runs of a region, in the first `edge_count` of `edges`.
pub data FewRuns { edges: [u16; few_edges], edge_count: Int where 0 <= it <= few_edges }

// Returns the runs of one strand of the `count` positions from `start` on, or none if it may have
// more than a few.
pub inline fn Runs.few_in(self, start: Offset, count: Offset, strand: Strand) -> FewRuns? {
  require start + count <= block_size
  proved require @is_valid(), count > 0

  claim if result is some(few) { are_whole(few.edges[..few.edge_count], count) }
  claim if result is some(few) {
    every i in 0..count {
      covers(few.edges[..few.edge_count], i)
        == covers(@edges(), plain.place(start, count, strand, i))
    }
  }

  if @edge_count == 0 { return FewRuns { edges: [0; few_edges], edge_count: 0 } }

  first = @edges_up_to(start) & ~1
  prove first == rank(@edges(), start) / 2 * 2
  before_end = @count_before(first, start + count)
  near = @window(first, 16)
  if before_end > few_edges { return none }

  edge_count = (before_end + 1) & ~1
  var cut = [u16(0); few_edges], mirrored = [u16(0); few_edges]
  for k in 0..few_edges {
    cut[k] = min(max(near.load_le16(2 * k), u16(start)) - u16(start), u16(count))
  }

  spec forward = cut[..edge_count]
  prove every k in 0..edge_count {
    forward[k] == min(max(@edges()[first + k] - start, 0), count)
  }

  proof cut_runs(@edges(), start, count, first, forward)
  if strand is :forward { return FewRuns { edges: cut, edge_count } }

  last = u16.wrap(edge_count - 1)
  for k in 0..few_edges {
    mirrored[k] = u16(count) -% cut[Int((last -% u16(k)) % few_edges)]
  }

  proof mirrored_runs(forward, count, mirrored[..edge_count])
  FewRuns { edges: mirrored, edge_count }
}

// Counts the edges from the index `first` on that come before `end`, up to 16 of them.
inline fn Runs.count_before(self, first: Size, end: Offset) -> Int {
  proved require @is_valid(), first <= rank(@edges(), end - 1)

  claim result == min(rank(@edges(), end - 1) - first, 16)

  // What follows the last edge reads as past the end, so the count stops there at the latest.
  near = @window(first, 16)
  past = masks.bitmask_x16(k => near.load_le16(2 * k) >= u16(end))
  spec answer = min(rank(@edges(), end - 1) - first, 16)
  prove answer == 16 or has_bit(past, answer)
  past.trailing_zeros()
}

// Says that `edges` has only gained some from `at` on, and that they're all below `end`.
pub spec fn goes_on_from(before: [u16], edges: [u16], at: Int, end: Int) -> Bool {
  rises_below(edges, end) and every i in 0..at { covers(edges, i) == covers(before, i) }
}

// Appends one strand of the `count` positions from `start` on to `edges`, which cover the `at`
// positions before them. If `edges` has an odd size, before or after, its last run reaches its end.
pub inline fn Runs.append_to(
  self,
  edit edges: List<u16>,
  start: Offset,
  count: Offset,
  strand: Strand,
  at: Offset,
) {
  proved require @is_valid(), rises_below(edges, at)
  proved require count > 0, start + count <= block_size, at + count <= block_size

  claim goes_on_from(old edges, edges, at, at + count)
  claim every i in at..at + count {
    covers(edges, i) == covers(@edges(), plain.place(start, count, strand, i - at))
  }

  match strand {
    :forward => {
      first = @edges_up_to(start)
      begin(edit edges, at, first % 2 == 1)
      @append_from(first, start + count, at - start, edit edges)
    }
    :opposite => {
      end = start + count
      last = @edges_up_to(end - 1)
      begin(edit edges, at, last % 2 == 1)
      spec begun = edges
      first = @edges_up_to(start)
      edges.reserve(last - first)
      for index in reverse first..last { edges.push(u16(at + end - @edge(index))) }

      proof appended_runs(@edges(), start, count, strand, begun, edges, at)
    }
  }
}

// Adds an edge at `at` if one is needed there. That's hard to predict, so it takes no branch.
inline fn begin(edit edges: List<u16>, at: Offset, is_marked: Bool) {
  proved require rises_below(edges, at)

  claim goes_on_from(old edges, edges, at, at + 1) and (edges.size % 2 == 1) == is_marked

  size = edges.size + (edges.size + Int(is_marked)) % 2
  edges.push(u16(at))
  edges.truncate(size)
}

// Appends the edges from the index `first` on that come before `end`, each moved by `distance`.
inline fn Runs.append_from(self, first: Size, end: Offset, distance: Int, edit edges: List<u16>) {
  spec last = rank(@edges(), end - 1)
  spec size = old edges.size
  proved require @is_valid(), first <= last
  proved require every k in first..last { 0 <= @edges()[k] + distance <= block_size }

  claim edges.size == size + last - first and edges[..size] == old edges
  claim every k in size..edges.size { edges[k] == @edges()[first + k - size] + distance }

  var next = first
  loop {
    invariant first <= next <= last
      and edges.size == size + next - first
      and edges[..size] == old edges

    // Each edge that was added is the source's, moved.
    invariant every k in size..edges.size { edges[k] == @edges()[first + k - size] + distance }
    decreases @edge_count - next

    near = @window(next, 16)
    var moved = [u16(0); 16]
    for k in 0..16 { moved[k] = near.load_le16(2 * k) +% u16.wrap(distance) }
    count = @count_before(next, end)
    edges.extend(moved)
    edges.truncate(edges.size - 16 + count)
    if count < 16 { return }
    next += 16
  }
}
