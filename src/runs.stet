// Marked positions of a block, kept as runs.

import masks
import ./letters { Strand }

// The most letters that a block holds. It's the largest power of two that fits in a u16, as the end
// of a run has to.
pub const block_size = 32_768

// A position in a block, or a number of its letters.
pub type Offset = Int where 0 <= it <= block_size

pub const padding = 32

// With this as its high byte, two bytes read as an edge that's past the end of any block.
pub const past_the_end: u8 = 0x80

// A rising list of edges, of two bytes each: where the first run starts, where it ends, where the
// second starts, and so on. Runs are never empty and never touch, so equal marks have equal edges.
// They begin at `offset` in `bytes`. At least `padding` bytes follow the last, so that it can be
// read as part of a vector. The first four of those read as two edges past the end of any block.
pub data Runs { bytes: [u8], offset: Size, edge_count: Offset }

pub inline fn Runs.edge(self, index: Size) -> Int { Int(@bytes.load_le16(@offset + 2 * index)) }

// The first of the 32 edges around where `at` would be if they were spread evenly.
inline fn Runs.first_near(self, at: Offset) -> Size { max(@edge_count * at / block_size - 16, 0) }

// Starts to load the edges that are likely to be near `at`.
pub inline fn Runs.prefetch(self, at: Offset) {
  @bytes.prefetch(@offset + 2 * @first_near(at))
  @bytes.prefetch(@offset + 2 * @first_near(at) + 63)
}

// Counts the edges at or before `at`. The count is odd if that position is marked.
//
// It compares the 32 edges around where `at` would be if they were spread evenly, which nearly
// always settles it with one wait for memory, and no branch that depends on what was loaded.
pub inline fn Runs.edges_up_to(self, at: Offset) -> Offset {
  if @edge_count <= 16 {
    few = @bytes[@offset..@offset + 32]
    passed = masks.bitmask_x16(k => few.load_le16(2 * k) <= u16(at))
    return (Int(passed) & ((1 << @edge_count) - 1)).count_ones()
  }

  first = @first_near(at)
  near = @bytes[@offset + 2 * first..@offset + 2 * first + 64]
  passed = masks.bitmask_x32(k => near.load_le16(2 * k) <= u16(at))
  count = (Int(passed) & ((1 << min(@edge_count - first, 32)) - 1)).count_ones()
  if count < 32 and count >= Int(first > 0) { return first + count }

  if count == 0 { @search(at, 0, first) } else { @search(at, first + 32, @edge_count) }
}

// Like `edges_up_to`, for a count that's known to be from `least` to `most`.
inline fn Runs.search(self, at: Offset, least: Offset, most: Offset) -> Offset {
  var low = least, high = most
  while low < high {
    decreases high - low

    middle = (low + high) / 2
    if @edge(middle) <= at { low = middle + 1 } else { high = middle }
  }

  low
}

// The most positions that a `Shade` covers.
pub const shade_size = 512

// For each edge, this has the lowercase bit of each position from that edge on, if it's read from
// `shade_size - edge`.
const step: [u8; 2 * shade_size] =
  copy (List.filled(shade_size, u8(0)) + List.filled(shade_size, letters.lowercase_bit))[..]

// The first two runs that a short region may meet, as the places to read `step` from for each of
// their edges. `is_complete` says that the region meets no others.
pub data Shade { steps: [u16; 8], is_complete: Bool }

// Returns the shade of one strand of the `count` positions from `start` on.
pub inline fn Runs.shade(self, start: Offset, count: Offset, strand: Strand) -> Shade {
  require @edge_count >= 2, start + count <= block_size

  // It never starts later than the last two runs, so that what it reads past them does no harm.
  end = start + count
  first = Runs { ..self, edge_count: max(@edge_count - 3, 0) }.edges_up_to(start) & ~1
  near = @bytes[@offset + 2 * first..@offset + 2 * first + 16]
  var steps = [u16(0); 8]
  for k in 0..8 {
    edge = near.load_le16(2 * k)
    steps[k] = min(shade_size, match strand {
      :forward => u16(start + shade_size).saturating_sub(edge)
      :opposite => (edge +% shade_size).saturating_sub(u16(end))
    })
  }

  Shade { steps, is_complete: near.load_le16(8) >= end }
}

// Puts the shaded letters of the row at `at` in lowercase.
pub inline fn Shade.lower(self, at: Size, edit row: [u8; 64]) {
  require at <= shade_size - 64

  for run in 0..2 {
    from = step[Int(@steps[2 * run]) + at..][..64]
    to = step[Int(@steps[2 * run + 1]) + at..][..64]
    for k in 0..64 { row[k] |= from[k] ^ to[k] }
  }
}

pub const few_edges = 8

// The runs of a region, in the first `edge_count` of `edges`.
pub data FewRuns { edges: [u16; few_edges], edge_count: Int where 0 <= it <= few_edges }

// Returns the runs of one strand of the `count` positions from `start` on, or none if it may have
// more than a few.
pub inline fn Runs.few_in(self, start: Offset, count: Offset, strand: Strand) -> FewRuns? {
  require start + count <= block_size

  if @edge_count == 0 { return FewRuns { edges: [0; few_edges], edge_count: 0 } }

  first = @offset + 2 * (@edges_up_to(start) & ~1)
  near = @bytes[first..first + 32]
  before_end = masks.bitmask_x16(k => near.load_le16(2 * k) >= u16(start + count)).trailing_zeros()
  if before_end > few_edges { return none }

  edge_count = (before_end + 1) & ~1
  var cut = [u16(0); few_edges], mirrored = [u16(0); few_edges]
  for k in 0..few_edges {
    cut[k] = min(max(near.load_le16(2 * k), u16(start)) - u16(start), u16(count))
  }

  if strand is :forward { return FewRuns { edges: cut, edge_count } }

  last = u16.wrap(edge_count - 1)
  for k in 0..few_edges {
    mirrored[k] = u16(count) -% cut[Int((last -% u16(k)) % few_edges)]
  }

  FewRuns { edges: mirrored, edge_count }
}

// Appends one strand of the `count` positions from `start` on to `edges`, which cover the `at`
// positions before them. If `edges` has an odd size, before or after, its last run reaches its end.
pub inline fn Runs.append_to(
  self,
  edit edges: List<u16>,
  start: Offset,
  count: Offset,
  strand: Strand,
  at: Offset,
) {
  match strand {
    :forward => {
      first = @edges_up_to(start)
      begin(edit edges, at, first % 2 == 1)
      @append_from(first, start + count, u16.wrap(at - start), edit edges)
    }
    :opposite => {
      end = start + count
      last = @edges_up_to(end - 1)
      begin(edit edges, at, last % 2 == 1)
      first = @edges_up_to(start)
      edges.reserve(last - first)
      for index in reverse first..last { edges.push(u16(at + end - @edge(index))) }
    }
  }
}

// Adds an edge at `at` if one is needed there. That's hard to predict, so it takes no branch.
inline fn begin(edit edges: List<u16>, at: Offset, is_marked: Bool) {
  size = edges.size + (edges.size + Int(is_marked)) % 2
  edges.push(u16(at))
  edges.truncate(size)
}

// Appends the edges from the index `first` on that come before `end`, each moved by `distance`.
// That wraps, so that it can move them either way.
inline fn Runs.append_from(self, first: Size, end: Offset, distance: u16, edit edges: List<u16>) {
  var next = first
  loop {
    decreases @edge_count - next

    near = @bytes[@offset + 2 * next..@offset + 2 * next + 32]
    var moved = [u16(0); 16]
    for k in 0..16 { moved[k] = near.load_le16(2 * k) +% distance }

    // What follows the last edge reads as past the end, so the count stops there at the latest.
    count = masks.bitmask_x16(k => near.load_le16(2 * k) >= u16(end)).trailing_zeros()
    edges.extend(moved)
    edges.truncate(edges.size - 16 + count)
    if count < 16 { return }
    next += 16
  }
}
