// Marked positions of a block, kept as runs.

import hint
import masks
import ./letters { Strand }

// The most letters that a block holds. It's the largest power of two that fits in a u16, as the end
// of a run has to.
pub const block_size = 32_768

// A position in a block, or a number of its letters.
pub type Offset = Int where 0 <= it <= block_size

pub const padding = 32

// A rising list of edges, of two bytes each: where the first run starts, where it ends, where the
// second starts, and so on. Runs are never empty and never touch, so equal marks have equal edges.
// They begin at `offset` in `bytes`. At least `padding` bytes follow the last, so that it can be
// read as part of a vector.
pub data Runs { bytes: [u8], offset: Size, edge_count: Offset }

pub inline fn Runs.edge(self, index: Size) -> Int { Int(@bytes.load_le16(@offset + 2 * index)) }

// Counts the edges at or before `at`. The count is odd if that position is marked.
//
// It compares the 32 edges around where `at` would be if they were spread evenly, which nearly
// always settles it with one wait for memory, and no branch that depends on what was loaded.
pub inline fn Runs.edges_up_to(self, at: Offset) -> Offset {
  if @edge_count <= 16 {
    few = @bytes[@offset..@offset + 32]
    passed = masks.bitmask_x16(k => few.load_le16(2 * k) <= u16(at))
    return (Int(passed) & ((1 << @edge_count) - 1)).count_ones()
  }

  first = max(@edge_count * at / block_size - 16, 0)
  near = @bytes[@offset + 2 * first..@offset + 2 * first + 64]
  passed = masks.bitmask_x32(k => near.load_le16(2 * k) <= u16(at))
  count = (Int(passed) & ((1 << min(@edge_count - first, 32)) - 1)).count_ones()
  if count < 32 and count >= Int(first > 0) { return first + count }

  hint.cold_path()
  if count == 0 { @search(at, 0, first) } else { @search(at, first + 32, @edge_count) }
}

// Like `edges_up_to`, for a count that's known to be from `least` to `most`.
inline fn Runs.search(self, at: Offset, least: Offset, most: Offset) -> Offset {
  var low = least, high = most
  while low < high {
    decreases high - low

    middle = (low + high) / 2
    if @edge(middle) <= at { low = middle + 1 } else { high = middle }
  }

  low
}

// Appends one strand of the `count` positions from `start` on to `edges`, which cover the `at`
// positions before them. If `edges` has an odd size, before or after, its last run reaches its end.
pub inline fn Runs.append_to(
  self,
  edit edges: List<u16>,
  start: Offset,
  count: Offset,
  strand: Strand,
  at: Offset,
) {
  end = start + count
  first = @edges_up_to(start)
  last = @edges_up_to(end - 1)
  match strand {
    :forward => {
      if first % 2 != edges.size % 2 { edges.push(u16(at)) }
      for index in first..last { edges.push(u16(at + @edge(index) - start)) }
    }
    :opposite => {
      if last % 2 != edges.size % 2 { edges.push(u16(at)) }
      for index in reverse first..last { edges.push(u16(at + end - @edge(index))) }
    }
  }
}
