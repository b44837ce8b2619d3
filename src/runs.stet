// Marked positions of a block, kept as runs.

import ./letters { Strand }

// The most letters that a block holds. It's the largest power of two that fits in a u16, as the end
// of a run has to.
pub const block_size = 32_768

// A position in a block, or a number of its letters.
pub type Offset = Int where 0 <= it <= block_size

// A rising list of edges, of two bytes each: where the first run starts, where it ends, where the
// second starts, and so on. Runs are never empty and never touch, so equal marks have equal edges.
pub data Runs { bytes: [u8], edge_count: Offset }

pub inline fn Runs.edge(self, index: Size) -> Int { Int(@bytes.load_le16(2 * index)) }

// Counts the edges at or before `at`. The count is odd if that position is marked.
pub fn Runs.edges_up_to(self, at: Offset) -> Offset {
  var low: Offset = 0, high = @edge_count
  while low < high {
    decreases high - low

    middle = (low + high) / 2
    if @edge(middle) <= at { low = middle + 1 } else { high = middle }
  }

  low
}

// Appends one strand of the `count` positions from `start` on to `edges`, which cover the `at`
// positions before them. If `edges` has an odd size, before or after, its last run reaches its end.
pub inline fn Runs.append_to(
  self,
  edit edges: List<u16>,
  start: Offset,
  count: Offset,
  strand: Strand,
  at: Offset,
) {
  end = start + count
  first = @edges_up_to(start)
  last = @edges_up_to(end - 1)
  match strand {
    :forward => {
      if first % 2 != edges.size % 2 { edges.push(u16(at)) }
      for index in first..last { edges.push(u16(at + @edge(index) - start)) }
    }
    :opposite => {
      if last % 2 != edges.size % 2 { edges.push(u16(at)) }
      for index in reverse first..last { edges.push(u16(at + end - @edge(index))) }
    }
  }
}
