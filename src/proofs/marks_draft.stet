part of marks_draft

proof fn full_block_has_one_run(picture: [u8], size: Int) {
  require 0 <= size <= block_size, is_padded(picture, size)

  claim (suits_runs(picture, size) and edges_of(picture, size) == [0, block_size])
    == every i in 0..block_size { bit(picture, i) }

  edges_are_right(picture, size)
}

// Says that one of the first `count` runs has a position in this eighth.
spec fn is_met(edges: [u16], count: Int, eighth: Int) -> Bool {
  require 2 * count <= edges.size

  any run in 0..count {
    edges[2 * run] / 4096 <= eighth <= (edges[2 * run + 1] - 1) / 4096
  }
}

proof fn meeting_is_touching(edges: [u16], picture: [u8], size: Int, eighth: Int) {
  require 0 <= eighth < 8, size <= block_size, are_whole(edges, size)
  require every i in 0..block_size { covers(edges, i) == bit(picture, i) }

  claim is_met(edges, edges.size / 2, eighth) == touches(picture, eighth)

  prove every run in 0..edges.size / 2 {
    if edges[2 * run] / 4096 <= eighth <= (edges[2 * run + 1] - 1) / 4096 {
      touches(picture, eighth)
    }
  } by {
    spec at = max(Int(edges[2 * run]), 4096 * eighth)
    runs.rank_is(edges, at, 2 * run + 1)
  }
}
