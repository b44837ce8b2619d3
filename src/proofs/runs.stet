part of runs

proof fn counts_first_bits(mask: u32, width: Int, count: Int) {
  require 0 <= count <= width <= 32, every k in 0..width { has_bit(mask, k) == (k < count) }

  claim (Int(mask) & ((1 << width) - 1)).count_ones() == count
}

pub proof fn rank_is(edges: [u16], at: Int, count: Int) {
  require is_rising(edges), 0 <= count <= edges.size
  require count == 0 or edges[count - 1] <= at, count == edges.size or at < edges[count]

  claim rank(edges, at) == count
}

proof fn cut_runs(edges: [u16], start: Int, count: Int, first: Int, cut: [u16]) {
  require are_whole(edges, block_size), count > 0, first == rank(edges, start) / 2 * 2
  require first + cut.size == (rank(edges, start + count - 1) + 1) / 2 * 2
  require every k in 0..cut.size { cut[k] == min(max(edges[first + k] - start, 0), count) }

  claim are_whole(cut, count)
  claim every i in 0..count { covers(cut, i) == covers(edges, start + i) }
}

proof fn mirrored_runs(edges: [u16], count: Int, mirrored: [u16]) {
  require are_whole(edges, count), mirrored.size == edges.size
  require every k in 0..edges.size { mirrored[k] == count - edges[edges.size - 1 - k] }

  claim are_whole(mirrored, count)
  claim every i in 0..count { covers(mirrored, i) == covers(edges, count - 1 - i) }
}

// `edges` is `begun`, and then one strand of the edges of `source` that are inside the region.
proof fn appended_runs(
  source: [u16],
  start: Int,
  count: Int,
  strand: Strand,
  begun: [u16],
  edges: [u16],
  at: Int,
) {
  spec first = rank(source, start)
  spec last = rank(source, start + count - 1)

  require is_rising(source), count > 0, first <= last, rises_below(begun, at + 1)
  require begun.size % 2 == rank(source, plain.place(start, count, strand, 0)) % 2
  require edges.size == begun.size + last - first, edges[..begun.size] == begun
  require every k in begun.size..edges.size {
    edges[k]
      == if strand is :forward {
        at - start + source[first + k - begun.size]
      } else {
        at + start + count - source[last - 1 - (k - begun.size)]
      }
  }

  claim goes_on_from(begun, edges, at, at + count)
  claim every i in at..at + count {
    covers(edges, i) == covers(source, plain.place(start, count, strand, i - at))
  }
}

// Equal marks have equal edges.
pub proof fn runs_are_equal(a: [u16], b: [u16], size: Int) {
  require are_whole(a, size),
    are_whole(b, size),
    every i in 0..size { covers(a, i) == covers(b, i) }

  claim a == b

  runs_start_alike(a, b, size, max(a.size, b.size))
}

proof fn runs_start_alike(a: [u16], b: [u16], size: Int, count: Int) {
  require are_whole(a, size),
    are_whole(b, size),
    every i in 0..size { covers(a, i) == covers(b, i) }
  require 0 <= count <= max(a.size, b.size)
  decreases count

  claim count <= a.size and count <= b.size and every k in 0..count { a[k] == b[k] }

  if count > 0 {
    spec k = count - 1
    runs_start_alike(a, b, size, k)
    if k < a.size and (k == b.size or a[k] < b[k]) { rank_is(a, a[k], k + 1) }

    if k < b.size and (k == a.size or b[k] < a[k]) { rank_is(b, b[k], k + 1) }
  }
}
