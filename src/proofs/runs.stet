part of runs

proof fn counts_first_bits(mask: u32, width: Int, count: Int) {
  require 0 <= count <= width <= 32, every k in 0..width { has_bit(mask, k) == (k < count) }

  claim (Int(mask) & ((1 << width) - 1)).count_ones() == count

  prove Int(mask) & ((1 << width) - 1) == (1 << count) - 1
}

proof fn counts_trailing_zeros(mask: u16, count: Int) {
  require 0 <= count <= 16, count == 16 or has_bit(mask, count)
  require every k in 0..count { not has_bit(mask, k) }

  claim mask.trailing_zeros() == count
}

pub proof fn rank_is(edges: [u16], at: Int, count: Int) {
  require is_rising(edges), 0 <= count <= edges.size
  require count == 0 or edges[count - 1] <= at, count == edges.size or at < edges[count]

  claim rank(edges, at) == count
}

// More edges change nothing before the first of them.
pub proof fn longer_runs(before: [u16], edges: [u16], at: Int) {
  require before.size <= edges.size, edges[..before.size] == before
  require before.size == edges.size or edges[before.size] >= at

  claim every i in 0..at { rank(edges, i) == rank(before, i) }
}

proof fn cut_runs(edges: [u16], start: Int, count: Int, first: Int, cut: [u16]) {
  require are_whole(edges, block_size), count > 0, first == rank(edges, start) / 2 * 2
  require first + cut.size == (rank(edges, start + count - 1) + 1) / 2 * 2
  require every k in 0..cut.size { cut[k] == min(max(edges[first + k] - start, 0), count) }

  claim are_whole(cut, count)
  claim every i in 0..count { covers(cut, i) == covers(edges, start + i) }

  prove every k in 1..cut.size { edges[first + k] > start }
  prove every k in 0..cut.size - 1 { edges[first + k] < start + count }
  prove is_rising(cut)
  prove every i in 0..count { rank(cut, i) == rank(edges, start + i) - first } by {
    prove rank(edges, start) <= rank(edges, start + i) <= rank(edges, start + count - 1)
    rank_is(cut, i, rank(edges, start + i) - first)
  }
}

proof fn mirrored_runs(edges: [u16], count: Int, mirrored: [u16]) {
  require are_whole(edges, count), mirrored.size == edges.size
  require every k in 0..edges.size { mirrored[k] == count - edges[edges.size - 1 - k] }

  claim are_whole(mirrored, count)
  claim every i in 0..count { covers(mirrored, i) == covers(edges, count - 1 - i) }

  prove is_rising(mirrored)
  prove every i in 0..count { rank(mirrored, i) == edges.size - rank(edges, count - 1 - i) } by {
    rank_is(mirrored, i, edges.size - rank(edges, count - 1 - i))
  }
}

// `edges` is `begun`, and then one strand of the edges of `source` that are inside the region.
proof fn appended_runs(
  source: [u16],
  start: Int,
  count: Int,
  strand: Strand,
  begun: [u16],
  edges: [u16],
  at: Int,
) {
  spec first = rank(source, start)
  spec last = rank(source, start + count - 1)

  require is_rising(source), count > 0, first <= last, rises_below(begun, at + 1)
  require begun.size % 2 == rank(source, plain.place(start, count, strand, 0)) % 2
  require edges.size == begun.size + last - first, edges[..begun.size] == begun
  require every k in begun.size..edges.size {
    edges[k]
      == if strand is :forward {
        at - start + source[first + k - begun.size]
      } else {
        at + start + count - source[last - 1 - (k - begun.size)]
      }
  }

  claim goes_on_from(begun, edges, at, at + count)
  claim every i in at..at + count {
    covers(edges, i) == covers(source, plain.place(start, count, strand, i - at))
  }

  prove every k in first..last { start < source[k] < start + count }
  prove every k in begun.size..edges.size { at < edges[k] < at + count }
  prove is_rising(edges) by { cases strand }
  longer_runs(begun, edges, at)
  prove every i in at..at + count {
    covers(edges, i) == covers(source, plain.place(start, count, strand, i - at))
  } by {
    spec own = rank(source, plain.place(start, count, strand, i - at))
    prove first <= own <= last
    if strand is :forward {
      rank_is(edges, i, begun.size + own - first)
    } else {
      rank_is(edges, i, begun.size + last - own)
    }
  }
}

// Equal marks have equal edges.
pub proof fn runs_are_equal(a: [u16], b: [u16], size: Int) {
  require are_whole(a, size),
    are_whole(b, size),
    every i in 0..size { covers(a, i) == covers(b, i) }

  claim a == b

  runs_start_alike(a, b, size, max(a.size, b.size))
}

proof fn runs_start_alike(a: [u16], b: [u16], size: Int, count: Int) {
  require are_whole(a, size),
    are_whole(b, size),
    every i in 0..size { covers(a, i) == covers(b, i) }
  require 0 <= count <= max(a.size, b.size)
  decreases count

  claim count <= a.size and count <= b.size and every k in 0..count { a[k] == b[k] }

  if count > 0 {
    spec k = count - 1
    runs_start_alike(a, b, size, k)
    rank_is(a, size, a.size)
    rank_is(b, size, b.size)
    if k < a.size and (k == b.size or a[k] < b[k]) {
      rank_is(a, a[k], k + 1)
      rank_is(b, a[k], k)
    }

    if k < b.size and (k == a.size or b[k] < a[k]) {
      rank_is(b, b[k], k + 1)
      rank_is(a, b[k], k)
    }
  }
}
