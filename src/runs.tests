fn stored(edges: [Int]) -> List<u8> {
  var bytes = List<u8>()
  bytes.put_le16s(edges, edge => u16(edge))
  bytes.grow_by(padding, past_the_end)
  bytes
}

// Most of these aren't spread evenly, so the first guess misses, to either side.
test "edges are counted wherever in the block they crowd" {
  count = each(0, 2, 16, 18, 30, 32, 34, 110, 2048)
  step = each(1, 15, block_size / max(count, 1))
  first = each(0, (block_size - step * count) / 2, block_size - step * (count - 1))
  edges = List.filled_by(count, index => first + step * index)
  bytes = stored(edges)
  runs = Runs { bytes, offset: 0, edge_count: count }
  for index, edge in edges {
    expect runs.edges_up_to(edge) == index + 1
    if edge > 0 { expect runs.edges_up_to(edge - 1) == index }
  }

  expect runs.edges_up_to(block_size) == count
}
