part of twobit

// The text of the first `count` pieces.
spec fn joined(pieces: [Sequence], count: Int) -> [u8] {
  if 0 < count <= pieces.size { joined(pieces, count - 1) + pieces[count - 1].contents } else { [] }
}

proof fn joins_all(pieces: [Sequence]) {
  claim joined(pieces, pieces.size) == pieces.flat_map(piece => piece.contents)
}

proof fn has_piece(pieces: [Sequence], index: Int, count: Int) {
  require 0 <= index < count <= pieces.size
  decreases count

  claim appears_at(joined(pieces, count), pieces[index].contents, joined(pieces, index).size)

  if index + 1 < count { has_piece(pieces, index, count - 1) }
}
