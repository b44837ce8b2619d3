// Each x in the picture is a marked position.
fn marks_of(picture: Str) -> Marks {
  Marks.from_bitmap(bits.matching(picture, byte => byte == 'x'), picture.size)
}

test "runs are kept up to the size of the bitmap, and no further" {
  expect marks_of("").form == :runs([])
  expect marks_of("xx..x").form == :runs([0, 2, 4, 5])
  expect marks_of("x.x.x").form == :bitmap([0b10101, 0, 0, 0, 0, 0, 0, 0])

  at_limit = marks_of("x.".repeat(1024).pad_end(block_size, '.'))
  expect (at_limit.run_bytes(), at_limit.bitmap_bytes()) == (4096, 0)
  past_limit = marks_of("x.".repeat(1025).pad_end(block_size, '.'))
  expect (past_limit.run_bytes(), past_limit.bitmap_bytes()) == (0, 4096)
}

test "a run can reach the end of a word or of a full block" {
  size = each(63, 64, 65, 128, block_size)
  expect marks_of("x".repeat(size)).form == :runs([0, u16(size)])
}

type StretchSize = Int where 0 <= it <= 150

test "marks have the positions that they were given" (sizes: List<StretchSize>) {
  var picture = ""
  for i, size in sizes.first_items(100) {
    picture.add((if i % 2 == 0 { "x" } else { "." }).repeat(size))
  }

  marks = marks_of(picture)
  for at in 0..picture.size { expect marks.has(at) == (picture[at] == 'x') }
}
