import ./runs { Runs }

// Each x in the picture is a marked position.
fn marks_of(picture: [u8]) -> MarksDraft {
  var draft = MarksDraft {}
  if not picture.is_empty() {
    draft.add_found(bits.matching(picture, byte => byte == 'x'), picture.size)
  }

  draft.finish()
}

fn MarksDraft.finish(take self) -> MarksDraft {
  @settle()
  self
}

// Shows `look` the marks as they would be stored.
fn MarksDraft.stored(self, look: fn(Marks)) {
  var bytes = List<u8>()
  @write_to(edit bytes)
  bytes.grow_by(runs.padding, runs.past_the_end)
  look(
    if @is_bitmap() {
      :bitmap(bytes)
    } else {
      :runs(Runs { bytes, offset: 0, edge_count: @byte_size() / 2 })
    }
  )
}

fn MarksDraft.add_picture(edit self, picture: [u8], start: Offset, count: Offset, strand: Strand) {
  marks_of(picture).stored(marks => @add(marks, start, count, strand))
}

test "runs are kept up to the size of the bitmap, and no further" {
  expect marks_of("").form == :runs([])
  expect marks_of("xx..x").form == :runs([0, 2, 4, 5])
  expect marks_of("x.x.x").form == :bitmap([0b10101, 0, 0, 0, 0, 0, 0, 0])

  at_limit = marks_of("x.".repeat(1024).pad_end(block_size, '.'))
  expect (at_limit.is_bitmap(), at_limit.byte_size()) == (false, 4096)
  past_limit = marks_of("x.".repeat(1025).pad_end(block_size, '.'))
  expect (past_limit.is_bitmap(), past_limit.byte_size()) == (true, 4096)
}

test "a run can reach the end of a word or of a full block" {
  size = each(63, 64, 65, 128, block_size)
  expect marks_of("x".repeat(size)).form == :runs([0, u16(size)])
}

type StretchSize = Int where 0 <= it <= 150
type Stretches = List<StretchSize> where it.size <= 30

// The stretches are marked and unmarked by turns.
fn picture_of(sizes: Stretches) -> Text {
  var picture = ""
  for i, size in sizes {
    picture.add((if i % 2 == 0 { "x" } else { "." }).repeat(size))
  }

  picture
}

test "marks have the positions that they were given" (sizes: Stretches) {
  picture = picture_of(sizes)
  marks_of(picture).stored(marks => {
    for at in 0..picture.size { expect marks.has(at) == (picture[at] == 'x') }
  })
}

test "runs that meet at a seam become one" {
  var draft = MarksDraft {}
  draft.add_picture("..xx", 0, 4, :forward)
  draft.add_picture("..xx", 0, 4, :opposite)
  expect draft.finish().form == :runs([2, 6])
}

test "a draft ends in the form that suits the whole, and not its parts" {
  var crowded = MarksDraft {}
  for _ in 0..3 { crowded.add_picture("x.", 0, 2, :forward) }
  expect crowded.finish().form is :bitmap(_)

  var sparse = MarksDraft {}
  sparse.add_picture("x.x.x", 0, 5, :forward)
  sparse.grow_to(1000)
  expect sparse.finish().form == :runs([0, 1, 2, 3, 4, 5])
}

data Part { sizes: Stretches, start: u16, count: u16, strand: Strand }
type Parts = List<Part> where it.size <= 6

test "a draft gives the marks of its parts' pictures, joined" (parts: Parts) {
  var draft = MarksDraft {}, joined = List<u8>()
  for part in parts {
    picture = picture_of(part.sizes) + "."
    start = Int(part.start) % picture.size
    count = picture.size - start - Int(part.count) % (picture.size - start)
    draft.add_picture(picture, start, count, part.strand)

    piece = picture.bytes[start..start + count]
    if part.strand is :forward { joined.extend(piece) } else { joined.append(piece.reversed()) }
  }

  draft.settle()
  expect (draft.byte_size() == 0) == not joined.has('x')
  expect draft == marks_of(joined)
}

test "a text's marks are the same however it's cut into batches" (sizes: Stretches, batch: u8) {
  picture = picture_of(sizes)
  var draft = MarksDraft {}
  for part in picture.bytes.chunks(1 + Int(batch)) {
    draft.add_found(bits.matching(part, byte => byte == 'x'), part.size)
  }

  expect draft.finish() == marks_of(picture)
}
