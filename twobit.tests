import random
import sim
import ./tests/model
import ./tests/samples {
  Cut, Sample, Style, between, block_size, every_byte, genome_like, letters_in,
}

test "letters keep their case, and unknown ones are kept" {
  sequence = pack("ACgtNnR")
  expect sequence.size == 7
  expect List.filled_by(7, at => sequence.letter(at)) == ['A', 'C', 'g', 't', 'N', 'n', 'R']
}

test "there's no letter outside the sequence" {
  expect pack("ACGT").letter(each(-1, 4, Int.min_value(), Int.max_value())) is none
  expect pack("").letter(0) is none
}

test "every byte is kept" {
  sequence = pack(every_byte)
  expect sequence.unpack() == every_byte
  for at, byte in every_byte { expect sequence.letter(at) == byte }
}

test "each letter matches the text" (sample: Sample) {
  text = sample.letters()
  sequence = pack(text)
  expect sequence.size == text.size
  for at, byte in text { expect sequence.letter(at) == byte }
}

test "a sequence prints as its text" {
  expect "{pack("ACgtNnR")}" == "ACgtNnR"
  expect "{pack("")}" == ""
}

test "a byte that isn't UTF-8 is one letter, which prints as U+FFFD and unpacks as it was" {
  sequence = pack(['A', 0xff, 'c'])
  expect sequence.size == 3
  expect "{sequence}" == "A\u{fffd}c"
  expect sequence.unpack() == ['A', 0xff, 'c']
  expect sequence.opposite().unpack() == ['g', 0xff, 'T']
}

test "a region outside the sequence is refused" {
  (start, end) = each((-1, 2), (0, 5), (3, 2), (5, 5), (Int.min_value(), Int.max_value()))
  strand = each(Strand.all)
  sequence = pack("ACGT")
  expect sequence.letters(start, end, strand) fails BadRegion { start, end, size: 4 }
  expect sequence.extract(start, end, strand) fails BadRegion { start, end, size: 4 }

  var builder = Builder()
  builder.add(sequence)
  expect builder.add_region(sequence, start, end, strand) fails BadRegion { start, end, size: 4 }
  expect builder.finish() == sequence
}

expect "{BadRegion { start: 2, end: 9, size: 4 }}"
  == "2..9 isn't a region of a sequence of 4 letters"

test "every region of a short text matches it" {
  set_time_limit(120s)
  var rng = random.new(1)
  text = letters_in(each(Style.all), 140, edit rng)
  strand = each(Strand.all)
  sequence = pack(text)
  for start in 0..=text.size {
    for end in start..=text.size {
      expected = model.region(text, start, end, strand)
      expect sequence.letters(start, end, strand) == expected
      expect sequence.extract(start, end, strand) == pack(expected)
    }
  }
}

test "a region's letters match the text" (sample: Sample, a: Cut, b: Cut) {
  text = sample.letters()
  (start, end) = between(a, b, text.size)
  sequence = pack(text)
  expect sequence.unpack() == text
  expect sequence.letters(start, end) == text[start..end]
  expect sequence.letters(start, end, :opposite) == model.opposite(text[start..end])
}

test "the opposite strand reads backward, with each letter's complement in its own case" {
  expect pack("AACgtNn-").letters(0, 8, :opposite) == "-nNacGTT"
  expect pack("AACgtNn-").letters(1, 4, :opposite) == "cGT"
  expect pack("RYKMBVDHSWNUr").letters(0, 13, :opposite) == "yUNWSDHBVKMRY"
  expect pack(every_byte).letters(0, 256, :opposite) == model.opposite(every_byte)
}

// Expects the text, and also just what packing that text gives, down to each block's choice of
// form.
fn expect_holds(sequence: Sequence, text: [u8]) {
  expect sequence.unpack() == text
  expect sequence == pack(text)

  // A builder takes none of the shortcuts that `pack` has for a short text.
  var builder = Builder()
  builder.add_text(text)
  expect sequence == builder.finish()
}

// Such regions have paths of their own, which depend on how many runs they and their block have.
test "short regions of a genome match its text" {
  set_time_limit(120s)
  var rng = random.new(5)
  text = genome_like(2 * block_size + 700, each(12, 40, 300, 3000, 40_000), 300, edit rng)
  sequence = pack(text)
  for size in List.filled_by(520, size => size) + [1023, 1024, 1025] {
    near = [
      0,
      64,
      256,
      text.size - 256,
      block_size - size,
      block_size,
      text.size - size,
      rng.below(text.size),
    ]
    for place in near {
      start = (place + rng.between(-2, 2)).clamp(0, text.size - size)
      strand = Strand.all[rng.below(2)]
      expected = model.region(text, start, start + size, strand)
      expect sequence.letters(start, start + size, strand) == expected
      expect_holds(sequence.extract(start, start + size, strand), expected)
      expect sequence.letter(start) == text.get(start)
    }
  }
}

test "regions of both strands are joined" {
  gene = pack("ttATGGCgtNNNagCATTAAcc")
  expect_holds(join([gene.extract(2, 7), gene.extract(14, 20)]), "ATGGCCATTAA")
  expect_holds(join([gene.extract(9, 14, :opposite), pack(""), gene.extract(9, 10)]), "ctNNNN")
  expect_holds(join([]), "")
}

test "sequences with different texts aren't equal" {
  expect pack("ACGT") != pack(each("ACGt", "ACGN", "ACG", "ACGTA", "ACGA"))
}

test "an extracted region matches the text" (sample: Sample, a: Cut, b: Cut, strand: Strand) {
  text = sample.letters()
  (start, end) = between(a, b, text.size)
  expect_holds(pack(text).extract(start, end, strand), model.region(text, start, end, strand))
}

test "the opposite strand, taken twice, is the sequence again" (sample: Sample) {
  text = sample.letters()
  sequence = pack(text)
  expect_holds(sequence.opposite(), model.opposite(text))
  expect sequence.opposite().opposite() == sequence
}

test "every byte survives taking the opposite strand twice" {
  expect_holds(pack(every_byte).opposite(), model.opposite(every_byte))
  expect_holds(pack(every_byte).opposite().opposite(), every_byte)
}

test "two blocks of any styles are cut, reversed and joined across their boundary" {
  set_time_limit(120s)
  var rng = random.new(2)
  text = letters_in(each(Style.all), block_size, edit rng)
    + letters_in(each(Style.all), block_size, edit rng)
  sequence = pack(text)
  for strand in Strand.all {
    expect_holds(
      sequence.extract(37, text.size - 5, strand),
      model.region(text, 37, text.size - 5, strand),
    )
  }

  expect join([sequence.extract(0, 1001), sequence.extract(1001, text.size)]) == sequence
}

// The shortest of these are kept in another form, unless they have a letter that it can't hold.
test "reads of every size are packed and reversed, with or without an odd letter" {
  var rng = random.new(7)
  size = each(0..=165)
  plain = letters_in(:upper, size, edit rng)
  for at in -1..size {
    var text = copy plain
    if at >= 0 { text[at] = "Naxy\0"[rng.below(5)] }
    sequence = pack(text)
    expect sequence.unpack() == text
    expect sequence.storage() == model.storage(text)
    expect_holds(sequence.opposite(), model.opposite(text))
    expect_holds(join([sequence.extract(0, size / 3), sequence.extract(size / 3, size)]), text)
  }
}

test "a text of a few rows is packed the same by every path, in either form" {
  set_time_limit(120s)
  var rng = random.new(9)
  odd = each("N", "Nn", "NR", "\0", "\u{7f}")
  longest = each(1, 8, 100)
  for size in 1..=325 {
    var text = genome_like(size, longest * rng.between(1, 4), 1_000_000, edit rng)
    for _ in 0..rng.below(12) {
      text[rng.below(size)..].first_items(rng.between(1, longest)).fill(odd[rng.below(odd.size)])
    }

    expect_holds(pack(text), text)
    expect_holds(pack(text).opposite(), model.opposite(text))
    expect pack(text).storage() == model.storage(text)
  }
}

// The builder works on one core, so it checks the seams between the cores' sections.
test "a sequence that's long enough for several cores is packed, cut, reversed and joined" {
  set_time_limit(120s)
  var rng = random.new(6)
  text = genome_like(each(8 * block_size, 12 * block_size + 77), 600, 40, edit rng)
  sequence = pack(text)
  var builder = Builder()
  builder.add_text(text)
  expect builder.finish() == sequence
  for strand in Strand.all {
    start = text.size % 7
    expected = model.region(text, start, text.size, strand)
    expect sequence.letters(start, text.size, strand) == expected
    expect_holds(sequence.extract(start, text.size, strand), expected)
  }

  cuts = [0, 0, 5, 4 * block_size, 4 * block_size, 8 * block_size - 1, text.size, text.size]
  expect join(List.filled_by(7, i => sequence.extract(cuts[i], cuts[i + 1]))) == sequence
}

test "a block of nothing but N is read as a gap, and one that's nearly so isn't" {
  var text = List.filled(2 * block_size + 9, u8('N'))
  text[each(0, block_size - 1, block_size + 77, 2 * block_size)] = each('N', 'n', 'A', 'R')
  sequence = pack(text)
  expect_holds(sequence.opposite(), model.opposite(text))
  for at in [0, block_size - 1, block_size + 77, 2 * block_size] {
    expect sequence.letter(at) == text[at]
    expect sequence.letters(at, at + 9) == text[at..at + 9]
  }
}

test "a text can be added in lines of any width" {
  var rng = random.new(3)
  text = letters_in(:stretches, each(2 * block_size, 3 * block_size + 9), edit rng)
  var builder = Builder()
  for line in text.chunks(
    each(1, 31, 32, 60, 64, 65, 128, 129, 4096, block_size - 1, block_size, 2 * block_size + 1)
  ) {
    builder.add_text(line)
  }

  expect_holds(builder.finish(), text)
}

test "text and packed pieces can share a block" {
  var rng = random.new(4)
  text = letters_in(:stretches, block_size + each(-4, -3, -2, block_size), edit rng)
  var builder = Builder()
  builder.add(pack("acN"))
  builder.add_text(text)
  builder.add(pack("acN"), :opposite)
  builder.add_text("y")
  expect_holds(builder.finish(), concat(["acN", text, "Ngty"]))
}

test "a builder and its copy go on separately" {
  var original = Builder()
  original.add_text("acN")
  var copied = copy original
  original.add_text("GT")
  copied.add(pack("AAr"), :opposite)
  expect_holds(original.finish(), "acNGT")
  expect_holds(copied.finish(), "acNyTT")
}

test "short changes can go between regions, anywhere in a word or a block" {
  set_time_limit(120s)
  var rng = random.new(8)
  text = genome_like(3 * block_size, 600, 40, edit rng)
  source = pack(text)
  var builder = Builder(), expected = List<u8>(), at = 0
  longest = each(3, 200)
  while at < text.size {
    end = min(at + rng.below(longest), text.size)
    builder.add_region(source, at, end)
    change =
      letters_in(if rng.below(8) == 0 { :stretches } else { :upper }, rng.below(35), edit rng)
    builder.add_text(change)
    expected.extend(text[at..end] + change)
    at = end + rng.below(10)
  }

  expect_holds(builder.finish(), expected)
}

type Step = text(Cut, Cut) | whole(Strand) | region(Cut, Cut, Strand)
type Steps = List<Step> where it.size <= 8

test "a builder agrees with a plain text" (sample: Sample, steps: Steps) {
  text = sample.letters()
  source = pack(text)
  var builder = Builder(), expected = List<u8>()
  for step in steps {
    match step {
      :text(a, b) => {
        (start, end) = between(a, b, text.size)
        builder.add_text(text[start..end])
        expected.extend(text[start..end])
      }
      :whole(strand) => {
        builder.add(source, strand)
        expected.append(model.region(text, 0, text.size, strand))
      }
      :region(a, b, strand) => {
        (start, end) = between(a, b, text.size)
        builder.add_region(source, start, end, strand)
        expected.append(model.region(text, start, end, strand))
      }
    }
  }

  expect_holds(builder.finish(), expected)
}

test "plain bases take a quarter of a byte each, and a gap takes one run in each block" {
  expect pack("").storage() == Storage {}
  expect pack("GATC".repeat(25_000)).storage() == Storage { bases: 25_000 }
  expect pack("n".repeat(2 * block_size)).storage() == Storage { bases: block_size / 2, runs: 16 }
}

test "each block makes its own choice, and a region makes it again" {
  sequence = pack("NA".repeat(block_size / 2) + "N".repeat(10).pad_end(block_size, 'A'))
  expect sequence.storage() == Storage { bases: 16_384, runs: 4, bitmaps: 4096 }
  expect sequence.storage().total() == 20_484
  expect sequence.extract(block_size - 4, 2 * block_size - 4).storage()
    == Storage { bases: 8192, runs: 12 }
}

test "each block uses the smaller form" (sample: Sample, a: Cut, b: Cut, strand: Strand) {
  text = sample.letters()
  (start, end) = between(a, b, text.size)
  sequence = pack(text)
  expect sequence.storage() == model.storage(text)
  expect sequence.extract(start, end, strand).storage()
    == model.storage(model.region(text, start, end, strand))
}

// Reads a region in each way that has a path of its own.
fn expect_region(sequence: Sequence, text: [u8], start: Int, end: Int) {
  for at in [start, end - 1] { expect sequence.letter(at) == text[at] }
  for strand in Strand.all {
    expected = model.region(text, start, end, strand)
    expect sequence.letters(start, end, strand) == expected
    expect_holds(sequence.extract(start, end, strand), expected)

    var builder = Builder()
    builder.add_region(sequence, start, end, strand)
    expect builder.finish().unpack() == expected
  }
}

test "a full block of any one letter reads back as that letter" {
  text = List.filled(block_size, each(every_byte))
  sequence = pack(text)
  expect sequence.unpack() == text
  expect sequence.opposite().letter(0) == model.opposite(text[..1])[0]
  expect_region(sequence, text, 300, 400)
}

// The directory notes which eighths of a block have another letter, and reading skips the rest.
test "a lone run is seen by each region that touches it, on either side of an eighth's edge" {
  set_time_limit(120s)
  edge = each(1, 4, 7, 8) * block_size / 8
  (from, to) = each((-1, 0), (0, 1), (-1, 1), (-9, 1), (-1, 9), (-4097, 1), (-1, 4097))
  var rng = random.new(10)
  var text = genome_like(block_size + 5000, each(40, 40_000), 1_000_000_000, edit rng)
  (first, end) = (max(edge + from, 200), edge + to)
  text[first..end].fill(each('N', 'r'))
  sequence = pack(text)
  for at in [first, first + 1, end - 1, end] {
    for size in [1, 2, 150] {
      expect_region(sequence, text, at - size, at)
      expect_region(sequence, text, at, at + size)
    }
  }
}

test "a short region takes the smaller form with any number of runs, on either side of a tie" {
  size = each(20, 64, 65, 128, 129, 192, 193, 320, 321)
  run_count = each(0..=min(size / 2, 14))
  var text = List.filled(2000, u8('C'))
  letter: u8 = each('c', 'N')
  first = each(700, 700 + size + 1 - 2 * run_count)
  for run in 0..run_count { text[first + 2 * run] = letter }
  strand = each(Strand.all)
  expected = model.region(text, 700, 700 + size, strand)
  region = pack(text).extract(700, 700 + size, strand)
  expect region.storage() == model.storage(expected)
  expect_holds(region, expected)
}

// A directory's entry can count up to 1,023 runs, and a block can hold one more.
test "a block takes the smaller form on either side of a tie, and can be read" {
  run_count = each(1022..=1025)
  var text = List.filled(block_size + 100, u8('G'))
  letter: u8 = each('g', 'N')
  for run in 0..run_count { text[31 * run + 9..][..3].fill(letter) }
  sequence = pack(text)
  expect sequence.storage() == model.storage(text)
  expect_holds(sequence.opposite().opposite(), text)
  for start in [0, 15_000, 31_600] { expect_region(sequence, text, start, start + 200) }
}

// With no records, only the padding follows the codes, so a read that goes too far panics.
test "regions near either end of a sequence with no records can be read" {
  set_time_limit(120s)
  var rng = random.new(11)
  text = letters_in(:upper, each(1408, 1409, 1439), edit rng)
  sequence = pack(text)
  size = each(1, 63, 64, 65, 256, 257, 385, 512, 513, 1024)
  for distance in 0..=300 {
    expect_region(sequence, text, distance, distance + size)
    expect_region(sequence, text, text.size - distance - size, text.size - distance)
  }
}

// Says whether a sequence's list has room for more than `limit` bytes. No call says that, so this
// asks for the room, and sees whether that allocates.
fn holds_more_than(take sequence: Sequence, limit: Size) -> Bool {
  :packed(list) = take sequence.form else return false
  var bytes = take list
  more = limit + 1 - bytes.size
  more <= 0 or sim.bytes_allocated(() => bytes.reserve_exact(more)) == 0
}

// The headers are 8 bytes for each block and 4 for each of its records, of which these texts have
// at most 4. Beyond those, a sequence may hold 5% to spare, and a little for its padding.
fn expect_little_to_spare(take sequence: Sequence) {
  needed = sequence.storage().total() + 24 * sequence.size.ceil_div(block_size)
  expect not holds_more_than(sequence, needed + needed / 20 + 64)
}

test "a sequence holds little more memory than its letters need, however it was made" {
  set_time_limit(120s)
  var rng = random.new(12)
  size = each(1, 152, 153, 200, 320, 321, 1024, 1025, 5000, block_size + 1, 9 * block_size)
  text = genome_like(size + 600, each(2, 600, 1_000_000), each(20, 1_000_000), edit rng)
  source = pack(text)
  part = text[300..300 + size]
  expect_little_to_spare(pack(part))
  expect_little_to_spare(pack(part).opposite())
  expect_little_to_spare(source.extract(300, 300 + size, each(Strand.all)))
  expect_little_to_spare(join([source.extract(0, size / 2), source.extract(size / 2, size)]))

  var from_lines = Builder(), from_region = Builder()
  for line in part.chunks(60) { from_lines.add_text(line) }
  expect_little_to_spare(from_lines.finish())
  from_region.add_region(source, 300, 300 + size)
  expect_little_to_spare(from_region.finish())
}

// A list that doubles has the most to spare just after a power of two, and the least just before.
test "a sequence of any length up to a chromosome's holds little more memory than it needs" {
  set_time_limit(120s)
  var rng = random.new(13)
  piece = pack(genome_like(1 << 16, 6000, 40, edit rng))
  count = (1 << each(4..=12)) * each(15, 17) / 16
  var builder = Builder()
  for _ in 0..count { builder.add(piece) }
  expect_little_to_spare(builder.finish())

  joined = join(List.filled(count, piece))
  var at_once = Builder()
  at_once.add(joined)
  at_once.add_text("ACGT".repeat(5000))
  expect_little_to_spare(at_once.finish())
  expect_little_to_spare(joined.opposite())
  expect_little_to_spare(joined)
}

test "a read of up to 152 uppercase bases needs no allocation" {
  text = "GATC".repeat(38).bytes[..each(0..=152)].list()
  var opposite = pack("")
  expect sim.bytes_allocated(() => { opposite = pack(text).opposite() }) == 0
  expect opposite.unpack() == model.opposite(text)
  expect not holds_more_than(join([pack(text)]), 0)
}

// A writer allocates as it works, so this shows that the shortcuts are taken.
test "a short read or a short region of a genome allocates only its result" {
  var rng = random.new(14)
  text = genome_like(5000, 3000, 1_000_000, edit rng)
  source = pack(text)
  var made = pack("")

  var unsure = letters_in(:upper, each(1, 153, 320), edit rng)
  unsure[unsure.size / 2] = 'N'
  expect sim.bytes_allocated(() => { made = pack(unsure) }) <= made.storage().total() + 64
  expect made.unpack() == unsure

  (end, strand) = (1000 + each(153, 321, 1024), each(Strand.all))
  expect sim.bytes_allocated(() => { made = source.extract(1000, end, strand) })
    <= made.storage().total() + 64
  expect made.unpack() == model.region(text, 1000, end, strand)
}
