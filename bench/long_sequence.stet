// Times each call on one long made-up sequence, and checks its answers at that size. Its arguments
// are the number of letters, in millions, and the kind of text.

import random
import twobit { Builder, Sequence, Strand }
import ./made_up { Kind }

const region_count = 1_000_000
const region_size = 150

// Prints how long `work` takes for each of `count` things.
fn timed<T: Owned, E>(name: Str, count: Int, unit: Str, work: fn() -> T fails E) -> T fails E {
  start = Clock.monotonic()
  answer = work()
  seconds = (Clock.monotonic() - start).float_seconds()
  each = (seconds * 1e9 / F64(count)).to_fixed(3)
  Console.print(
    "{name.pad_end(28)}{seconds.to_fixed(3).pad_start(8)} s{each.pad_start(10)} ns a {unit}"
  )
  answer
}

fn check(is_right: Bool, what: Str) {
  if not is_right { panic("wrong answer: {what}") }
}

fn pack_lines(text: [u8]) -> Sequence {
  var builder = Builder()
  for line in text.chunks(60) { builder.add_text(line) }
  builder.finish()
}

fn time_whole(text: [u8], sequence: Sequence) {
  size = text.size
  _ = timed("copy the text, to compare", size, "letter", () => text.list())
  check(timed("pack by lines of 60", size, "letter", () => pack_lines(text)) == sequence, "lines")
  check(timed("unpack", size, "letter", () => sequence.unpack()) == text, "unpack")

  opposite = timed("opposite", size, "letter", () => sequence.opposite())
  check(opposite.opposite() == sequence, "opposite twice")
  check(
    timed("letters, opposite", size, "letter", () => opposite.letters(0, size, :opposite)) == text,
    "opposite",
  )

  rest = timed("extract", size, "letter", () => sequence.extract(1001, size))
  check(rest == twobit.pack(text[1001..]), "extract")
  pieces: List<Sequence> = [sequence.extract(0, 1001), rest]
  check(timed("join", size, "letter", () => twobit.join(pieces)) == sequence, "join")
}

fn time_regions(sequence: Sequence, strand: Strand) {
  var rng = random.new(2)
  starts = List.filled_by(region_count, _ => rng.below(sequence.size - region_size))
  texts = timed("short letters, {strand}", region_count, "region", () => {
    var all = List<u8>()
    for start in starts {
      all.extend(sequence.letters(start, start + region_size, strand))
    }

    all
  })

  extracted = timed("short extract, {strand}", region_count, "region", () => {
    starts.sum(start => sequence.extract(start, start + region_size, strand).size)
  })

  joined = timed("short add_region, {strand}", region_count, "region", () => {
    var builder = Builder()
    for start in starts {
      builder.add_region(sequence, start, start + region_size, strand)
    }

    builder.finish()
  })

  check(extracted == texts.size and joined.unpack() == texts, "short regions")
}

// Short regions and short texts have paths of their own. A builder takes none of them.
fn check_regions(text: [u8], sequence: Sequence) {
  var rng = random.new(3)
  for _ in 0..200_000 {
    size = rng.below(if rng.below(4) == 0 { 1100 } else { 330 })
    start = rng.below(text.size - size)
    expected = text[start..start + size]
    var builder = Builder()
    builder.add_text(expected)
    built = builder.finish()
    check(twobit.pack(expected) == built and built.unpack() == expected, "a short text")
    check(sequence.letters(start, start + size) == expected, "a short region's letters")
    check(sequence.extract(start, start + size) == built, "a short region")
    check(sequence.letter(start) == text[start], "a letter")

    opposite = sequence.extract(start, start + size, :opposite)
    check(opposite == built.opposite() and opposite.opposite() == built, "a short opposite strand")
    check(sequence.letters(start, start + size, :opposite) == opposite.unpack(), "its letters")
  }
}

fn main() -> u8 {
  [millions_text, kind_name] = Env.args() else return usage()
  millions = millions_text.to_int() else return usage()
  kind = Kind.all.first_where(kind => kind_name == kind.name) else return usage()
  if not (1 <= millions <= Size.max_items() / 1_000_000) { return usage() }

  var rng = random.new(1)
  text = made_up.text(millions * 1_000_000, kind, edit rng)
  sequence = timed("pack", text.size, "letter", () => twobit.pack(text))
  time_whole(text, sequence)
  for strand in Strand.all { time_regions(sequence, strand) }
  check_regions(text, sequence)
  Console.print("{sequence.storage()}")
  0
}

fn usage() -> u8 {
  Log.line("usage: long_sequence MILLIONS {made_up.kind_names}")
  2
}
