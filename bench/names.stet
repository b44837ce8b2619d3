// Switches a large genome to the short style, and checks the answer. It prints the `milliseconds`,
// the bytes that the process `held` before, and its `peak` after. It needs Linux's /proc.

import genomes { Genome }
import twobit
import ./process_memory

// The chromosomes have 3.1 billion letters, and there are as many scaffolds as in a full release.
fn human() -> Genome {
  piece = twobit.pack("{"ACGT".repeat(100)}{"acgt".repeat(100)}".repeat(125))
  pieces = List.filled(1300, piece)
  var genome = Genome()
  for number in 1..=24 { genome.add("chr{number}", twobit.join(pieces)) }
  for number in 0..3400 { genome.add("chrUn_{number}", piece.extract(0, 10_000)) }
  genome
}

fn draft() -> Genome {
  contig = twobit.pack("ACGT".repeat(250))
  var genome = Genome()
  for number in 0..200_000 { genome.add("contig_{number}", contig) }
  genome.add("chr1", contig)
  genome
}

// It has every long name but chrMT, which would clash with chrM.
fn every_name() -> Genome {
  var genome = Genome()
  for size in 1..=4 {
    for number in 0..Int(36).pow(size) {
      name = "chr{number.to_radix(36, size).upper_ascii()}"
      if name != "chrMT" { genome.add(name, twobit.pack("ACGT")) }
    }
  }

  genome
}

// Only the `count` names from `start` on are meant to change.
fn measure(take genome: Genome, start: Size, count: Size) {
  listed = genome.list()
  held = process_memory.held()
  began = Clock.monotonic()
  genome.switch_names(:short)
  spent = Clock.monotonic() - began
  Console.print("milliseconds={spent.ms()}\nheld={held}\npeak={process_memory.peak()}")

  var expected = listed
  for edit one in expected[start..].first_items(count) {
    one.name = if one.name == "chrM" { "MT".bytes } else { copy one.name[3..] }
  }

  if genome.list() != expected { panic("wrong answer: the listing") }
}

fn main() -> u8 {
  match Env.args() {
    ["human"] => measure(human(), 0, 24)
    ["draft"] => measure(draft(), 200_000, 1)
    ["every"] => measure(every_name(), 0, 36 + 36 * 36 + 36 * 36 * 36 + 36 * 36 * 36 * 36 - 1)
    else => {
      Log.line("usage: names human|draft|every")
      return 2
    }
  }

  0
}
