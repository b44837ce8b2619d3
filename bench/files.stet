// Does one job with genome.fa and genome.saved in the current folder, and prints its `milliseconds`
// and the process's `peak` bytes. Each job has a process of its own, so that the peak is its own.
// It needs Linux's /proc. `convert` also prints the genome's `packed` size.

import fasta
import genome_file
import genomes { Genome }
import grants
import io
import random { Rng }
import twobit { Builder, Sequence }
import ./made_up { Kind }
import ./process_memory

fn made_up_sequence(size: Size, kind: Kind, edit rng: Rng) -> Sequence {
  var builder = Builder()
  for done in 0..size by 1_000_000 {
    builder.add_text(made_up.text(min(size - done, 1_000_000), kind, edit rng))
  }

  builder.finish()
}

// Writes the FASTA of `count` sequences of `size` letters. Reads are named as a sequencer's are,
// with no description.
fn make(kind: Kind, count: Size, size: Size, width: Size, are_reads: Bool) {
  var genome = Genome(), rng = random.new(1)
  for index in 0..count {
    (prefix, description) = if are_reads { ("read_", "") } else { ("seq", "made up") }
    genome.add("{prefix}{index}", made_up_sequence(size, kind, edit rng), description)
  }

  timed(() => fasta.write(genome, grants.writable("."), "genome.fa", width))
}

fn read_fasta() -> Genome { fasta.read(io.open("genome.fa")) }

fn open_saved() -> genome_file.GenomeFile { genome_file.open(io.open("genome.saved")) }

// Goes from FASTA to a region of every sequence, and then checks all that was saved.
fn convert() {
  timed(() => {
    genome = read_fasta()
    genome_file.save(genome, grants.writable("."), "genome.saved")
    file = open_saved()
    for one in file.list() {
      (start, end) = (one.size / 2, min(one.size / 2 + 60, one.size))
      sequence = genome.get(one.name) else panic("wrong answer: a name")
      if file.letters(one.name, start, end, :opposite) != sequence.letters(start, end, :opposite) {
        panic("wrong answer: a region")
      }
    }
  })

  genome = read_fasta()
  if open_saved().load() != genome { panic("wrong answer: the genome") }
  packed_size = genome.list().sum(one => genome.get(one.name)?.storage().total() else 0)
  Console.print("packed={packed_size}")
}

fn timed<T: Owned, E>(work: fn() -> T fails E) fails E | io.Error {
  start = Clock.monotonic()
  _answer = work()
  spent = Clock.monotonic() - start
  Console.print("milliseconds={spent.ms()}\npeak={process_memory.peak()}")
}

fn main() -> u8 {
  match Env.args() {
    ["make", kind_name, count, size, width] => {
      are_reads = kind_name == "reads"
      kind = Kind.all.first_where(kind => kind_name == kind.name)
      make(
        if are_reads { :plain } else { kind else return usage() },
        Size.of(count.to_int() else -1) else return usage(),
        Size.of(size.to_int() else -1) else return usage(),
        Size.of(width.to_int() else -1) else return usage(),
        are_reads,
      )
    }
    ["convert"] => convert()
    ["read"] => timed(() => read_fasta())
    ["load"] => timed(() => open_saved().load())
    ["fetch"] => timed(() => open_saved().letters("seq0", 100, 160))
    else => return usage()
  }

  0
}

fn usage() -> u8 {
  Log.line(
    "usage: files make {made_up.kind_names}|reads COUNT LETTERS WIDTH, or convert|read|load|fetch"
  )
  2
}
