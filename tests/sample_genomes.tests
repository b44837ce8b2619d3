// Genomes for tests.

import fasta
import genomes { Genome }
import twobit { Sequence }
import ./fasta_model { Record }
import ./samples { Sample }

// This reads as `three()`. It has both kinds of line end, a blank line, a space among its letters,
// a tab after a name, and no end to its last line.
pub const three_as_fasta =
  ">chr1 first one\r\nttATGGCgtN\r\nNNag CATTAAcc\r\n\r\n>empty\n>chrM\tmito\nACRY-*u"

pub fn three() -> Genome {
  var genome = Genome()
  genome.add("chr1", twobit.pack("ttATGGCgtNNNagCATTAAcc"), "first one")
  genome.add("empty", twobit.pack(""))
  genome.add("chrM", twobit.pack("ACRY-*u"), "mito")
  genome
}

// One genome's FASTA, with its names in each style.
pub const long_toy = ">chr1 chr1 of a toy\nttATGGCgtN\n>chrX\n>chrM mito\nACRY\n"
pub const short_toy = ">1 chr1 of a toy\nttATGGCgtN\n>X\n>MT mito\nACRY\n"

// Gives the text to a FASTA reader in pieces, or by default all at once.
pub fn from_fasta(text: [u8], piece_size: Size = 1 << 30) -> Genome {
  var reader = fasta.Reader()
  for piece in text.chunks(piece_size) { reader.add(piece) }
  reader.finish()
}

// A genome of just this sequence.
pub fn genome_with(name: Str, sequence: Sequence, description: Str = "") -> Genome {
  var genome = Genome()
  genome.add(name, sequence, description)
  genome
}

// A genome that has ACGT under each of the names.
pub fn genome_named(names: [Str]) -> Genome {
  genome_of(names.map(name => Record { name: name.bytes, description: [], letters: "ACGT".bytes }))
}

pub fn genome_of(records: [Record]) -> Genome {
  var genome = Genome()
  for record in records {
    genome.add(record.name, twobit.pack(record.letters), record.description)
  }

  genome
}

data SampleRecord { name: List<u8>, description: List<u8>, sample: Sample }
type SampleRecords = List<SampleRecord> where it.size <= 4
pub data SampleGenome { wanted: SampleRecords }

// The names and descriptions have any bytes that are allowed.
pub fn SampleGenome.records(self) -> List<Record> {
  List.filled_by(@wanted.size, index => {
    one = @wanted[index]
    Record {
      name: concat([one.name.filter(byte => not " \t\r\n".has(byte)), "{index}"]),
      description: one.description.filter(byte => not "\r\n".has(byte)),
      letters: one.sample.letters(),
    }
  })
}
