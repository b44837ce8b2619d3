// Genomes for tests, and ways between a genome and plain text.

import genomes { Genome }
import twobit
import ./fasta_model { Record }

// This is the ticket's first case.
pub const three_as_fasta =
  ">chr1 first one\r\nttATGGCgtN\r\nNNag CATTAAcc\r\n\r\n>empty\n>chrM\tmito\nACRY-*u"

pub fn three() -> Genome {
  var genome = Genome()
  genome.add("chr1", twobit.pack("ttATGGCgtNNNagCATTAAcc"), "first one")
  genome.add("empty", twobit.pack(""))
  genome.add("chrM", twobit.pack("ACRY-*u"), "mito")
  genome
}

pub fn genome_of(records: [Record]) -> Genome {
  var genome = Genome()
  for record in records {
    genome.add(record.name, twobit.pack(record.letters), record.description)
  }

  genome
}
