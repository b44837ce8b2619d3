// Genomes for tests.

import genomes { Genome }
import twobit
import ./fasta_model { Record }
import ./samples { Sample }

// This is the ticket's first case.
pub const three_as_fasta =
  ">chr1 first one\r\nttATGGCgtN\r\nNNag CATTAAcc\r\n\r\n>empty\n>chrM\tmito\nACRY-*u"

pub fn three() -> Genome {
  var genome = Genome()
  genome.add("chr1", twobit.pack("ttATGGCgtNNNagCATTAAcc"), "first one")
  genome.add("empty", twobit.pack(""))
  genome.add("chrM", twobit.pack("ACRY-*u"), "mito")
  genome
}

pub fn genome_of(records: [Record]) -> Genome {
  var genome = Genome()
  for record in records {
    genome.add(record.name, twobit.pack(record.letters), record.description)
  }

  genome
}

data SampleRecord { name: List<u8>, description: List<u8>, sample: Sample }
type SampleRecords = List<SampleRecord> where it.size <= 4
pub data SampleGenome { wanted: SampleRecords }

// The names and descriptions have any bytes that are allowed.
pub fn SampleGenome.records(self) -> List<Record> {
  List.filled_by(@wanted.size, index => {
    one = @wanted[index]
    Record {
      name: concat([one.name.filter(byte => not " \t\r\n".has(byte)), "{index}"]),
      description: one.description.filter(byte => not "\r\n".has(byte)),
      letters: one.sample.letters(),
    }
  })
}
