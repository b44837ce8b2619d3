// Saves a genome in one file, and reads back just the parts of it that are asked for.

pub module
must only panic explicitly

import grants
import io
import ./genomes { Genome, Listing }
import ./src/file_index { Entry }
import ./src/runs { block_size }

// Saves a genome as the file `name`, which is replaced whole or not at all.
pub fn save(genome: Genome, folder: grants.Writable, name: Str) fails io.Error uses files {
  folder.save_with(name, add => {
    add(file_index.front_of(genome))
    for _, entry in genome.entries {
      for block in 0..entry.sequence.size.ceil_div(block_size) {
        add(entry.sequence.block_to_save(block))
      }
    }
  })
}

// The file isn't as it was saved. It's `:other_kind`, `:wrong_size`, `:bad_index` or `:bad_block`.
pub type Damaged = file_index.Damaged

// An open file. It's closed when it's dropped.
pub type GenomeFile { file: io.File, entries: Map<List<u8>, Entry> }

// Reads and checks a file's index, but none of its letters.
pub fn open(take file: io.File) -> GenomeFile fails Damaged | io.Error uses files.read {
  entries = file_index.read(file)
  GenomeFile { file, entries }
}

// Lists the sequences, in the order that they were added.
pub fn GenomeFile.list(self) -> List<Listing> {
  @entries.map((name, entry) => Listing { name, description: entry.description, size: entry.size })
}
