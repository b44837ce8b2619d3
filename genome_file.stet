// Saves a genome in one file, and reads back just the parts of it that are asked for.

pub module
must only panic explicitly

import grants
import io
import ./genomes { Genome }
import ./src/file_index
import ./src/runs { block_size }

// Saves a genome as the file `name`, which is replaced whole or not at all.
pub fn save(genome: Genome, folder: grants.Writable, name: Str) fails io.Error uses files {
  folder.save_with(name, add => {
    add(file_index.front_of(genome))
    for _, entry in genome.entries {
      for block in 0..entry.sequence.size.ceil_div(block_size) {
        add(entry.sequence.block_to_save(block))
      }
    }
  })
}
