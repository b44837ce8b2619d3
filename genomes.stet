// A genome holds sequences in the order that they were added, each with a name and a description.
// Those are bytes, since a FASTA file's needn't be UTF-8, and a text can be passed for either.

pub module
must only panic explicitly

import ./src/labels
import ./twobit { Sequence }

// `:empty_name`, `:used_name`, `:bad_name` for one with a space, a tab, a CR or an LF, or
// `:bad_description` for one with a CR or an LF.
pub type BadLabel = labels.BadLabel

// What a genome says about one of its sequences.
pub data Listing { name: List<u8>, description: List<u8>, size: Size }

internal data Entry { description: List<u8>, sequence: Sequence }

// Two genomes are equal if they have the same names, descriptions and sequences, in the same order.
pub type Genome { internal readonly entries: Map<List<u8>, Entry> = Map() }

pub Genome is Equal {
  // A Map's own `==` would ignore the order.
  fn equals(self, other: Genome) -> Bool {
    @entries.keys() == other.entries.keys() and @entries == other.entries
  }
}

pub fn Genome.new() -> Genome { Genome {} }

// Adds a sequence after the others. If its name or its description is refused, nothing changes.
pub fn Genome.add(edit self, name: [u8], take sequence: Sequence, description: [u8] = [])
    fails BadLabel {
  if labels.refusal(name, description, is_used: @entries.has(name)) is some(reason) { fail reason }
  @entries.put(name.list(), Entry { description: description.list(), sequence })
}

// Gives the last name another sequence.
internal fn Genome.replace_last(edit self, take sequence: Sequence) {
  require not @entries.is_empty()

  @entries.value_at(@entries.size - 1).sequence = sequence
}

// Lists the sequences, in the order that they were added.
pub fn Genome.list(self) -> List<Listing> {
  @entries.map((name, entry) => {
    Listing { name, description: entry.description, size: entry.sequence.size }
  })
}

// Returns the sequence that has exactly this name, without copying it.
pub fn Genome.get(self, name: [u8]) -> read Sequence? {
  entry = try @entries.get(name)
  entry.sequence
}
