// A genome holds sequences in the order that they were added, each with a name and a description.
// Those are bytes, since a FASTA file's needn't be UTF-8, and a text can be passed for either.

pub module
must only panic explicitly

import ./src/labels
import ./twobit { Sequence }

// `:empty_name`, `:used_name`, `:bad_name` for one with a space, a tab, a CR or an LF, or
// `:bad_description` for one with a CR or an LF.
pub type BadLabel = labels.BadLabel

// What a genome says about one of its sequences.
pub data Listing { name: List<u8>, description: List<u8>, size: Size }

internal data Entry { description: List<u8>, sequence: Sequence }

// Two genomes are equal if they have the same names, descriptions and sequences, in the same order.
pub type Genome { internal readonly entries: Map<List<u8>, Entry> = Map() }
  claim every name, entry in @entries { labels.are_allowed(name, entry.description) }

// What claims say about one of a genome's sequences.
pub spec data Record { name: List<u8>, description: List<u8>, letters: List<u8> }

// All that a genome holds, in order.
pub spec fn Genome.records(self) -> [Record] {
  claim result.size == @entries.size

  range_list(0, @entries.size).map(i => {
    entry = @entries.value_at(i)
    Record {
      name: @entries.key_at(i),
      description: entry.description,
      letters: entry.sequence.contents,
    }
  })
}

pub Genome is Equal {
  // A Map's own `==` would ignore the order.
  fn equals(self, other: Genome) -> Bool {
    claim result == (@records() == other.records())

    @entries.keys() == other.entries.keys() and @entries == other.entries
  }
}

pub fn Genome.new() -> Genome {
  claim result.records() == []

  Genome {}
}

// Adds a sequence after the others. If its name or its description is refused, nothing changes.
pub fn Genome.add(edit self, name: [u8], take sequence: Sequence, description: [u8] = [])
    fails BadLabel {
  claim succeeds == (labels.are_allowed(name, description) and (old self).get(name) is none)
  claim if fails { identical(self, old self) }
  claim if succeeds {
    @records()
      == (old self).records() + [Record { name, description, letters: (old sequence).contents }]
  }

  if labels.refusal(name, description, is_used: @entries.has(name)) is some(reason) { fail reason }
  @entries.put(name.list(), Entry { description: description.list(), sequence })
}

// Gives the last name another sequence.
internal fn Genome.replace_last(edit self, take sequence: Sequence) {
  spec last = (old self).records().size - 1
  require not @entries.is_empty()

  claim @records() == (old self).records()
    .with_item_at(last, Record { ..(old self).records()[last], letters: (old sequence).contents })

  @entries.value_at(@entries.size - 1).sequence = sequence
}

// Lists the sequences, in the order that they were added.
pub fn Genome.list(self) -> List<Listing> {
  claim result.size == @records().size and every i, record in @records() {
    result[i].name == record.name
      and result[i].description == record.description
      and result[i].size == record.letters.size
  }

  @entries.map((name, entry) => {
    Listing { name, description: entry.description, size: entry.sequence.size }
  })
}

// Returns the sequence that has exactly this name, without copying it.
pub fn Genome.get(self, name: [u8]) -> read Sequence? {
  claim (result is none) == every record in @records() { record.name != name }
  claim every record in @records() {
    if record.name == name {
      result is some(sequence) and sequence.contents == record.letters
    }
  }

  entry = try @entries.get(name)
  entry.sequence
}
