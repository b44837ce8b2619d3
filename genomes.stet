// A genome holds sequences in the order that they were added, each with a name and a description.
// Those are bytes, since a FASTA file's needn't be UTF-8, and a text can be passed for either.

pub module
must only panic explicitly

import ./src/labels
import ./src/name_styles
import ./src/plain_names
import ./twobit { Sequence }

// `:empty_name`, `:used_name`, `:bad_name` for one with a space, a tab, a CR or an LF, or
// `:bad_description` for one with a CR or an LF.
pub type BadLabel = labels.BadLabel

// `:short` for names such as 1, X and MT, or `:long` for chr1, chrX and chrM.
pub type NameStyle = name_styles.NameStyle

// The sequences that are named `first` and `second`, in that order, would both be named `name`.
pub data NameClash { first: List<u8>, second: List<u8>, name: List<u8> }

pub NameClash is Shown {
  fn text(self) -> Text {
    "{@first.utf8_lossy()} and {@second.utf8_lossy()} would both be named {@name.utf8_lossy()}"
  }
}

// What a genome says about one of its sequences.
pub data Listing { name: List<u8>, description: List<u8>, size: Size }

internal data Entry { description: List<u8>, sequence: Sequence }

// Two genomes are equal if they have the same names, descriptions and sequences, in the same order.
pub type Genome { internal readonly entries: Map<List<u8>, Entry> = Map() }
  claim every name, entry in @entries { labels.are_allowed(name, entry.description) }

// What claims say about one of a genome's sequences.
pub spec data Record { name: List<u8>, description: List<u8>, letters: List<u8> }

// All that a genome holds, in order.
pub spec fn Genome.records(self) -> [Record] {
  claim result.size == @entries.size

  range_list(0, @entries.size).map(i => {
    entry = @entries.value_at(i)
    Record {
      name: @entries.key_at(i),
      description: entry.description,
      letters: entry.sequence.contents,
    }
  })
}

pub Genome is Equal {
  // A Map's own `==` would ignore the order.
  fn equals(self, other: Genome) -> Bool {
    claim result == (@records() == other.records())

    @entries.keys() == other.entries.keys() and @entries == other.entries
  }
}

pub fn Genome.new() -> Genome {
  claim result.records() == []

  Genome {}
}

// Adds a sequence after the others. If its name or its description is refused, nothing changes.
pub fn Genome.add(edit self, name: [u8], take sequence: Sequence, description: [u8] = [])
    fails BadLabel {
  claim succeeds == (labels.are_allowed(name, description) and (old self).get(name) is none)
  claim if fails { identical(self, old self) }
  claim if succeeds {
    @records()
      == (old self).records() + [Record { name, description, letters: (old sequence).contents }]
  }

  if labels.refusal(name, description, is_used: @entries.has(name)) is some(reason) { fail reason }
  @entries.put(name.list(), Entry { description: description.list(), sequence })
}

// Gives the last name another sequence.
internal fn Genome.replace_last(edit self, take sequence: Sequence) {
  spec last = (old self).records().size - 1
  require not @entries.is_empty()

  claim @records() == (old self).records()
    .with_item_at(last, Record { ..(old self).records()[last], letters: (old sequence).contents })

  @entries.value_at(@entries.size - 1).sequence = sequence
}

// Lists the sequences, in the order that they were added.
pub fn Genome.list(self) -> List<Listing> {
  claim result.size == @records().size and every i, record in @records() {
    result[i].name == record.name
      and result[i].description == record.description
      and result[i].size == record.letters.size
  }

  @entries.map((name, entry) => {
    Listing { name, description: entry.description, size: entry.sequence.size }
  })
}

// Returns the sequence that has exactly this name, without copying it.
pub fn Genome.get(self, name: [u8]) -> read Sequence? {
  claim (result is none) == every record in @records() { record.name != name }
  claim every record in @records() {
    if record.name == name {
      result is some(sequence) and sequence.contents == record.letters
    }
  }

  entry = try @entries.get(name)
  entry.sequence
}

// Switches the chromosomes' names to a style, and leaves other names alone. No letters are copied.
// If two sequences would end up with one name, it's refused, and nothing changes.
pub fn Genome.switch_names(edit self, style: NameStyle) fails NameClash {
  spec before = (old self).records()

  claim succeeds == stay_apart(before, style)
  claim if fails { identical(self, old self) }
  claim if succeeds {
    @records().size == before.size and every i, record in before {
      @records()[i] == Record { ..record, name: plain_names.switched(record.name, style) }
    }
  }

  positions = @new_names(style)
  for name, position in positions {
    invariant @records().size == before.size and every i, record in before {
      new = plain_names.switched(record.name, style)
      @records()[i] == if _rest.has(new) { record } else { Record { ..record, name: new } }
    }

    prove every record in @records() { record.name != name }
    prove every i in 0..@entries.size { @entries.key_at(i) == @records()[i].name }
    @rename(position, name)
  }
}

// Says that no two records have the same name once they're switched.
pub spec fn stay_apart(records: [Record], style: NameStyle) -> Bool {
  every second in 0..records.size {
    every first in 0..second {
      plain_names.switched(records[first].name, style)
        != plain_names.switched(records[second].name, style)
    }
  }
}

// Returns each name that a switch brings in, and the position of the sequence that gets it.
fn Genome.new_names(self, style: NameStyle) -> Map<List<u8>, Size> fails NameClash {
  claim succeeds == stay_apart(@records(), style)
  claim if succeeds { @are_new_names(result, style, @entries.size) }

  var positions = Map<List<u8>, Size>()
  for position in 0..@entries.size {
    invariant @are_new_names(positions, style, position)

    name = name_styles.replacement(@entries.key_at(position), style) else continue

    // A sequence that already has the name keeps it, since that's in the chosen style.
    if (@entries.position(name) else positions.get(name)) is some(other) {
      fail NameClash {
        first: @entries.key_at(min(position, other)),
        second: @entries.key_at(max(position, other)),
        name,
      }
    }

    positions.put(name, position)
  }

  positions
}

// Says that `positions` has just the new names of the first `count` sequences, and none is in use.
spec fn Genome.are_new_names(
  self,
  positions: Map<List<u8>, Size>,
  style: NameStyle,
  count: Int,
) -> Bool {
  count <= @entries.size
    and (every name, position in positions {
      position < count
        and name == plain_names.switched(@entries.key_at(position), style)
        and not @entries.has(name)
    })
    and every position in 0..count {
      name = plain_names.switched(@entries.key_at(position), style)
      name == @entries.key_at(position) or positions.get(name) == position
    }
}

// Gives a sequence a name that isn't used.
fn Genome.rename(edit self, position: Size, name: [u8]) {
  require position < @entries.size
  proved require not @entries.has(name)
  proved require labels.are_allowed(name, @entries.value_at(position).description)

  claim @records() == (old self).records()
    .with_item_at(position, Record { ..(old self).records()[position], name })

  // A Map can't change a key. So the entry moves to the end under its new name, and removing the
  // old name moves it back into the gap.
  entry =
    replace(edit @entries.value_at(position), Entry { description: [], sequence: twobit.pack("") })
  @entries.put(name.list(), entry)
  @entries.swap_remove(@entries.key_at(position))
}
