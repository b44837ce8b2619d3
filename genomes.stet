// A genome holds sequences in the order that they were added, each with a name and a description.
// Those are bytes, since a FASTA file's needn't be UTF-8, and a text can be passed for either.

pub module
must only panic explicitly

import ./src/labels { Labels, are_all_allowed }
import ./src/name_styles
import ./src/plain_names
import ./twobit { Sequence }

// `:empty_name`, `:used_name`, `:bad_name` for one with a space, a tab, a CR or an LF, or
// `:bad_description` for one with a CR or an LF.
pub type BadLabel = labels.BadLabel

// `:short` for names such as 1, X and MT, or `:long` for chr1, chrX and chrM.
pub type NameStyle = name_styles.NameStyle

// The sequences that are named `first` and `second`, in that order, would both be named `name`.
pub data NameClash { first: List<u8>, second: List<u8>, name: List<u8> }

pub NameClash is Shown {
  fn text(self) -> Text {
    "{@first.utf8_lossy()} and {@second.utf8_lossy()} would both be named {@name.utf8_lossy()}"
  }
}

// What a genome says about one of its sequences.
pub data Listing { name: List<u8>, description: List<u8>, size: Size }

// Two genomes are equal if they have the same names, descriptions and sequences, in the same order.
pub type Genome {
  internal readonly labels: Labels = Map(),
  internal readonly sequences: List<Sequence> = [],  // Each is at its label's position.
}
  claim are_all_allowed(@labels) and @sequences.size == @labels.size

// What claims say about one of a genome's sequences.
pub spec data Record { name: List<u8>, description: List<u8>, letters: List<u8> }

// All that a genome holds, in order.
pub spec fn Genome.records(self) -> [Record] {
  claim result.size == @labels.size

  range_list(0, @labels.size).map(i => {
    sequence = @sequences[i]
    Record { name: @labels.key_at(i), description: @labels.value_at(i), letters: sequence.contents }
  })
}

pub Genome is Equal {
  // A Map's own `==` would ignore the order.
  fn equals(self, other: Genome) -> Bool {
    claim result == (@records() == other.records())

    @labels.size == other.labels.size
      and (every i in 0..@labels.size {
        @labels.key_at(i) == other.labels.key_at(i)
          and @labels.value_at(i) == other.labels.value_at(i)
      })
      and @sequences == other.sequences
  }
}

pub fn Genome.new() -> Genome {
  claim result.records() == []

  Genome {}
}

// Gives each label the sequence at its position.
internal fn Genome.of(take labels: Labels, take sequences: List<Sequence>) -> Genome {
  proved require are_all_allowed(labels), sequences.size == labels.size

  Genome { labels, sequences }
}

// Adds a sequence after the others. If its name or its description is refused, nothing changes.
pub fn Genome.add(edit self, name: [u8], take sequence: Sequence, description: [u8] = [])
    fails BadLabel {
  claim succeeds == (labels.are_allowed(name, description) and (old self).get(name) is none)
  claim if fails { identical(self, old self) }
  claim if succeeds {
    @records()
      == (old self).records() + [Record { name, description, letters: (old sequence).contents }]
  }

  if labels.refusal(name, description, is_used: @labels.has(name)) is some(reason) { fail reason }
  @labels.put(name.list(), description.list())
  @sequences.push(sequence)
}

// Gives the last name another sequence.
internal fn Genome.replace_last(edit self, take sequence: Sequence) {
  spec last = (old self).records().size - 1
  require not @sequences.is_empty()

  claim @records() == (old self).records()
    .with_item_at(last, Record { ..(old self).records()[last], letters: (old sequence).contents })

  @sequences[@sequences.size - 1] = sequence
}

// Lists the sequences, in the order that they were added.
pub fn Genome.list(self) -> List<Listing> {
  claim result.size == @records().size and every i, record in @records() {
    result[i].name == record.name
      and result[i].description == record.description
      and result[i].size == record.letters.size
  }

  List.filled_by(@labels.size, i => {
    Listing { name: @labels.key_at(i), description: @labels.value_at(i), size: @sequences[i].size }
  })
}

// Returns the sequence that has exactly this name, without copying it.
pub fn Genome.get(self, name: [u8]) -> read Sequence? {
  claim (result is none) == every record in @records() { record.name != name }
  claim every record in @records() {
    if record.name == name {
      result is some(sequence) and sequence.contents == record.letters
    }
  }

  position = try @labels.position(name)
  prove @records()[position].name == name
  @sequences[position]
}

// Switches the chromosomes' names to a style, and leaves other names alone. No letters are copied.
// If two sequences would end up with one name, it's refused, and nothing changes.
pub fn Genome.switch_names(edit self, style: NameStyle) fails NameClash {
  spec before = (old self).records()

  claim succeeds == stay_apart(before, style)
  claim if fails { identical(self, old self) }
  claim if succeeds {
    @records().size == before.size and every i, record in before {
      @records()[i] == Record { ..record, name: plain_names.switched(record.name, style) }
    }
  }

  positions = @new_names(style)
  for name, position in positions {
    invariant @records().size == before.size and every i, record in before {
      new = plain_names.switched(record.name, style)
      @records()[i] == if _rest.has(new) { record } else { Record { ..record, name: new } }
    }

    prove every record in @records() { record.name != name }
    prove every i in 0..@labels.size { @labels.key_at(i) == @records()[i].name }
    @rename(position, name)
  }
}

// Says that no two records have the same name once they're switched.
pub spec fn stay_apart(records: [Record], style: NameStyle) -> Bool {
  every second in 0..records.size {
    every first in 0..second {
      plain_names.switched(records[first].name, style)
        != plain_names.switched(records[second].name, style)
    }
  }
}

// Returns each name that a switch brings in, and the position of the sequence that gets it.
fn Genome.new_names(self, style: NameStyle) -> Map<List<u8>, Size> fails NameClash {
  claim succeeds == stay_apart(@records(), style)
  claim if succeeds { @are_new_names(result, style, @labels.size) }

  var positions = Map<List<u8>, Size>()
  for position in 0..@labels.size {
    invariant @are_new_names(positions, style, position)

    name = name_styles.replacement(@labels.key_at(position), style) else continue

    // A sequence that already has the name keeps it, since that's in the chosen style.
    if (@labels.position(name) else positions.get(name)) is some(other) {
      prove plain_names.switched(@records()[position].name, style) == name
      prove plain_names.switched(@records()[other].name, style) == name
      fail NameClash {
        first: @labels.key_at(min(position, other)),
        second: @labels.key_at(max(position, other)),
        name,
      }
    }

    positions.put(name, position)
  }

  positions
}

// Says that `positions` has just the new names of the first `count` sequences, and none is in use.
spec fn Genome.are_new_names(
  self,
  positions: Map<List<u8>, Size>,
  style: NameStyle,
  count: Int,
) -> Bool {
  count <= @labels.size
    and (every name, position in positions {
      position < count
        and name == plain_names.switched(@labels.key_at(position), style)
        and not @labels.has(name)
    })
    and every position in 0..count {
      name = plain_names.switched(@labels.key_at(position), style)
      name == @labels.key_at(position) or positions.get(name) == position
    }
}

// Gives a sequence a name that isn't used.
fn Genome.rename(edit self, position: Size, name: [u8]) {
  require position < @labels.size
  proved require not @labels.has(name)
  proved require labels.are_allowed(name, @labels.value_at(position))

  claim @records() == (old self).records()
    .with_item_at(position, Record { ..(old self).records()[position], name })

  // A Map can't change a key. So the label moves to the end under its new name, and removing the
  // old name moves it back into the gap.
  description = replace(edit @labels.value_at(position), [])
  @labels.put(name.list(), description)
  @labels.swap_remove(@labels.key_at(position))
}
