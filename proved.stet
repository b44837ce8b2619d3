// The rules that take several calls to state. They call only what any importer can.

import ./fasta
import ./genomes { Genome, NameStyle }
import ./src/plain_fasta
import ./src/plain_names
import ./twobit { Builder, Sequence, Strand }

pub proof fn unpacking_gives_the_text_back(text: [u8]) {
  claim twobit.pack(text).unpack() == text and twobit.pack(text).size == text.size
}

pub proof fn a_region_matches_the_text(text: [u8], start: Int, end: Int) {
  require 0 <= start <= end <= text.size

  claim twobit.pack(text).letters(start, end) == text[start..end]
  claim twobit.pack(text).extract(start, end).unpack() == text[start..end]
}

// This names the letters again, in case the table in src/plain.stet is wrong.
pub proof fn the_opposite_strand_pairs_bases(text: [u8], at: Int) {
  require 0 <= at < text.size

  spec own = text[at]
  spec across = twobit.pack(text).opposite().unpack()[text.size - 1 - at]
  claim every k in 0..9 { own != "ACGTNacgt"[k] or across == "TGCANtgca"[k] }
  claim (across is 'a'..='z') == (own is 'a'..='z')
}

pub proof fn the_opposite_strand_twice_is_the_sequence(sequence: Sequence) {
  claim sequence.opposite().opposite() == sequence
}

pub fn cutting_and_joining_loses_nothing(sequence: Sequence, at: Int) -> Sequence {
  claim if 0 <= at <= sequence.size { succeeds and result == sequence }

  twobit.join([sequence.extract(0, at), sequence.extract(at, sequence.size)])
}

pub proof fn only_equal_texts_are_equal(a: [u8], b: [u8]) {
  claim (twobit.pack(a) == twobit.pack(b)) == (a == b)
}

pub fn a_builder_joins_in_order(
  text: [u8],
  source: Sequence,
  start: Int,
  end: Int,
  strand: Strand,
) -> List<u8> {
  claim succeeds == (0 <= start <= end <= source.size)
  claim if succeeds { result == text + source.letters(start, end, strand) + text }

  var builder = Builder()
  builder.add_text(text)
  builder.add_region(source, start, end, strand)
  builder.add_text(text)
  builder.finish().unpack()
}

pub proof fn a_name_means_one_sequence(genome: Genome, first: Size, second: Size) {
  require first < second < genome.records().size

  claim genome.list()[first].name != genome.list()[second].name
}

// These claims and the next function's don't rely on src/plain_names.stet being right.
pub fn switching_changes_only_names(genome: Genome, style: NameStyle, at: Size) -> Genome {
  proved require at < genome.records().size

  claim if succeeds {
    result.list().size == genome.list().size
      and result.list()[at].description == genome.list()[at].description
      and result.get(result.list()[at].name) == genome.get(genome.list()[at].name)
  }

  // A name never comes to mean another sequence.
  claim if succeeds and result.list()[at].name != genome.list()[at].name {
    result.get(genome.list()[at].name) is none and genome.get(result.list()[at].name) is none
  }

  var switched = genome
  switched.switch_names(style)
  switched
}

pub fn switching_again_changes_nothing(take genome: Genome, style: NameStyle) -> Bool {
  claim succeeds and result

  spec before = genome.records()
  genome.switch_names(style) catch _ { return true }
  once = genome
  prove every i, record in once.records() {
    plain_names.switched(record.name, style) == record.name
  } by {
    plain_names.switches_once(before[i].name, style)
  }

  genome.switch_names(style)
  genome == once
}

// The writer is proved to refuse a genome, or to give the text that's required here.
pub fn written_fasta_reads_back(genome: Genome, width: Size, first: [u8], second: [u8]) -> Genome {
  proved require plain_fasta.can_be_written(genome.records())
  proved require first + second == plain_fasta.text_of(genome.records(), width)

  claim succeeds and result == genome

  var reader = fasta.Reader()
  proof {
    plain_fasta.reads_back(genome.records(), width)
    reader.state().reads_in_pieces(first, second)
    if reader.state().after(first).is_refused { reader.state().after(first).stays_refused(second) }
  }

  reader.add(first)
  reader.add(second)
  reader.finish()
}
