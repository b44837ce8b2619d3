import ./fasta
import ./tests/names_model
import ./tests/sample_genomes { from_fasta, genome_named, genome_with, long_toy, short_toy }
import ./twobit { pack }

test "a genome lists its sequences in the order added, and gets one by its exact name" {
  var genome = Genome()
  expect genome.list() == []
  genome.add("chr2", pack("ACgtN"), "\tthe second one ")
  genome.add("chr1", pack(""))
  genome.add([0xff, '>'], pack("AC\nGT"), [0xe9])
  expect genome.list() == [
    Listing { name: "chr2".bytes, description: "\tthe second one ".bytes, size: 5 },
    Listing { name: "chr1".bytes, description: [], size: 0 },
    Listing { name: [0xff, '>'], description: [0xe9], size: 5 },
  ]

  expect genome.get("chr2") == pack("ACgtN")
  expect genome.get("chr1") == pack("")
  expect genome.get([0xff, '>']) == pack("AC\nGT")
  expect genome.get(each("Chr1", "chr", "chr1 ", "", "\u{fffd}>")) is none
}

test "a bad name or description is refused, and changes nothing" {
  (name, description, reason) = each(
    ("", "", BadLabel.empty_name),
    ("odd", "again", BadLabel.used_name),
    ("a b", "", BadLabel.bad_name),
    ("\ta", "", BadLabel.bad_name),
    ("a\r", "", BadLabel.bad_name),
    ("\n", "", BadLabel.bad_name),
    ("a", "b\rc", BadLabel.bad_description),
    ("a", "b\n", BadLabel.bad_description),
  )

  var genome = genome_named(["odd"])
  expect genome.add(name, pack("TT"), description) fails refusal and refusal == reason
  expect genome == genome_named(["odd"])
}

expect "{BadLabel.used_name}" == "the name is already used"

test "genomes are equal only with the same names, descriptions and letters, in the same order" {
  expect genome_named(["a", "b"]) == genome_named(["a", "b"])
  expect genome_named(["a", "b"]) != genome_named(["b", "a"])
  expect genome_named(["a", "b"]) != genome_named(["a"])

  (name, letters, description) = each(("A", "ACGT", ""), ("a", "ACGt", ""), ("a", "ACGT", " "))
  expect genome_with(name, pack(letters), description) != genome_named(["a"])
}

fn switched(take genome: Genome, style: NameStyle) -> Genome {
  genome.switch_names(style)
  genome
}

test "after a switch, listing, getting and writing use the new names" {
  genome = switched(from_fasta(long_toy), :short)
  expect genome.list().map(one => one.name.utf8_lossy()) == ["1", "X", "MT"]
  expect genome.get("1") == pack("ttATGGCgtN")
  expect genome.get("chr1") is none

  var text = List<u8>()
  fasta.write_with(genome, add: piece => text.extend(piece))
  expect text == short_toy
}

test "a second switch changes nothing, and a switch back gives the first genome" {
  genome = switched(from_fasta(long_toy), :short)
  expect switched(genome, :short) == genome
  expect switched(genome, :long) == from_fasta(long_toy)
}

test "a switch leaves other names alone, and keeps the order" {
  expect switched(genome_named(["2L", "XVIII", "XVI", "chr7", "KI270302.1", "x", "MT"]), :long)
    == genome_named(["chr2L", "XVIII", "chrXVI", "chr7", "KI270302.1", "x", "chrM"])

  long = genome_named(["chr22", "chrUn_KI270302v1", "chrVIII", "Chr3", "chrx", "chr12345", "Y"])
  expect switched(long, :short)
    == genome_named(["22", "chrUn_KI270302v1", "VIII", "Chr3", "chrx", "chr12345", "Y"])
}

test "a genome of one sequence or of none is switched" {
  expect switched(genome_named(["chrMT"]), :short) == genome_named(["MT"])
  expect switched(genome_named(["chrMT"]), :long) == genome_named(["chrMT"])
  expect switched(genome_named(["M"]), :long) == genome_named(["chrM"])
  expect switched(genome_named(["M"]), :short) == genome_named(["M"])
  expect switched(Genome(), each(NameStyle.all)) == Genome()
}

test "a replaced name can be added again, and a new one can't" {
  var genome = switched(genome_named(["chr1", "chr2"]), :short)
  expect genome.add("1", pack("ACGT")) fails BadLabel.used_name
  genome.add("chr1", pack("ACGT"))
  expect genome == genome_named(["1", "2", "chr1"])
}

test "a switch that would give two sequences one name is refused, and changes nothing" {
  (a, b, style, name) = each(
    ("1", "chr1", NameStyle.short, "1"),
    ("1", "chr1", NameStyle.long, "chr1"),
    ("MT", "chrM", NameStyle.short, "MT"),
    ("MT", "chrMT", NameStyle.short, "MT"),
    ("chrM", "chrMT", NameStyle.short, "MT"),
    ("MT", "chrM", NameStyle.long, "chrM"),
    ("M", "chrM", NameStyle.long, "chrM"),
    ("M", "MT", NameStyle.long, "chrM"),
  )

  (first, second) = each((a, b), (b, a))
  names = ["2", "chr3", first, "4", "chr5", second, "6", "chr7"]
  var genome = genome_named(names)
  expect genome.switch_names(style) fails clash
    and clash == NameClash { first: first.bytes, second: second.bytes, name: name.bytes }
  expect genome == genome_named(names)
}

test "a name before a clash isn't switched" {
  var genome = genome_named(["chr2", "chr1", "1"])
  expect genome.switch_names(each(NameStyle.all)) fails clash
    and clash.first == "chr1"
    and clash.second == "1"
  expect genome == genome_named(["chr2", "chr1", "1"])
}

test "switching there and back may change a name, or be refused" {
  expect switched(switched(genome_named(["chrMT"]), :short), :long) == genome_named(["chrM"])

  there = switched(genome_named(["chrMT", "M"]), :short)
  expect switched(there, :long) fails NameClash { .. }
}

test "M comes back from the long style as MT, and is then unknown" {
  long = switched(genome_named(["M"]), :long)
  expect long == genome_named(["chrM"])

  short = switched(long, :short)
  expect short == genome_named(["MT"])
  expect short.get("M") is none
}

test "names that only look alike don't clash" {
  expect switched(genome_named(["M", "chrM"]), :short) == genome_named(["M", "MT"])
  expect switched(genome_named(["MT", "chrMT"]), :long) == genome_named(["chrM", "chrMT"])
  expect switched(genome_named(["chrchr1", "chr1"]), :short) == genome_named(["chrchr1", "1"])
}

expect "{NameClash { first: "M".bytes, second: "MT".bytes, name: "chrM".bytes }}"
  == "M and MT would both be named chrM"

// There are few of these, so that a genome's names often clash.
type Prefix = Size where it < 4
type Stem = Size where it < 8

// Each sequence's letters and description say where it was added.
fn numbered(names: [Text]) -> Genome {
  var genome = Genome()
  for at, name in names { genome.add(name, pack("ACgtN".repeat(at * 20)), "chr{at}") }
  genome
}

test "any run of switches matches the model" (
  parts: List<(Prefix, Stem)>,
  styles: List<NameStyle>,
) {
  var names = List<Text>()
  for (prefix, stem) in parts {
    names.push_unique(
      ["", "chr", "Chr", "chrchr"][prefix]
        + ["1", "2L", "M", "MT", "VIII", "XVIII", "x", "1_alt"][stem]
    )
  }

  var genome = numbered(names)
  for style in styles {
    wanted = names.map(name => match style {
      :short => names_model.in_short_style(name)
      :long => names_model.in_long_style(name)
    })

    if Set.of(wanted).size == wanted.size {
      genome.switch_names(style)
      names = wanted
    } else {
      expect genome.switch_names(style) fails clash
        and names.find(clash.first.utf8_lossy()) is some(first)
        and names.find(clash.second.utf8_lossy()) is some(second)
        and first < second
        and wanted[first] == clash.name
        and wanted[second] == clash.name
    }

    expect genome == numbered(names)
  }
}
