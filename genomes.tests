import ./twobit { pack }

fn genome_of(names: [Str]) -> Genome {
  var genome = Genome()
  for name in names { genome.add(name, pack("ACGT")) }
  genome
}

test "a genome lists its sequences in the order added, and gets one by its exact name" {
  var genome = Genome()
  expect genome.list() == []
  genome.add("chr2", pack("ACgtN"), "\tthe second one ")
  genome.add("chr1", pack(""))
  genome.add([0xff, '>'], pack("AC\nGT"), [0xe9])
  expect genome.list() == [
    Listing { name: "chr2".bytes, description: "\tthe second one ".bytes, size: 5 },
    Listing { name: "chr1".bytes, description: [], size: 0 },
    Listing { name: [0xff, '>'], description: [0xe9], size: 5 },
  ]

  expect genome.get("chr2") == pack("ACgtN")
  expect genome.get("chr1") == pack("")
  expect genome.get([0xff, '>']) == pack("AC\nGT")
  expect genome.get(each("Chr1", "chr", "chr1 ", "", "\u{fffd}>")) is none
}

test "a bad name or description is refused, and changes nothing" {
  (name, description, reason) = each(
    ("", "", BadLabel.empty_name),
    ("odd", "again", BadLabel.used_name),
    ("a b", "", BadLabel.bad_name),
    ("\ta", "", BadLabel.bad_name),
    ("a\r", "", BadLabel.bad_name),
    ("\n", "", BadLabel.bad_name),
    ("a", "b\rc", BadLabel.bad_description),
    ("a", "b\n", BadLabel.bad_description),
  )

  var genome = genome_of(["odd"])
  expect genome.add(name, pack("TT"), description) fails refusal and refusal == reason
  expect genome == genome_of(["odd"])
}

expect "{BadLabel.used_name}" == "the name is already used"

test "genomes are equal only with the same names, descriptions and letters, in the same order" {
  expect genome_of(["a", "b"]) == genome_of(["a", "b"])
  expect genome_of(["a", "b"]) != genome_of(["b", "a"])
  expect genome_of(["a", "b"]) != genome_of(["a"])

  (name, letters, description) = each(("A", "ACGT", ""), ("a", "ACGt", ""), ("a", "ACGT", " "))
  var other = Genome()
  other.add(name, pack(letters), description)
  expect other != genome_of(["a"])
}
