import file_details
import random
import system { FakeDisk, FileTime }
import tasks
import ./tests/fasta_model { Record }
import ./tests/sample_genomes {
  SampleGenome, from_fasta, genome_named, genome_of, genome_with, three, three_as_fasta,
}
import ./tests/samples { block_size, every_byte, genome_like }

with Fs, Disk, FileInfo, FileControl = FakeDisk.new()

fn read_file(text: [u8]) -> Genome {
  Fs.write_file("in.fa", text)
  read(io.open("in.fa"))
}

test "FASTA gives the same genome from a file, or from pieces of any size" {
  expect read_file(three_as_fasta) == three()
  expect from_fasta(three_as_fasta, each(1..=three_as_fasta.size)) == three()
}

test "input with no header and no letters is a genome with no sequences" {
  expect read_file(each("", "\n", " \t\r\n\n ")) == Genome()
}

test "a description is all that follows the first space or tab" {
  expect from_fasta(">a \n>>b\t \t>c \n>d").list().map(one => (one.name, one.description))
    == [("a".bytes, "".bytes), (">b".bytes, " \t>c ".bytes), ("d".bytes, "".bytes)]
}

test "bad input is refused with its first bad line, and the reason" {
  (text, line, reason) = each(
    ("ACGT\n>a\n", 1, Reason.letter_before_header),
    ("> a\nAC\n", 1, Reason.bad_header(:empty_name)),
    (">a\rACGT\r", 1, Reason.bad_header(:bad_name)),
    (">a\nACGT>b\nAC\n", 2, Reason.bad_byte('>')),
    (">a\nAC\n\n>a again\nG7\n", 4, Reason.bad_header(:used_name)),
    (">a b\r\r\nAC", 1, Reason.bad_header(:bad_description)),
    (">a\r\n >b", 2, Reason.bad_byte('>')),
    (">a\nAC\r", 2, Reason.bad_byte('\r')),
    (">a\n>", 2, Reason.bad_header(:empty_name)),
    (">a\n>a", 2, Reason.bad_header(:used_name)),
    ("\n;comment\n>a", 2, Reason.bad_byte(';')),
  )

  expect read_file(text) fails BadFasta { line, reason }
  expect from_fasta(text, each(1, 2, 3)) fails BadFasta { line, reason }
}

test "a byte order mark and FASTQ are each refused for their first byte" {
  marked = concat([[0xef, 0xbb, 0xbf], ">a\nAC\n"])
  expect read_file(marked) fails BadFasta { line: 1, reason: :bad_byte(0xef) }
  expect read_file("@r1\nACGT\n+\nIIII\n") fails BadFasta { line: 1, reason: :bad_byte(0x40) }
}

expect "{BadFasta { line: 4, reason: :bad_header(:used_name) }}"
  == "line 4: the name is already used"

expect "{BadFasta { line: 2, reason: :bad_byte('7') }}" == "line 2: the byte 0x37 isn't a letter"

expect "{BadFasta { line: 1, reason: :letter_before_header }}"
  == "line 1: a letter comes before the first \">\""

test "a caller who ignores a refusal doesn't get part of the genome" {
  var reader = Reader()
  expect reader.add(">a\nAC7") fails BadFasta { line: 2, .. }
  expect reader.add("GT\n>b\n") fails BadFasta { line: 2, .. }
  expect reader.finish() fails BadFasta { line: 2, reason: :bad_byte('7') }
}

test "a file that can't be read isn't called bad FASTA" {
  io.make_folders("folder")
  expect read(io.open("folder")) fails io.Error { reason: :is_folder, .. }
}

// What another program may do to a file, and whether that changes its size or its time.
table Act             | is_change: Bool {
  append              | true
  append_at_same_time | true
  overwrite           | true
  rewrite             | true
  cut                 | true
  cut_at_same_time    | true
  set_time_back       | true
  rename              | false
  delete              | false
  replace             | false
  set_mode            | false
}

// Acts on in.fa, at the byte `at` if the act needs a place.
fn Act.perform(self, at: Size) {
  file = io.open_to_write("in.fa", durable: false)
  before = file.stat()
  match self {
    :append | :append_at_same_time => file.write_at(before.size, "C")
    :overwrite => file.write_at(at, "C")
    :rewrite => {
      file.resize(at)
      file.write_at(at, "C".repeat(before.size - at))
    }
    :cut | :cut_at_same_time => file.resize(at)
    :set_time_back => set_time(FileTime.from_seconds(0))
    :rename => io.rename("in.fa", "moved.fa", durable: false)
    :delete => io.remove("in.fa", durable: false)
    :replace => io.rename("other.fa", "in.fa", durable: false)
    :set_mode => file_details.chmod("in.fa", 0o400)
  }

  if self is :append_at_same_time | :cut_at_same_time { set_time(before.modified) }
}

fn set_time(time: FileTime) { file_details.set_times("in.fa", time, time) }

// Reads in.fa, while another task acts on it once `chunks` of it have been read.
fn read_during(act: Act, at: Size, chunks: Size) -> Genome {
  file = io.open("in.fa")
  (genome, _) = tasks.all(
    () => read(file),
    () => {
      while Disk.read_at_yielding.calls.size < chunks { _ = tasks.sleep(100us) }
      act.perform(at)
    },
  )

  genome
}

test "a file is refused if its size or its time changes during the read, and only then" (
  place: u32,
) {
  letters = "A".repeat(200_000)  // It's read in four chunks.
  Fs.write_file("in.fa", ">a\n{letters}")
  Fs.write_file("other.fa", ">a\nCC\n")
  (act, chunks) = (each(Act.all), each(1..=3))
  offset = Int(place) % letters.size
  at = ">a\n".size + each(offset, letters.size - 1 - offset)
  if act.is_change {
    expect read_during(act, at, chunks) fails io.Error { reason: :busy, .. }
  } else {
    expect read_during(act, at, chunks) == from_fasta(">a\n{letters}")
  }
}

fn expect_as_model(text: [u8], piece_size: Size) {
  records = fasta_model.read(text) catch bad {
    expect from_fasta(text) fails whole
      and whole.line == bad.number
      and from_fasta(text, piece_size) fails cut
      and cut == whole
    return
  }

  expect from_fasta(text) == genome_of(records)
  expect from_fasta(text, piece_size) == genome_of(records)
}

test "every short input is read as the model reads it" {
  set_time_limit(120s)
  alphabet = ">a7 \t\r\n"
  start = each("", ">a", ">a\n")
  size = each(0..=5)
  for number in 0..alphabet.size.pow(size) {
    rest = List.filled_by(size, k => alphabet[number / alphabet.size.pow(k) % alphabet.size])
    expect_as_model(concat([start, rest]), 1)
  }
}

test "every byte is read as the model reads it, in a name, a description or a long line" {
  for byte in every_byte {
    expect_as_model(concat([">a", [byte], "b\nAC"]), 1)
    expect_as_model(concat([">a b", [byte], "c\nAC"]), 1)
    for before in [0, 15, 40, 100] {
      expect_as_model(concat([">a\n", "C".repeat(before), [byte], "G".repeat(70)]), 50)
    }
  }
}

table Token | bytes: Str {
  first     | "\n>a"
  second    | "\n>b"
  third     | "\r\n>é"
  mark      | ">"
  bases     | "ACGTnn*-"
  space     | " "
  tab       | "\t"
  lf        | "\n"
  cr_lf     | "\r\n"
  cr        | "\r"
}

test "any input is read as the model reads it" (tokens: List<Token>, cut: u8) {
  expect_as_model(concat([">z", tokens.flat_map(token => token.bytes.bytes)]), 1 + Int(cut))
}

test "long sequences are read from lines of any width" {
  var rng = random.new(1)
  records = ["a", "b"].map(name => {
    Record {
      name: name.bytes,
      description: [],
      letters: genome_like(9 * block_size, 600, 40, edit rng),
    }
  })

  (width, end) = (each(60, 4096, 9 * block_size), each("\n", "\r\n"))
  var text = List<u8>()
  for record in records {
    text.extend(concat([">", record.name, end]))
    for line in record.letters.chunks(width) { text.extend(concat([line, end])) }
  }

  expect read_file(text) == genome_of(records)
}

fn written(genome: Genome, width: Size) -> List<u8> {
  var text = List<u8>()
  write_with(genome, width, piece => text.extend(piece))
  text
}

test "a genome is written at the width that's chosen" {
  expect written(three(), 10)
    == ">chr1 first one\nttATGGCgtN\nNNagCATTAA\ncc\n>empty\n>chrM mito\nACRY-*u\n"
  expect written(three(), each(0, 22, 1 << 56))
    == ">chr1 first one\nttATGGCgtNNNagCATTAAcc\n>empty\n>chrM mito\nACRY-*u\n"
  expect written(Genome(), 60) == ""
}

test "lines have 60 letters by default" {
  genome = genome_with("a", twobit.pack("C".repeat(121)))
  expected = ">a\n{"C".repeat(60)}\n{"C".repeat(60)}\nC\n"
  write(genome, grants.fake_folder(), "out.fa")
  expect io.read("out.fa") == expected

  var text = List<u8>()
  write_with(genome, add: piece => text.extend(piece))
  expect text == expected
}

test "lines keep their width across the parts that a long sequence is unpacked in" {
  set_time_limit(120s)
  var rng = random.new(2)
  letters = genome_like(2 * part_size + each(-1, 0, 1), 600, 40, edit rng)
  records: List<Record> = [Record { name: "a".bytes, description: [], letters }]
  width = each(0, 1, 60, 64, part_size - 1, part_size, part_size + 1)
  expect written(genome_of(records), width) == fasta_model.write(records, width)
}

data Unwanted { call: Int }

test "writing stops at the closure's first failure, and the caller gets that failure" {
  var calls = 0
  expect write_with(genome_named(["a", "b"]), 60, _ => {
    calls += 1
    fail Unwanted { call: calls }
  }) fails Unwanted { call: 1 }

  expect calls == 1
}

test "a letter that reading wouldn't keep is refused, and nothing is written" {
  var genome = three()
  genome.add("odd", twobit.pack("AC\nGT7"))
  genome.add("later", twobit.pack(" "))

  var calls = 0
  expect write_with(genome, 60, _ => { calls += 1 }) fails bad
    and bad == BadLetter { name: "odd".bytes, position: 2 }
  expect calls == 0

  expect write(genome, grants.fake_folder(), "out.fa") fails BadLetter { position: 2, .. }
  expect Fs.files.is_empty() and Fs.changes_tried == 0
}

test "a genome that's refused leaves the file that it would have replaced" {
  Fs.write_file("out.fa", ">a\nACGT\n")
  genome = genome_with("b", twobit.pack("AC.GT"))
  expect write(genome, grants.fake_folder(), "out.fa") fails BadLetter(bad)
    and bad == BadLetter { name: "b".bytes, position: 2 }
  expect io.read("out.fa") == ">a\nACGT\n"
}

expect "{BadLetter { name: "odd".bytes, position: 2 }}"
  == "FASTA can't hold the letter at position 2 of odd"

test "just the letters that reading keeps can be written, wherever they are" {
  set_time_limit(120s)
  position = each(0, part_size - 1, part_size + 5)
  for byte in every_byte {
    var letters = List.filled(position + 1, u8('A'))
    letters[position] = byte
    genome = genome_with("a", twobit.pack(letters))
    if fasta_model.is_letter(byte) {
      expect from_fasta(written(genome, 0)) == genome
    } else {
      expect written(genome, 0) fails bad and bad.position == position
    }
  }
}

test "FASTA that's written reads back as the same genome" (sample: SampleGenome, width: u8) {
  var records = sample.records()
  for edit record in records { record.letters.retain(byte => fasta_model.is_letter(byte)) }
  genome = genome_of(records)
  write(genome, grants.fake_folder(), "out.fa", width)
  expect io.read("out.fa") == fasta_model.write(records, width)
  expect read(io.open("out.fa")) == genome
}
