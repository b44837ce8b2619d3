import codec
import crc
import random
import system { FakeDisk }
import tasks
import ./fasta
import ./tests/model
import ./tests/sample_genomes {
  SampleGenome, genome_of, genome_with, long_toy, short_toy, three, three_as_fasta,
}
import ./tests/samples { Cut, between, every_byte, genome_like }
import ./twobit { pack }

with Fs, Disk, FileInfo, FileControl = FakeDisk.new()

fn saved(genome: Genome) -> List<u8> {
  save(genome, grants.fake_folder(), "saved")
  io.read("saved")
}

// A separate program made this from the layout alone. It has the header, the index's three
// entries, their checksum and the two blocks. Files that users have saved depend on it.
const three_as_hex = """
  74776f6269740001e6000000000000007200000000000000414d69df
  04000000000000006368723109000000000000006669727374206f6e6516000000000000001c000000612f778e
  0500000000000000656d70747900000000000000000000000000000000
  04000000000000006368724d04000000000000006d69746f070000000000000038000000362451bb
  77f4e25c
  8adf021c0a0500006181088083313000000000004e80048009000c00
  040000000000000061800480060007002a800480050006002d80048004000500
  528004800200030055800480060007005980048003000400
  """

const three_as_file: List<u8> = codec.from_hex(three_as_hex.replace("\n", "")) else panic("not hex")

test "a genome is saved in the layout that docs/layout.md gives" {
  expect saved(three()) == three_as_file
}

// It has a run of n across the boundary between two blocks.
fn straddling_text() -> List<u8> {
  var text = copy "ACGT".repeat(20_000).bytes
  text[32_760..32_780].fill('n')
  text
}

test "equal genomes give identical files, however they were made" {
  text = straddling_text()
  joined = twobit.join(text.chunks(1000).map(piece => pack(piece)))
  expect saved(genome_with("a", joined)) == saved(genome_with("a", pack(text)))
}

test "a file is within 1% of its genome's packed size" {
  var rng = random.new(1)
  sequence = pack(genome_like(1_000_000, 600, 1000, edit rng))
  expect saved(genome_with("a", sequence)).size <= sequence.storage().total() * 101 / 100
}

// Its file takes several writes.
fn larger_genome() -> Genome { genome_with("a", pack("ACGTn".repeat(100_000))) }

test "a power cut leaves the old file or the new one" {
  set_time_limit(120s)
  genome = larger_genome()
  new_file = saved(genome)
  old_file = saved(three())
  Disk.power_loss_after = each(0..16)
  was_saved = {
    save(genome, grants.fake_folder(), "saved")
    true
  } catch _ {
    false
  }

  Disk.restart(each(0..4))
  found = io.read("saved")
  expect found == new_file or (found == old_file and not was_saved)
}

test "a save to a full disk fails, and leaves just the old file" {
  old_file = saved(three())
  Disk.free_bytes = each(0, 100, 100_000)
  expect save(larger_genome(), grants.fake_folder(), "saved") fails io.Error { reason: :full, .. }
  expect io.read("saved") == old_file and Fs.files.size == 1
}

fn opened(bytes: [u8]) -> GenomeFile {
  Fs.write_file("opened", bytes)
  open(io.open("opened"))
}

test "an open file lists its sequences" {
  expect opened(three_as_file).list() == three().list()
  expect opened(saved(Genome())).list() == []
}

test "an index can end on either side of a page's end" {
  genome = genome_with("a", pack("ACGT"), "x".repeat(each(1, 2) * 65_536 - 33 + each(-1, 0, 1)))
  expect opened(saved(genome)).list() == genome.list()
}

test "a file that's cut short or lengthened is refused on opening" {
  for size in 0..three_as_file.size {
    expect opened(three_as_file[..size]) fails Damaged(reason)
      and reason == if size < 8 { :other_kind } else { :wrong_size }
  }

  expect opened(three_as_file + [0]) fails Damaged.wrong_size
  expect opened(three_as_file + three_as_file) fails Damaged.wrong_size
}

test "a file of another kind is told apart from one that can't be read" {
  expect opened(three_as_fasta) fails Damaged.other_kind

  _ = saved(three())
  file = io.open("saved")
  Disk.read_at.answer_next(:failed(:other))
  expect open(file) fails io.Error { reason: :other, .. }
}

test "a genome with no sequences is just a header, and a later version is another kind of file" {
  var bytes = saved(Genome())
  expect bytes.size == 28 and bytes[7] == 1
  expect opened(bytes).load() == Genome()

  bytes[7] = 2
  expect opened(bytes) fails Damaged.other_kind
}

expect "{Damaged.other_kind}" == "the file isn't a saved genome"

// An entry of an index, for a sequence whose blocks are these bytes.
fn forged_entry(name: [u8], description: [u8], size: u64, blocks: [List<u8>]) -> List<u8> {
  var entry = List<u8>()
  for text in [name, description] {
    entry.put_le64(u64(text.size))
    entry.extend(text)
  }

  entry.put_le64(size)
  for block in blocks {
    entry.put_le32(u32(block.size))
    entry.put_le32(crc.crc32c(0, block))
  }

  entry
}

// A file whose size and checksums are right, whatever its one page of index says.
fn forged_file(index: [u8], blocks: [u8]) -> List<u8> {
  var bytes = copy three_as_file[..8]
  bytes.put_le64(u64(32 + index.size + blocks.size))
  bytes.put_le64(u64(index.size))
  checksum = crc.crc32c(0, bytes)
  bytes.put_le32(checksum)
  bytes.extend(index)
  bytes.put_le32(crc.crc32c(checksum, index))
  bytes + blocks
}

test "a forged index is refused on opening" {
  block = List.filled(8, u8(0))
  good = forged_entry("a", "", 4, [block])
  expect opened(forged_file(good, block)).list()
    == [Listing { name: "a".bytes, description: [], size: 4 }]

  for index in [
    good + forged_entry("a", "again", 0, []),
    forged_entry("", "", 4, [block]),
    forged_entry("a b", "", 4, [block]),
    forged_entry("a", "b\n>c", 4, [block]),
    forged_entry("a", "", 33, [block]),
    forged_entry("a", "", 1 << 56, [block]),
    forged_entry("a", "", u64.max_value(), [block]),
    forged_entry("a", "", 0, []),
    forged_entry("a", "", 4, [block + block]),
    good + [0],
    good[..good.size - 1].list(),
    List.filled(8, u8(0x7f)) + good[8..],
  ] {
    expect opened(forged_file(index, block)) fails Damaged.bad_index
  }

  too_large = List.filled(2 << 20, u8(0))
  expect opened(
    forged_file(forged_entry("a", "", 4, [too_large]), too_large)
  ) fails Damaged.bad_index
}

test "a region is fetched by name from either strand, as text or packed" {
  (name, start, end, strand, text) = each(
    ("chr1", 7, 14, Strand.forward, "gtNNNag"),
    ("chr1", 7, 14, Strand.opposite, "ctNNNac"),
    ("chrM", 0, 7, Strand.opposite, "u*-RYGT"),
    ("chrM", 7, 7, Strand.opposite, ""),
    ("empty", 0, 0, Strand.forward, ""),
  )

  file = opened(three_as_file)
  expect file.letters(name, start, end, strand) == text
  expect file.extract(name, start, end, strand) == pack(text)
}

test "a bad region and an unknown name are refused, each in its own way" {
  file = opened(three_as_file)
  (start, end) = each((20, 23), (-1, 2), (3, 2), (23, 23), (Int.min_value(), Int.max_value()))
  expect file.letters("chr1", start, end) fails BadRegion { start, end, size: 22 }
  expect file.extract("chr1", start, end, :opposite) fails BadRegion { start, end, size: 22 }
  expect file.letters("Chr1", start, end) fails UnknownName(unknown) and unknown.name == "Chr1"
  expect file.extract("Chr1", 0, 0) fails UnknownName { .. }
  expect file.load_sequence("Chr1") fails UnknownName { .. }
}

test "a region may end at its sequence's end, and one that goes past that is never trimmed" {
  file = opened(three_as_file)
  expect file.letters("chr1", 20, 22) == "cc" and file.extract("chr1", 20, 22) == pack("cc")

  (start, end) = each((20, 24), (0, 44), (5, 100_000))
  strand = each(Strand.all)
  expect file.letters("chr1", start, end, strand) fails BadRegion { start, end, size: 22 }
  expect file.extract("chr1", start, end, strand) fails BadRegion { start, end, size: 22 }
}

expect "{UnknownName { name: "Chr1".bytes }}" == "no sequence is named Chr1"

test "a genome loads as it was saved, whatever bytes its letters are" {
  genome =
    each(Genome(), three(), genome_with("odd", pack("AC\nGT")), genome_with("a", pack(every_byte)))
  expect opened(saved(genome)).load() == genome
}

test "a genome whose names were switched is saved under the new ones" {
  Fs.write_file("long.fa", long_toy)
  Fs.write_file("short.fa", short_toy)
  var genome = fasta.read(io.open("long.fa"))
  genome.switch_names(:short)

  file = opened(saved(genome))
  expect file.letters("1", 2, 7) == "ATGGC" and file.letters("1", 2, 7, :opposite) == "GCCAT"
  expect file.letters("chr1", 2, 7) fails UnknownName { .. }
  expect saved(genome) == saved(fasta.read(io.open("short.fa")))
}

test "a run across two blocks is fetched whole, and loads with the same storage" {
  sequence = pack(straddling_text())
  file = opened(saved(genome_with("a", sequence)))
  expect file.letters("a", 32_756, 32_784) == "ACGT{"n".repeat(20)}ACGT"
  expect file.load_sequence("a") == sequence
  expect file.load_sequence("a").storage() == sequence.storage()
}

test "a gap and the block after it are saved, fetched across their boundary and loaded" {
  bytes = saved(genome_with("g", pack("N".repeat(32_768) + "nnRyACgt")))
  expect bytes.size == 8317

  file = opened(bytes)
  expect file.letters("g", 32_766, 32_776) == "NNnnRyACgt"
  expect file.letters("g", 32_766, 32_776, :opposite) == "acGTrYnnNN"
  expect file.load_sequence("g").storage() == twobit.Storage { bases: 8200, runs: 16, bitmaps: 8 }
}

test "what's fetched matches what was saved" (
  sample: SampleGenome,
  a: Cut,
  b: Cut,
  strand: Strand,
) {
  records = sample.records()
  file = opened(saved(genome_of(records)))
  expect file.load() == genome_of(records)
  for record in records {
    (start, end) = between(a, b, record.letters.size)
    expected = model.region(record.letters, start, end, strand)
    expect file.letters(record.name, start, end, strand) == expected
    expect file.extract(record.name, start, end, strand) == pack(expected)
    expect file.load_sequence(record.name) == pack(record.letters)
  }
}

test "sequences and regions are read across the ends of batches" {
  set_time_limit(120s)
  var rng = random.new(2), genome = Genome()
  for index in 0..1000 {
    genome.add("{index}", pack(genome_like(rng.below(1500), 600, 4, edit rng)))
  }

  noise = rng.bytes(3 * block_size + 9)  // Each of its blocks is nearly a batch.
  long = twobit.join(List.filled(50, pack(genome_like(3 * block_size + 1, 600, 40, edit rng))))
  genome.add("noise", pack(noise))
  genome.add("long", long)
  file = opened(saved(genome))
  expect file.load() == genome
  expect file.letters("noise", 5, noise.size - 3) == noise[5..noise.size - 3]
  expect file.extract("long", 77, long.size - 99, :opposite)
    == long.extract(77, long.size - 99, :opposite)
}

test "opening reads just the index, and a fetch reads just its blocks" {
  bytes = saved(genome_with("a", pack("ACGT".repeat(25 * block_size))))
  read_before = bytes_read()
  file = opened(bytes)
  expect bytes_read() - read_before < 1000
  expect file.letters("a", 7 * block_size - 2, 7 * block_size + 2) == "GTAC"
  expect 0 < bytes_read() - read_before - 2 * block_size / 4 < 1000
}

fn bytes_read() -> Int {
  Disk.read_at.calls.sum(call => if call.result is :ok(size) { size } else { 0 })
}

test "with any one byte changed, loading is refused, and other calls are right or refused" {
  set_time_limit(120s)
  flipped: u8 = each(0x01, 0x02, 0x04, 0x08, 0x10, 0x20, 0x40, 0x80, 0xff)
  for at in 0..three_as_file.size {
    var bytes = copy three_as_file
    bytes[at] ^= flipped
    file = opened(bytes) catch Damaged(_) { continue }
    expect file.load() fails Damaged.bad_block
    expect file.list() == three().list()

    // The last 56 bytes are chrM's block, and the only other one is chr1's.
    if at < bytes.size - 56 {
      expect file.letters("chr1", 7, 14) fails Damaged.bad_block
      expect file.load_sequence("chrM") == pack("ACRY-*u")
    } else {
      expect file.letters("chr1", 7, 14) == "gtNNNag"
      expect file.load_sequence("chrM") fails Damaged.bad_block
    }
  }
}

fn loaded(bytes: [u8]) -> Genome { opened(bytes).load() }

fn short_reads(count: Size) -> Genome {
  var rng = random.new(3), genome = Genome()
  for index in 0..count {
    genome.add("read_{index}", pack(List.filled_by(22, _ => "ACGT"[rng.below(4)])))
  }

  genome
}

test "short reads load as they were saved, and are refused with any one byte changed" {
  set_time_limit(120s)
  whole = saved(short_reads(100))
  expect loaded(whole) == short_reads(100)

  flipped: u8 = each(0x01, 0x80, 0xff)
  for at in 0..whole.size {
    var bytes = copy whole
    bytes[at] ^= flipped
    expect loaded(bytes) fails Damaged(_)
  }
}

test "a loaded genome finds each name, and changing it leaves the open file alone" {
  var original = short_reads(1000)
  original.add("chr1", pack("ACgtN"), "first one")
  file = opened(saved(original))
  var genome = file.load()
  expect original.list().all(one => genome.get(one.name) == original.get(one.name))

  expect genome.add("read_7", pack("TT")) fails genomes.BadLabel.used_name
  genome.add("chr2", pack("TT"))
  genome.switch_names(:short)
  expect genome.get("1") == pack("ACgtN") and genome.get("2") == pack("TT")
  expect file.list() == original.list() and file.load() == original
}

test "a changed byte is seen in any page of a long index, and in any block" {
  set_time_limit(120s)
  genome = genome_with("a", pack(straddling_text()), "x".repeat(140_000))
  whole = saved(genome)
  for at in reverse 0..whole.size by 997 {
    var bytes = copy whole
    bytes[at] ^= 1
    expect loaded(bytes) fails Damaged(_)
  }
}

test "blocks that have changed places are refused" {
  var bytes = saved(genome_with("a", pack("A".repeat(block_size) + "C".repeat(block_size))))
  bytes[bytes.size - block_size / 2..].reverse()
  expect opened(bytes).letters("a", 0, 4) fails Damaged.bad_block
}

test "an open file never gives the letters of a file that takes its place" {
  other = saved(genome_with("a", pack("CCCC")))
  _ = saved(genome_with("a", pack("GGGG")))
  file = open(io.open("saved"))
  in_place = io.open_to_write("saved")
  _ = saved(genome_with("a", pack("TTTT")))
  expect file.letters("a", 0, 4) == "GGGG"

  in_place.write_at(0, other)
  expect file.letters("a", 0, 4) fails Damaged.bad_block
  in_place.resize(other.size - 1)
  expect file.letters("a", 0, 4) fails Damaged.wrong_size
}

test "a disk that fails after opening isn't called damage" {
  file = opened(three_as_file)
  Disk.read_at.answer_next(:failed(:other))
  expect file.letters("chr1", 7, 14) fails io.Error { reason: :other, .. }
  expect file.letters("chr1", 7, 14) == "gtNNNag"
}

test "tasks that save and load at once each see one whole genome" {
  genomes: List<Genome> = [three(), genome_with("a", pack("ACGTn".repeat(100)))]
  _ = saved(three())
  simulate(only: [], () => {
    _ = tasks.map([0, 1, 1], index => {
      file = open(io.open("saved"))
      save(genomes[index], grants.fake_folder(), "saved")
      expect genomes.has(file.load()) and genomes.has(open(io.open("saved")).load())
    })
  })
}

test "a forged block in a form that packing never makes gives an ordinary sequence" {
  codes: List<u8> = [0b1110_0100, 0xff, 0, 0, 0, 0, 0, 0]  // ACTG, and codes past the end.
  (records, text) = each(
    ("", "ACTG"),
    ("4e80048001000300", "ANNG"),  // The codes under the N aren't 0.
    ("618108800f00000000000080", "actg"),  // It's a bitmap, though one run is smaller.
    ("6180008043800480000002006e80048001000900", "Cnnn"),  // Records overlap.
  )

  block = codes + (codec.from_hex(records) else panic("not hex"))
  file = opened(forged_file(forged_entry("a", "", 4, [block]), block))
  expect file.load_sequence("a") == pack(text)
  expect file.load_sequence("a").storage() == model.storage(text)
  expect saved(file.load()) == saved(genome_with("a", pack(text)))
}

test "any forged file is refused, or behaves as the genome that it loads as" (seed: u32) {
  var rng = random.new(seed)
  for _ in 0..20 {
    var blocks = ["ttATGGCgtNNNagCATTAAcc", "ACRY-*u"].map(text => pack(text).block_to_save(0))
    edit block = blocks[rng.below(2)]
    block[rng.below(block.size)] = u8(rng.below(256))
    var index = forged_entry("a", "one", 22, blocks[..1]) + forged_entry("b", "", 7, blocks[1..])
    if rng.below(2) == 0 { index[rng.below(index.size)] = u8(rng.below(256)) }

    file = opened(forged_file(index, blocks[0] + blocks[1])) catch Damaged(_) { continue }
    genome = file.load() catch Damaged(_) { continue }
    expect file.list() == genome.list()
    for one in genome.list() {
      text = file.letters(one.name, 0, one.size)
      expect genome.get(one.name) == pack(text)
      half = one.size / 2
      expect file.extract(one.name, half, one.size, :opposite) == pack(model.opposite(text[half..]))
    }
  }
}

test "a forged header's size for the index isn't trusted with memory" {
  var bytes = three_as_file + List.filled(100_000, u8(0))
  bytes.store_le64(8, u64(bytes.size))
  bytes.store_le64(16, each(u64(1) << 40, u64(1) << 56, u64.max_value()))
  bytes.store_le32(24, crc.crc32c(0, bytes[..24]))
  expect opened(bytes) fails Damaged.bad_index
}
