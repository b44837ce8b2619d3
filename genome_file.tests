import codec
import random
import system { FakeDisk }
import ./tests/sample_genomes { three }
import ./tests/samples { genome_like }
import ./twobit { Sequence, pack }

with Fs, Disk, FileInfo, FileControl = FakeDisk.new()

fn saved(genome: Genome) -> List<u8> {
  save(genome, grants.fake_folder(), "saved")
  io.read("saved")
}

fn genome_with(name: Str, sequence: Sequence) -> Genome {
  var genome = Genome()
  genome.add(name, sequence)
  genome
}

// A separate program made this from the layout alone. It has the header, the index's three
// entries, their checksum and the two blocks. Files that users have saved depend on it.
const three_as_hex = """
  74776f6269740001e6000000000000007200000000000000414d69df
  04000000000000006368723109000000000000006669727374206f6e6516000000000000001c000000612f778e
  0500000000000000656d70747900000000000000000000000000000000
  04000000000000006368724d04000000000000006d69746f070000000000000038000000362451bb
  77f4e25c
  8adf021c0a0500006181088083313000000000004e80048009000c00
  040000000000000061800480060007002a800480050006002d80048004000500
  528004800200030055800480060007005980048003000400
  """

const three_as_file: List<u8> = codec.from_hex(three_as_hex.replace("\n", "")) else panic("not hex")

test "a genome is saved in the layout that the README gives" {
  expect saved(three()) == three_as_file
}

// It has a run of n across the boundary between two blocks.
fn straddling_text() -> List<u8> {
  var text = copy "ACGT".repeat(20_000).bytes
  text[32_760..32_780].fill('n')
  text
}

test "equal genomes give identical files, however they were made" {
  text = straddling_text()
  joined = twobit.join(text.chunks(1000).map(piece => pack(piece)))
  expect saved(genome_with("a", joined)) == saved(genome_with("a", pack(text)))
}

test "a file is within 1% of its genome's packed size" {
  var rng = random.new(1)
  sequence = pack(genome_like(1_000_000, 600, 1000, edit rng))
  expect saved(genome_with("a", sequence)).size <= sequence.storage().total() * 101 / 100
}

// Its file takes several writes.
fn larger_genome() -> Genome { genome_with("a", pack("ACGTn".repeat(100_000))) }

test "a power cut leaves the old file or the new one" {
  set_time_limit(120s)
  genome = larger_genome()
  new_file = saved(genome)
  old_file = saved(three())
  Disk.power_loss_after = each(0..16)
  was_saved = {
    save(genome, grants.fake_folder(), "saved")
    true
  } catch _ {
    false
  }

  Disk.restart(each(0..4))
  found = io.read("saved")
  expect found == new_file or (found == old_file and not was_saved)
}

test "a save to a full disk fails, and leaves just the old file" {
  old_file = saved(three())
  Disk.free_bytes = each(0, 100, 100_000)
  expect save(larger_genome(), grants.fake_folder(), "saved") fails io.Error { reason: :full, .. }
  expect io.read("saved") == old_file and Fs.files.size == 1
}
