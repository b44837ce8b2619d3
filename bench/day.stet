// Times a day's work on a made-up genome that's like a human's, as an ordinary caller would do it.
// Its argument is the size of the day, as a percentage: 100 is 3.1 billion letters.
//
// Making up the input isn't timed. Each job prints a digest of its answers, so that two builds can
// be compared.

import random { Rng }
import twobit { Builder, Sequence, Strand }

// In millions of letters.
const chromosome_sizes: [Int; 24] = [
  250, 243, 198, 191, 182, 171, 159, 146, 141, 135, 135, 133, 115, 107, 102, 90, 83, 80, 59, 64, 50,
  51, 156, 59,
]

// Input is made this many items at a time, so that it adds little to the memory that's used.
const batch_size = 10_000

const read_size = 150
const bases: [u8; 4] = ['A', 'C', 'G', 'T']

type Job { name: Text, spent: Duration = 0s, digest: u64 = 0 }

fn Job.time<T: Owned, E>(edit self, work: fn() -> T fails E) -> T fails E {
  start = Clock.monotonic()
  answer = work()
  @spent += Clock.monotonic() - start
  answer
}

fn Job.note(edit self, answer: u64) { @digest = @digest *% 1_000_003 +% answer }

// Prints the job's line, and returns its time.
fn Job.report(self) -> Duration {
  Console.print("{@name.pad_end(24)}{seconds(@spent)}  {@digest.hex(16)}")
  @spent
}

fn seconds(time: Duration) -> Text { "{time.float_seconds().to_fixed(3).pad_start(8)} s" }

// Looks at both ends and the middle of a text, which takes little time beside making it.
fn glance(text: [u8]) -> u64 {
  text.load_le64(0) +% text.load_le64(text.size / 2) *% 3 +% text.load_le64(text.size - 8) *% 5
}

fn digest_of(text: [u8]) -> u64 {
  var digest = u64(text.size)
  for i in 0..text.size / 8 { digest = digest.rotate_left(7) +% text.load_le64(8 * i) }
  digest
}

// Looks at a sequence's size and a spread of its letters.
fn sample_of(sequence: Sequence) -> u64 {
  var digest = u64(sequence.size)
  for at in 0..sequence.size by 9973 { digest = digest *% 31 +% u64(sequence.letter(at) else 0) }
  digest
}

simd fn random_bases(size: Size, edit rng: Rng) -> List<u8> {
  var text = rng.bytes(size)
  for edit letter in text { letter = bases[Int(letter % 4)] }
  text
}

// Most stretches are short and a few are long, and they average 300 letters.
fn stretch_size(edit rng: Rng) -> Size {
  1 + (-300.0 * (1.0 - rng.float()).ln()).to_int_clamped(0, 100_000)
}

fn chromosome_text(size: Size, edit rng: Rng) -> List<u8> {
  var text = random_bases(size, edit rng), at = 0
  while at < size {
    edit repeat = text[at..].first_items(stretch_size(edit rng))
    for edit letter in repeat { letter |= 0x20 }
    at += repeat.size + stretch_size(edit rng)
  }

  // Gaps of each order of size, from 100 letters to 3 million, are equally common.
  var unknown = size / 20
  while unknown > 0 {
    gap = min((100.0 * 30_000.0.pow(rng.float())).to_int_clamped(100, 3_000_000), unknown)
    text[rng.below(size - gap)..][..gap].fill('N')
    unknown -= gap
  }

  for _ in 0..size / 1_000_000 { text[rng.below(size)] = "RYKMSWBDHV"[rng.below(10)] }
  text
}

fn pack_genome(percent: Int, edit rng: Rng, edit job: Job) -> List<Sequence> {
  chromosome_sizes.map(millions => {
    text = chromosome_text(millions * 10_000 * percent, edit rng)
    chromosome = job.time(() => {
      var builder = Builder()
      for line in text.chunks(60) { builder.add_text(line) }
      builder.finish()
    })

    job.note(u64(chromosome.storage().total()))
    chromosome
  })
}

data Place { chromosome: Size, start: Int, end: Int, strand: Strand }

fn any_strand(edit rng: Rng) -> Strand {
  if rng.below(2) == 0 { :forward } else { :opposite }
}

// Chooses evenly among all of the genome's regions of `size` letters.
fn any_place(genome: [Sequence], size: Size, edit rng: Rng) -> Place {
  var start = rng.below(genome.sum(chromosome => chromosome.size - size)), chromosome = 0
  while start >= genome[chromosome].size - size {
    start -= genome[chromosome].size - size
    chromosome += 1
  }

  Place { chromosome, start, end: start + size, strand: any_strand(edit rng) }
}

// Times `look` on `count` regions of 100 to 300 letters.
fn visit_regions<E>(
  name: Str,
  genome: [Sequence],
  count: Int,
  edit rng: Rng,
  look: fn(Sequence, Place) -> u64 fails E,
) -> Duration fails E {
  var job = Job { name }
  for _ in 0..count / batch_size {
    places = List.filled_by(batch_size, _ => any_place(genome, rng.between(100, 300), edit rng))
    job.note(job.time(() => {
      var digest: u64 = 0
      for place in places { digest = digest +% look(genome[place.chromosome], place) }
      digest
    }))
  }

  job.report()
}

// Ten exons, with introns of up to 5,000 letters, in the order that their strand reads them.
fn any_exons(genome: [Sequence], edit rng: Rng) -> List<Place> {
  gene = any_place(genome, 53_000, edit rng)
  var at = gene.start
  var exons = List.filled_by(10, _ => {
    start = at + rng.between(80, 5000)
    at = start + rng.between(50, 300)
    Place { ..gene, start, end: at }
  })

  if gene.strand is :opposite { exons.reverse() }
  exons
}

fn splice_transcripts(genome: [Sequence], count: Int, edit rng: Rng) -> Duration {
  var job = Job { name: "join transcripts" }
  for _ in 0..count / 500 {
    genes = List.filled_by(500, _ => any_exons(genome, edit rng))
    job.note(job.time(() => {
      var digest: u64 = 0
      for exons in genes {
        pieces = exons.map(exon => {
          genome[exon.chromosome].extract(exon.start, exon.end, exon.strand)
        })

        digest = digest +% glance(twobit.join(pieces).unpack())
      }

      digest
    }))
  }

  job.report()
}

fn cut_and_join(chromosome: Sequence, edit rng: Rng) -> Sequence {
  var pieces = List<Sequence>(), at = 0
  while at < chromosome.size {
    end = min(at + rng.between(500_000, 1_500_000), chromosome.size)
    pieces.push(chromosome.extract(at, end))
    at = end
  }

  twobit.join(pieces)
}

// The letters from `start` to `end` give way to the first `size` of `letters`.
data Change { start: Int, end: Int, letters: [u8; 10], size: u8 }

fn any_changes(size: Size, edit rng: Rng) -> List<Change> {
  var changes = List<Change>(), start = rng.between(1, 1400)
  while start + 10 <= size {
    var letters = [u8(0); 10]
    for edit letter in letters { letter = "ACGT"[rng.below(4)] }
    end = start + rng.between(1, 10)
    changes.push(Change { start, end, letters, size: u8(rng.between(1, 10)) })
    start = end + rng.between(1, 1400)
  }

  changes
}

fn rebuild(chromosome: Sequence, changes: [Change]) -> Sequence {
  var builder = Builder(), at = 0
  for change in changes {
    builder.add_region(chromosome, at, change.start)
    builder.add_text(change.letters[..change.size])
    at = change.end
  }

  builder.add_region(chromosome, at, chromosome.size)
  builder.finish()
}

fn work_on_chromosomes(genome: [Sequence], edit rng: Rng) -> Duration {
  var opposites = Job { name: "opposite chromosomes" }, cuts = Job { name: "cut and join" }
  var rebuilds = Job { name: "rebuild with changes" }, unpacks = Job { name: "unpack chromosomes" }
  for chromosome in genome {
    opposites.note(sample_of(opposites.time(() => chromosome.opposite())))
    cuts.note(sample_of(cuts.time(() => cut_and_join(chromosome, edit rng))))
    changes = any_changes(chromosome.size, edit rng)
    rebuilds.note(sample_of(rebuilds.time(() => rebuild(chromosome, changes))))
    unpacks.note(digest_of(unpacks.time(() => chromosome.unpack())))
  }

  opposites.report() + cuts.report() + rebuilds.report() + unpacks.report()
}

fn work_on_reads(count: Int, edit rng: Rng) -> Duration {
  var packing = Job { name: "pack reads" }, reads = List<Sequence>()
  reads.reserve_exact(count)
  for _ in 0..count / batch_size {
    var text = random_bases(batch_size * read_size, edit rng)
    for index in 0..batch_size {
      if rng.below(20) > 0 { continue }
      for _ in 0..rng.between(1, 5) { text[index * read_size + rng.below(read_size)] = 'N' }
    }

    packing.time(() => {
      for letters in text.chunks(read_size) { reads.push(twobit.pack(letters)) }
    })
  }

  packing.note(u64(reads.sum(one => one.storage().total())))
  var reversing = Job { name: "opposite reads, as text" }
  reversing.note(reversing.time(() => {
    var digest: u64 = 0
    for one in reads { digest = digest +% glance(one.opposite().unpack()) }
    digest
  }))

  packing.report() + reversing.report()
}

fn main() -> u8 {
  [argument] = Env.args() else return usage()
  percent = argument.to_int() else return usage()
  if not (1 <= percent <= 1000) { return usage() }

  var rng = random.new(1), packing = Job { name: "pack lines" }
  genome = pack_genome(percent, edit rng, edit packing)
  var total = packing.report()
  total += visit_regions("read regions", genome, 100_000 * percent, edit rng, (source, place) => {
    glance(source.letters(place.start, place.end, place.strand))
  })

  total += visit_regions("extract regions", genome, 20_000 * percent, edit rng, (source, place) => {
    u64(source.extract(place.start, place.end, place.strand).size)
  })

  total += visit_regions(
    "look up letters",
    genome,
    100_000 * percent,
    edit rng,
    (source, place) => { u64(source.letter(place.start) else 0) },
  )

  total += splice_transcripts(genome, 2500 * percent, edit rng)
  total += work_on_chromosomes(genome, edit rng)
  total += work_on_reads(100_000 * percent, edit rng)

  // The genome is named here so that it's kept to the end of the day.
  Console.print("{"in all".pad_end(24)}{seconds(total)}  {genome.sum(each => each.size)} letters")
  0
}

fn usage() -> u8 {
  Log.line("usage: day PERCENT")
  2
}
