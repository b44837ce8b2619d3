# twobit
A Stet package that keeps DNA at four letters per byte, and cuts, joins and reverses pieces without losing unknown stretches or lowercase markings. Add it to a program with `stet add PATH/TO/twobit dna/twobit`.

```stet
import dna/twobit

fn main() {
  contig = twobit.pack("ttATGGCgtNNNagCATTAAcc")
  Console.print("{contig.extract(7, 14)}")             // gtNNNag
  Console.print("{contig.extract(7, 14, :opposite)}")  // ctNNNac

  gene = twobit.join([contig.extract(2, 7), contig.extract(14, 20)])
  Console.print("{gene} {gene.opposite()}")            // ATGGCCATTAA TTAATGGCCAT
}
```

demo/main.stet goes on to pack a FASTA record a line at a time and splice a gene. Build and run it with `stet build demo/main.stet -o tmp/demo && tmp/demo`.

| Call | What it does |
|-|-|
| `pack(text)` | Packs a text or bytes into a `Sequence` |
| `sequence.size`, `letter(at)` | The number of letters, and one of them, or none |
| `unpack()`, `letters(start, end, strand)` | The text of the whole or of a region, as bytes. A sequence also prints as its text, with U+FFFD for bytes that aren't UTF-8 |
| `extract(start, end, strand)` | A region, still packed |
| `opposite()` | The whole opposite strand, still packed |
| `join(pieces)` | The pieces, one after another |
| `Builder()`, with `add_text(text)`, `add(sequence, strand)`, `add_region(sequence, start, end, strand)` and `finish()` | Joins pieces as they come. Use it to pack a genome without holding its text, or to join many regions |
| `storage()` | The bytes used for bases, runs and bitmaps |

- Positions count from 0 along the forward strand, whichever strand is read, and `end` is left out, as in a BED file. A region that isn't inside the sequence fails with `BadRegion`.
- `strand` is `:forward`, which is the default, or `:opposite`. The opposite strand also exchanges the ambiguity codes R and Y, K and M, B and V, and D and H. Other letters, such as N and U, stay as they are.
- Every byte counts as a letter, so leave out headers and line breaks.
- Two sequences are `==` if their texts are.

## How it's stored
Each block of 32,768 letters has two bits for each letter, a record of where its lowercase is, and one for each other letter that it holds, such as N. Each record is runs, at 4 bytes a run, or a bitmap, at a bit a letter rounded up to 8 bytes, whichever is smaller. Cutting and joining make that choice again. Text that isn't mostly A, C, G and T is still kept exactly, but may take more room than it did.

A `Sequence` is 48 bytes. A read of up to 152 uppercase bases fits inside those, and anything else takes one allocation.

## Speed
These are for a day's work on a made-up genome of 3.1 billion letters that's masked like a human's, on a shared Xeon server with four cores and AVX-512. Times there vary by a fifth from one hour to the next.

| Job | Time |
|-|-|
| Pack 24 chromosomes from lines of 60 | 0.9 s |
| Read 10 million random regions of 100 to 300 letters | 2.2 s |
| Extract 2 million more | 0.5 s |
| Look up 10 million random letters | 1.0 s |
| Join 250,000 transcripts from 10 exons each, and unpack them | 0.7 s |
| Take each chromosome's opposite strand | 0.15 s |
| Cut each into pieces of a million letters, and join those | 0.5 s |
| Rebuild each with a change every 700 letters | 0.8 s |
| Unpack each | 0.35 s |
| Pack and keep 10 million reads of 150 letters | 0.35 s |
| Take each read's opposite strand, and unpack it | 0.4 s |
| In all | 8.0 s |

That's 9.4 s on one core, or about 10 s without AVX-512. It peaks at 1.3 GB, of which the genome is 0.8 GB. Random regions and letters mostly wait for memory.

Packing, unpacking, extracting, reversing or joining 262,144 letters or more is shared among the cores, and `STET_CORES=1` turns that off. A `Builder` uses one core.

To time your own machine, run `stet build bench/day.stet -o tmp/day && tmp/day 100`. bench/main.stet times one long sequence, which can also be plain or noisy.

## What's proved, and what's tested
**Proved,** for every text and every way of making a sequence, including the shortcuts for short ones and the work that's shared among cores. The claims are on the calls in twobit.stet and in proved.stet, and src/plain.stet has the definitions that they use.
- `unpack`, `letter`, `letters` and `extract` give exactly the letters that were packed, including case and unknown letters, and `size` is their number. A sequence prints as those letters.
- The opposite strand reads backward, with A exchanged for T, C for G and the ambiguity codes as above, and each letter keeps its case. Taking it twice gives an equal sequence.
- `join` and a `Builder` give their pieces' letters in order, with nothing lost or added.
- A region is refused exactly when it isn't inside the sequence or ends before it starts. The `BadRegion` has the region and the sequence's size, and a refused region leaves a builder as it was.
- Two sequences are `==` exactly when their texts are.
- A sequence's bytes and directory are just those that src/format.stet gives for its text. So each stored record is runs if that's no larger than a bitmap, and otherwise a bitmap. `storage()` gives a quarter of a byte for each letter, rounded up to 8 bytes, and the smaller size of each record, with its runs counted from the text.
- Each of the calls in the table above ends, and none panics, apart from the check below.

The proofs are about the source, and trust Stet's compiler and standard library. They don't cover running out of memory.

A program that imports the package can use `must terminate`, `must only panic explicitly` and `claim never panics`, though a function that calls `join` has the check below to answer for. Stet rejects `must not panic` there, since that line doesn't use the package's claims.

**Checked at run time:** `join` panics if its pieces have more than 2^56 letters in all. It's proved not to panic otherwise.

**Only tested:**
- The memory that a sequence holds. A test finds the room in its list, which may be up to 5% and 64 bytes more than its letters and headers need. test/memory.sh measures a process that keeps many, from short reads to chromosomes.
- How a `BadRegion` prints, and the sum in `storage().total()`.
- That a program with `must terminate` can make every call (slow/importer.sh, which the gate doesn't run).
- The machine code. test/genome.sh and test/day.sh run the real vector instructions and several cores on hundreds of millions of letters, and slow/large_genome.sh on 4.4 billion.

The tests also compare the package with a second plain version (tests/model.tests). A test sees that packing a short read and extracting a short region take their shortcuts. Nothing checks the other shortcuts' use, or the package's speed.
