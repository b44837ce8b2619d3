# twobit
A Stet package that keeps DNA at four letters per byte, and cuts, joins and reverses pieces without losing unknown stretches or lowercase markings. Add it to a program with `stet add PATH/TO/twobit dna/twobit`.

```stet
import dna/twobit

fn main() {
  contig = twobit.pack("ttATGGCgtNNNagCATTAAcc")
  Console.print("{contig.extract(7, 14)}")             // gtNNNag
  Console.print("{contig.extract(7, 14, :opposite)}")  // ctNNNac

  gene = twobit.join([contig.extract(2, 7), contig.extract(14, 20)])
  Console.print("{gene} {gene.opposite()}")            // ATGGCCATTAA TTAATGGCCAT
}
```

demo/main.stet goes on to pack a FASTA record a line at a time and splice a gene. Build and run it with `stet build demo/main.stet -o tmp/demo && tmp/demo`.

| Call | What it does |
|-|-|
| `pack(text)` | Packs a text or bytes into a `Sequence` |
| `sequence.size`, `letter(at)` | The number of letters, and one of them, or none |
| `unpack()`, `letters(start, end, strand)` | The text of the whole or of a region, as bytes. A sequence also prints as its text |
| `extract(start, end, strand)` | A region, still packed |
| `opposite()` | The whole opposite strand, still packed |
| `join(pieces)` | The pieces, one after another |
| `Builder()`, with `add_text(text)`, `add(sequence, strand)`, `add_region(sequence, start, end, strand)` and `finish()` | Joins pieces as they come. Use it to pack a genome without holding its text, or to join many regions |
| `storage()` | The bytes used for bases, runs and bitmaps |

- Positions count from 0 along the forward strand, whichever strand is read, and `end` is left out, as in a BED file. A region that isn't inside the sequence fails with `BadRegion`.
- `strand` is `:forward`, which is the default, or `:opposite`. The opposite strand also exchanges the ambiguity codes R and Y, K and M, B and V, and D and H. Other letters, such as N and U, stay as they are.
- Every byte counts as a letter, so leave out headers and line breaks.
- Two sequences are `==` if their texts are.

## How it's stored
Each block of 32,768 letters has two bits for each letter, a record of where its lowercase is, and one for each other letter that it holds, such as N. Each record is runs, at 4 bytes a run, or a bitmap, at a bit a letter, whichever is smaller. Cutting and joining make that choice again. Text that isn't mostly A, C, G and T is still kept exactly, but may take more room than it did.

## Speed
These are for one core of a Xeon server with AVX-512, on 4.4 billion made-up letters that are masked like a human genome. They packed into 1.13 GB.

| Job | Time |
|-|-|
| Copying the plain text, to compare | 1.8 s |
| `pack`, or by lines of 60 | 2.0 s, or 2.7 s |
| `unpack` | 2.1 s |
| `opposite` | 0.8 s |
| `extract` or `join` of nearly all of it, shifted | 0.5 s |
| A region of 150 letters, chosen at random | 0.5 to 0.7 µs |

To time your own machine on 500 million letters, run `stet build bench/main.stet -o tmp/bench && tmp/bench 500 masked`.

## What's proved, and what's tested
**Proved,** for calls that return:
- A region is refused exactly when it isn't inside the sequence or ends before it starts, and a refused region leaves a builder as it was.
- A record that's kept as runs is never larger than its bitmap would be, and one that's kept as a bitmap is smaller than the runs that were counted in it. Counting them is only tested.
- Four bases that are packed into a byte each keep their own code. Reversing a word of 32 bases gives their complements in reverse order, and doing it twice restores the word.
- Taking any letter's complement twice restores it. Which letters are exchanged is only tested.

**Only tested,** against a plain version that works on text (tests/model.tests): that regions of either strand and joins match the original text exactly, that taking the opposite strand of a whole sequence twice restores it, that equal texts give equal sequences, and the bytes that a sequence takes. test/genome.sh runs the real vector instructions on 250 million letters, and slow/large_genome.sh on 4.4 billion.

**Checked at run time:** the indexes and sums that the compiler couldn't prove safe. A bug there panics.
