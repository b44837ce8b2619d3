# twobit
A Stet package that keeps DNA at four letters per byte, and cuts, joins and reverses pieces without losing unknown stretches or lowercase markings. It also reads and writes FASTA, and saves a genome in a file that regions can be fetched from. Add it to a program with `stet add PATH/TO/twobit dna/twobit`.

```stet
import dna/twobit

fn main() {
  contig = twobit.pack("ttATGGCgtNNNagCATTAAcc")
  Console.print("{contig.extract(7, 14)}")             // gtNNNag
  Console.print("{contig.extract(7, 14, :opposite)}")  // ctNNNac

  gene = twobit.join([contig.extract(2, 7), contig.extract(14, 20)])
  Console.print("{gene} {gene.opposite()}")            // ATGGCCATTAA TTAATGGCCAT
}
```

demo/main.stet goes on to pack a FASTA record a line at a time and splice a gene. Build and run it with `stet build demo/main.stet -o tmp/demo && tmp/demo`.

| Call | What it does |
|-|-|
| `pack(text)` | Packs a text or bytes into a `Sequence` |
| `sequence.size`, `letter(at)` | The number of letters, and one of them, or none |
| `unpack()`, `letters(start, end, strand)` | The text of the whole or of a region, as bytes. A sequence also prints as its text, with U+FFFD for bytes that aren't UTF-8 |
| `extract(start, end, strand)` | A region, still packed |
| `opposite()` | The whole opposite strand, still packed |
| `join(pieces)` | The pieces, one after another |
| `Builder()`, with `add_text(text)`, `add(sequence, strand)`, `add_region(sequence, start, end, strand)` and `finish()` | Joins pieces as they come. Use it to pack a genome without holding its text, or to join many regions |
| `storage()` | The bytes used for bases, runs and bitmaps |

- Positions count from 0 along the forward strand, whichever strand is read, and `end` is left out, as in a BED file. A region that isn't inside the sequence fails with `BadRegion`.
- `strand` is `:forward`, which is the default, or `:opposite`. The opposite strand also exchanges the ambiguity codes R and Y, K and M, B and V, and D and H. Other letters, such as N and U, stay as they are.
- Every byte counts as a letter, so leave out headers and line breaks.
- Two sequences are `==` if their texts are.

## Genomes and files
```stet
import grants
import io
import dna/twobit/fasta
import dna/twobit/genome_file

fn main() {
  genome = fasta.read(io.open("hg38.fa"))
  genome_file.save(genome, grants.writable("."), "hg38.genome")

  // A later run starts here.
  file = genome_file.open(io.open("hg38.genome"))
  Console.print("{file.extract("chr1", 1_000_000, 1_000_060, :opposite)}")
}
```

A program that calls `fasta.read`, `fasta.write` or anything in `genome_file` needs `may use files` below the package's entry in its package.stet, or `may use files.read` if it only reads. Other programs need no grant. The package only reaches the open files and the folders that it's handed. A new file is private to its owner unless the folder is `grants.writable(path, new_files: :default)`.

| Call | What it does |
|-|-|
| `genomes.Genome()`, with `add(name, sequence, description)` | Holds sequences in the order added. It fails with `BadLabel`, and changes nothing, if the name is empty, used, or has a space, tab, CR or LF, or if the description has a CR or LF |
| `genome.list()`, `get(name)` | Each sequence's name, description and size, and the sequence with exactly that name, or none |
| `genome.switch_names(style)` | Switches the chromosomes' names to `:short` (1, X, MT) or `:long` (chr1, chrX, chrM), in place. It fails with `NameClash`, and changes nothing, if two sequences would end up with one name |
| `fasta.read(file)`, or `fasta.Reader()` with `add(piece)` and `finish()` | Reads a file, or pieces that are cut anywhere. `BadFasta` has the first bad line's number and the reason |
| `fasta.write(genome, folder, name, width)`, `write_with(genome, width, add)` | Writes a file, or passes the text to a closure. Lines have 60 letters by default, and 0 means one line. `BadLetter` has the name and position of the first letter that FASTA can't hold, and nothing is written |
| `genome_file.save(genome, folder, name)` | Saves a genome, whatever bytes its letters are |
| `genome_file.open(file)`, and then `list()` | Reads a saved file's index |
| `letters(name, start, end, strand)`, `extract(name, start, end, strand)` | A region, as text or packed. It reads only the blocks that the region touches |
| `load_sequence(name)`, `load()` | One sequence, or the whole genome |

- Names and descriptions are bytes, since a FASTA file's needn't be UTF-8. A text can be passed for one, and `utf8_lossy()` makes one printable.
- In FASTA, lines end in LF or CR LF. A line that starts with ">" has a name up to its first space or tab, and then a description. Other lines may have A to Z, a to z, "-" and "*", and their spaces and tabs are skipped.
- If a file's size or modification time changes during `fasta.read`, that fails with an `io.Error` whose reason is `:busy`, or perhaps with `BadFasta` if it also has a bad line. Renaming it, deleting it or putting another file under its name isn't a change, and pipes and a `Reader`'s pieces aren't checked. A download that has stalled can't be told from a finished file, and a change that leaves both size and time alone isn't noticed.
- Saving or writing replaces a file whole or not at all. A save that reports a failure may still have replaced the file, whole.
- A saved genome's calls fail with `UnknownName`, `BadRegion`, `Damaged`, or `io.Error` if the file can't be read. Opening refuses a file that's cut short, lengthened or of another kind, or whose index is damaged. A damaged block is refused when it's read.
- Loading a genome that's too large for your memory may stop your program, whether its file is real or forged. To see the sizes first, call `list()` on the open file, which reads no letters.

### Switching names
A short name is one to four digits or capitals from A to Z, and a long name is "chr" and then a short name. `:long` puts "chr" before each short name, except that MT becomes chrM. `:short` takes it off each long name, except that chrM becomes MT. Every other name, such as chrUn_KI270302v1 or Chr1, stays as it is.

```stet
var genome = genome_file.open(io.open("hg38.genome")).load()
genome.switch_names(:short)
genome_file.save(genome, grants.writable("."), "hg38.genome")
```

Lookups still need the exact name, so a name that was replaced is unknown. A genome that has both 1 and chr1 is refused in either style, as is one with M and MT in the long style, or chrM and chrMT in the short. The `NameClash` has the two names, as `first` and `second`, and the `name` that they would share.

Switching there and back may change a name, as chrMT comes back as chrM, and M as MT. It may also be refused: chrMT and M become MT and M in the short style, and those clash in the long one.

### A saved file's layout
Numbers are little-endian, and checksums are CRC-32C.

| Part | Its bytes |
|-|-|
| Header | `twobit`, a 0 and the version, which is 1. Then the file's size and the index's size, 8 bytes each, and a checksum of those 24 bytes |
| Index | It's cut into pages of 65,536 bytes, apart from the last. Each is followed by a checksum of the header's 24 bytes and all pages so far, which the index's size leaves out. An empty index has no pages |
| Blocks | Each sequence's blocks of 32,768 letters, apart from its last, in order and with nothing between |

For each sequence, the index has the name's size (8 bytes), the name, the description's size (8), the description and the number of letters (8), and then each block's size (4) and checksum (4).

A block starts with its codes, four to a byte from the lowest bits up, and padded with zeros to a multiple of 8 bytes. A, C, T and G are 0 to 3, and any other letter is 0. Then comes a record for its lowercase, if it has any, and one for each other letter that it has, in rising order. A record has:
- The letter in uppercase, or `a` for the record of lowercase.
- 0x80 for runs, or 0x81 for a bitmap, whichever is smaller. Runs win a tie.
- The size of its marks plus 0x8000, in 2 bytes.
- The marks. Runs are each one's start and end in the block, 2 bytes each. A bitmap has a bit for each letter, from the lowest up, and is padded with zeros to a multiple of 8 bytes.

Checksums catch accidents. Someone who can write the file can forge them, and so choose its letters.

## How it's stored
Each block of 32,768 letters has two bits for each letter, a record of where its lowercase is, and one for each other letter that it holds, such as N. Each record is runs, at 4 bytes a run, or a bitmap, at a bit a letter rounded up to 8 bytes, whichever is smaller. Cutting and joining make that choice again. Text that isn't mostly A, C, G and T is still kept exactly, but may take more room than it did.

A `Sequence` is 48 bytes. A read of up to 152 uppercase bases fits inside those, and anything else takes one allocation.

## Speed
These are for a day's work on a made-up genome of 3.1 billion letters that's masked like a human's, on a shared Xeon server with four cores and AVX-512. Times there vary by a fifth from one hour to the next.

| Job | Time |
|-|-|
| Pack 24 chromosomes from lines of 60 | 0.9 s |
| Read 10 million random regions of 100 to 300 letters | 2.2 s |
| Extract 2 million more | 0.5 s |
| Look up 10 million random letters | 1.0 s |
| Join 250,000 transcripts from 10 exons each, and unpack them | 0.7 s |
| Take each chromosome's opposite strand | 0.15 s |
| Cut each into pieces of a million letters, and join those | 0.5 s |
| Rebuild each with a change every 700 letters | 0.8 s |
| Unpack each | 0.35 s |
| Pack and keep 10 million reads of 150 letters | 0.35 s |
| Take each read's opposite strand, and unpack it | 0.4 s |
| In all | 8.0 s |

That's 9.4 s on one core, or about 10 s without AVX-512. It peaks at 1.3 GB, of which the genome is 0.8 GB. Random regions and letters mostly wait for memory.

Packing, unpacking, extracting, reversing or joining 262,144 letters or more is shared among the cores, and `STET_CORES=1` turns that off. A `Builder` uses one core.

On the same kind of machine, with the files in the system's cache, a genome of 3.1 billion letters is read from FASTA in 1.7 s, and saved in a file that's 0.15% over its packed size. Opening that and fetching 60 letters takes 1 ms and under 6 MB, and loading it all takes 0.5 s.

Loading is shared among the cores. On one core it's still quicker than reading such a genome in lines of 60, but may be slower than reading FASTA with no line breaks. While a sequence is loaded, it's held twice. While one is read from FASTA, its records are, so 300 million bases take 80 MB if they're masked like a human's, and 154 MB if every letter's case is random. Reading RNA, or DNA with many scattered Ns, may take as much memory as random case does, and a mix of those may take more.

Short reads also load more quickly than their FASTA is read. On four cores, opening and loading 2 million of 22 letters or 5 million of 150 takes about two thirds as long. It takes more memory, since the open file's index is held beside the genome: up to 1.6 GB for the 5 million, against up to 1.0 GB for reading them.

Switching names copies no letters. It takes under a millisecond for a human genome, and about 2 ms for 200,000 contigs. A genome that has all 1.7 million long names takes about a second, and 115 MB more while it's switched.

To time your own machine, run `stet build bench/day.stet -o tmp/day && tmp/day 100`. bench/long_sequence.stet times one long sequence, which can also be plain or noisy, and slow/human_file.sh and slow/loading.sh time the files.

## What's proved, and what's tested
**Proved of sequences in memory,** for every text and every way of making one, including the shortcuts for short ones and the work that's shared among cores. The claims are on the calls in twobit.stet and in proved.stet, and src/plain.stet has the definitions that they use.
- `unpack`, `letter`, `letters` and `extract` give exactly the letters that were packed, including case and unknown letters, and `size` is their number. A sequence prints as those letters.
- The opposite strand reads backward, with A exchanged for T, C for G and the ambiguity codes as above, and each letter keeps its case. Taking it twice gives an equal sequence.
- `join` and a `Builder` give their pieces' letters in order, with nothing lost or added.
- A region is refused exactly when it isn't inside the sequence or ends before it starts. The `BadRegion` has the region and the sequence's size, and a refused region leaves a builder as it was.
- Two sequences are `==` exactly when their texts are.
- Each block records its lowercase and its other letters as runs if that's no larger than a bitmap, and otherwise as a bitmap. `storage()` gives those records' sizes, and a quarter of a byte for each letter, rounded up to 8 bytes.
- Each call in the first table ends, and none panics, apart from a `join` of more than 2^56 letters.

**Proved of genomes and files,** by the claims in genomes.stet, fasta.stet, genome_file.stet, src/name_styles.stet, src/saved_block.stet and proved.stet:
- In a genome, a name means just one sequence. `add` refuses exactly the names and descriptions above, and then changes nothing. `list` and `get` give what was added, and genomes are `==` exactly when they hold the same things in the same order.
- Switching gives each sequence the name that "Switching names" above gives it, and keeps its letters, its description and its place. A name that was replaced is unknown, and switching to the same style again changes nothing. A switch is refused exactly when two names would become one, and then changes nothing.
- A FASTA `Reader` gives the genome, or the first bad line's number, that the rules in src/plain_fasta.stet give, wherever the input is cut.
- FASTA that's written reads back as the same genome, at any width, and a genome is refused exactly when it has a letter that reading wouldn't keep. Only part of that is proved: the text that's made reads back, and the check of the letters is right.
- A fetch from a saved genome gives the letters that were saved, or a refusal. Only part of that is proved: any region of one block reads back exactly, and a block with any one byte changed is refused.
- Whatever a file holds, opening it, listing it, fetching and loading don't panic. A sequence that comes from it behaves just like one that's packed from the same letters.

The calls that put those parts together are only tested. No proof says that `fasta.read` passes on the whole file, that `fasta.write` and `write_with` make the check and deliver all of the text, or that `save` writes the right bytes. Nor does one say that fetching or loading gives the right sequence, region and strand, or refuses an unknown name or a bad region.

The proofs are about the source, and trust Stet's compiler and standard library. They don't cover running out of memory.

**Checked at run time:** `join` panics if its pieces have more than 2^56 letters in all, saving if the genome has more than 2^56 bytes, and reading FASTA after 2^63 lines.

A program that imports the package can use `must terminate`, `must only panic explicitly` and `claim never panics`. But a function that calls `join`, saves a genome or reads FASTA has those checks to answer for. Stet rejects `must not panic` in such a program, since that line doesn't use the package's claims.

**Only tested:**
- The memory that a sequence holds. A test finds the room in its list, which may be up to 5% and 64 bytes more than its letters and headers need. test/memory.sh measures a process that keeps many, from short reads to chromosomes.
- How a `BadRegion` prints, and the sum in `storage().total()`.
- That a whole saved genome reads back as it was, in the layout above, or is refused if any one byte has changed, and that equal genomes give identical files.
- That a damaged header or index and a file of the wrong size are refused, and which failure each refusal gives. That includes a `BadFasta`'s reason, and a `BadLetter`'s name and position.
- That a FASTA file which changes while it's read is refused (fasta.tests, and test/changing_fasta.sh on a real disk).
- That a file is replaced whole or not at all, through power cuts and a full disk.
- Which names a `NameClash` has, and the time and memory of a switch (test/names.sh).
- The time, memory and size of large files (test/files.sh, and slow/human_file.sh for a human's), and that loading is no slower than reading FASTA on four cores (slow/loading.sh).
- That a program with `must terminate` can make every call, and only needs a grant for those that use files (slow/importer.sh). Only that script proves that the calls on genomes and files end. The gate doesn't run the scripts in slow/.
- The machine code. test/genome.sh and test/day.sh run the real vector instructions and several cores on hundreds of millions of letters, and slow/large_genome.sh on 4.4 billion.

The tests also compare the package with a second plain version (tests/model.tests, tests/fasta_model.tests and tests/names_model.tests). A test sees that packing a short read and extracting a short region take their shortcuts. Nothing checks the other shortcuts' use, or the speed of the calls in the first table.
