# twobit
twobit is a Stet package for programs that work with long DNA sequences. It keeps four letters in each byte, so a human genome takes about 0.8 GB, and it cuts, joins and reverses pieces without losing unknown stretches or lowercase markings. It also reads and writes FASTA, and saves a genome in a file from which you can fetch any region without reading the rest.

## Read FASTA, save it and fetch a region
Make a new program, and add the package to it. Run this in the folder above the package's, and change `../twobit` if that has another name.

```sh
stet new fetch tool empty
cd fetch
stet add ../twobit dna/twobit
```

Save this as toy.fa, in the new folder:

```text
>chr1 a toy
ttATGGCgtN
NNagCATTAAcc
>chrM
ACRY
```

Replace src/main.stet with this:

```stet
import grants
import io
import dna/twobit/fasta
import dna/twobit/genome_file

fn main() {
  genome = fasta.read(io.open("toy.fa"))
  genome_file.save(genome, grants.writable("."), "toy.genome")

  // A later run can start here.
  file = genome_file.open(io.open("toy.genome"))
  Console.print("forward  {file.extract("chr1", 2, 12)}")
  Console.print("opposite {file.extract("chr1", 2, 12, :opposite)}")
}
```

Give the package and the program their permissions, and run it:

```sh
echo '  may use files' >> package.stet
stet needs --fix
stet run
```

It saves toy.genome, and prints:

```text
forward  ATGGCgtNNN
opposite NNNacGCCAT
```

Positions count from 0 along the forward strand, whichever strand is read, and the end is left out, as in a BED file. The opposite strand reads backward, with A exchanged for T and C for G.

The example needs two kinds of permission, and both are in package.stet:
- The package needs `may use files` below its entry, which `echo` adds. That's only for a program that calls `fasta.read`, `fasta.write` or anything in `genome_file`, and `may use files.read` is enough if it only reads. The package only reaches the open files and the folders that it's handed.
- The program needs `may edit .` below `limits src/main.stet`, to save in its own folder. `stet needs --fix` adds that line, and `may read toy.fa, toy.genome`.

[docs/calls.md](docs/calls.md) has every call and what it refuses, including those that cut and join sequences, write FASTA and switch names between chr1 and 1. [docs/layout.md](docs/layout.md) has the bytes that are stored, and [docs/speed.md](docs/speed.md) has the time and memory that jobs take.

## Limits to know about
- Saving or writing replaces a file whole or not at all. A save that reports a failure may still have replaced the file, whole.
- A saved file's checksums catch accidents. Someone who can write the file can forge them, and so choose its letters.
- Loading a genome that's too large for your memory may stop your program, whether its file is real or forged. To see the sizes first, call `list()` on the open file, which reads no letters.
- A FASTA file is refused if its size or modification time changes while it's read. But a download that has stalled can't be told from a finished file, a change that leaves both size and time alone isn't noticed, and pipes aren't checked.
- Switching names there and back may change a name, as chrMT comes back as chrM, or may be refused.
- Text that isn't mostly A, C, G and T is kept exactly, but may take more room than it did.

## What's proved, and what's only tested
Packing, cutting, joining and reversing are proved to give the right letters. For the job above, the main parts are proved, such as parsing FASTA and reading one saved block of 32,768 letters. The whole path from a FASTA file to a fetched region is only tested.

### Proved of sequences in memory
These hold for every text and every way of making one, including the shortcuts for short ones and the work that's shared among cores. The claims are on the calls in twobit.stet and in proved.stet, and src/plain.stet has the definitions that they use.
- `unpack`, `letter`, `letters` and `extract` give exactly the letters that were packed, including case and unknown letters, and `size` is their number. A sequence prints as those letters.
- The opposite strand reads backward, with A exchanged for T, C for G and each ambiguity code for its complement, and each letter keeps its case. Taking it twice gives an equal sequence.
- `join` and a `Builder` give their pieces' letters in order, with nothing lost or added.
- A region is refused exactly when it isn't inside the sequence or ends before it starts. The `BadRegion` has the region and the sequence's size, and a refused region leaves a builder as it was.
- Two sequences are `==` exactly when their texts are.
- Each block records its lowercase and its other letters as runs if that's no larger than a bitmap, and otherwise as a bitmap. `storage()` gives those records' sizes, and a quarter of a byte for each letter, rounded up to 8 bytes.
- Each call on sequences and builders ends, and none panics, apart from a `join` of more than 2^56 letters.

### Proved of genomes and files
The claims are in genomes.stet, fasta.stet, genome_file.stet, src/name_styles.stet, src/saved_block.stet and proved.stet.
- In a genome, a name means just one sequence. `add` refuses exactly the names and descriptions that docs/calls.md lists, and then changes nothing. `list` and `get` give what was added, and genomes are `==` exactly when they hold the same things in the same order.
- Switching gives each sequence the name that docs/calls.md gives it, and keeps its letters, its description and its place. A name that was replaced is unknown, and switching to the same style again changes nothing. A switch is refused exactly when two names would become one, and then changes nothing.
- A FASTA `Reader` gives the genome, or the first bad line's number, that the rules in src/plain_fasta.stet give, wherever the input is cut.
- FASTA that's written reads back as the same genome, at any width, and a genome is refused exactly when it has a letter that reading wouldn't keep. Only part of that is proved: the text that's made reads back, and the check of the letters is right.
- A fetch from a saved genome gives the letters that were saved, or a refusal. Only part of that is proved: any region of one block reads back exactly, and a block with any one byte changed is refused.
- Whatever a file holds, opening it, listing it, fetching and loading don't panic. A sequence that comes from it behaves just like one that's packed from the same letters.

The calls that put those parts together are only tested. No proof says that `fasta.read` passes on the whole file, that `fasta.write` and `write_with` make the check and deliver all of the text, or that `save` writes the right bytes. Nor does one say that fetching or loading gives the right sequence, region and strand, or refuses an unknown name or a bad region.

The proofs are about the source, and trust Stet's compiler and standard library. They don't cover running out of memory.

### Checked at run time
`join` panics if its pieces have more than 2^56 letters in all, saving panics if the genome has more than 2^56 bytes, and reading FASTA panics after 2^63 lines.

A program that imports the package can use `must terminate`, `must only panic explicitly` and `claim never panics`. But a function that calls `join`, saves a genome or reads FASTA has those checks to answer for. Stet rejects `must not panic` in such a program, since that line doesn't use the package's claims.

### Only tested
- A whole saved genome reads back as it was, in the layout that docs/layout.md gives, or is refused if any one byte has changed. Equal genomes give identical files.
- A damaged header or index and a file of the wrong size are refused.
- Each refusal of a file or a genome gives the right failure. That includes a `BadFasta`'s reason, a `BadLetter`'s name and position, and a `NameClash`'s names.
- A FASTA file that changes while it's read is refused (fasta.tests, and test/changing_fasta.sh on a real disk).
- A file is replaced whole or not at all, through power cuts and a full disk.
- A `BadRegion` prints as it should, and `storage().total()` gives the right sum.
- A sequence's list has room for at most 5% and 64 bytes more than its letters and headers need. test/memory.sh measures a process that keeps many, from short reads to chromosomes.
- Scripts check the time and memory of a switch (test/names.sh), and the time, memory and size of large files (test/files.sh, and slow/human_file.sh for a human's). Loading is no slower than reading FASTA on four cores (slow/loading.sh).
- A program with `must terminate` can make every call, and only needs a grant for those that use files (slow/importer.sh). Only that script proves that the calls on genomes and files end. `stet test --scripts` doesn't run the scripts in slow/.
- The machine code gives the right answers. test/genome.sh and test/day.sh run the real vector instructions and several cores on hundreds of millions of letters, and slow/large_genome.sh runs them on 4.4 billion.

The tests also compare the package with a second plain version (tests/model.tests, tests/fasta_model.tests and tests/names_model.tests). A test sees that packing a short read and extracting a short region take their shortcuts. Nothing checks the other shortcuts' use, or the speed of the calls on sequences and builders.
