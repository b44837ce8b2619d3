# The calls
[README.md](../README.md) shows how to add the package to a program, and how to let it use files. It also has the limits on saving, loading and noticing that a file has changed.

## Sequences
These calls are in `dna/twobit`, and need no permission.

```stet
import dna/twobit

fn main() {
  contig = twobit.pack("ttATGGCgtNNNagCATTAAcc")
  Console.print("{contig.extract(7, 14)}")             // gtNNNag
  Console.print("{contig.extract(7, 14, :opposite)}")  // ctNNNac

  gene = twobit.join([contig.extract(2, 7), contig.extract(14, 20)])
  Console.print("{gene} {gene.opposite()}")            // ATGGCCATTAA TTAATGGCCAT
}
```

demo/main.stet goes on to pack a FASTA record a line at a time and splice a gene. Build and run it with `stet build demo/main.stet -o tmp/demo && tmp/demo`.

| Call | What it does |
|-|-|
| `pack(text)` | Packs a text or bytes into a `Sequence` |
| `sequence.size`, `letter(at)` | The number of letters, and one of them, or none |
| `unpack()`, `letters(start, end, strand)` | The text of the whole or of a region, as bytes. A sequence also prints as its text, with U+FFFD for bytes that aren't UTF-8 |
| `extract(start, end, strand)` | A region, still packed |
| `opposite()` | The whole opposite strand, still packed |
| `join(pieces)` | The pieces, one after another |
| `Builder()`, with `add_text(text)`, `add(sequence, strand)`, `add_region(sequence, start, end, strand)` and `finish()` | Joins pieces as they come. Use it to pack a genome without holding its text, or to join many regions |
| `storage()` | The bytes used for bases, runs and bitmaps |

- Positions count from 0 along the forward strand, whichever strand is read, and `end` is left out, as in a BED file. A region that isn't inside the sequence fails with `BadRegion`.
- `strand` is `:forward`, which is the default, or `:opposite`. The opposite strand also exchanges the ambiguity codes R and Y, K and M, B and V, and D and H. Other letters, such as N, S, W and U, stay as they are.
- Every byte counts as a letter, so leave out headers and line breaks.
- Two sequences are `==` if their texts are.

## Genomes and files
These calls are in `dna/twobit/genomes`, `dna/twobit/fasta` and `dna/twobit/genome_file`. They read a file that you've opened with `io.open`, and write to a folder that you've named with `grants.writable`. A new file is private to its owner unless the folder is `grants.writable(path, new_files: :default)`.

| Call | What it does |
|-|-|
| `genomes.Genome()`, with `add(name, sequence, description)` | Holds sequences in the order added. It fails with `BadLabel`, and changes nothing, if the name is empty, used, or has a space, tab, CR or LF, or if the description has a CR or LF |
| `genome.list()`, `get(name)` | Each sequence's name, description and size, and the sequence with exactly that name, or none |
| `genome.switch_names(style)` | Switches the chromosomes' names to `:short` (1, X, MT) or `:long` (chr1, chrX, chrM), in place. It fails with `NameClash`, and changes nothing, if two sequences would end up with one name |
| `fasta.read(file)`, or `fasta.Reader()` with `add(piece)` and `finish()` | Reads a file, or pieces that are cut anywhere. `BadFasta` has the first bad line's number and the reason |
| `fasta.write(genome, folder, name, width)`, `write_with(genome, width, add)` | Writes a file, or passes the text to a closure. Lines have 60 letters by default, and 0 means one line. `BadLetter` has the name and position of the first letter that FASTA can't hold, and nothing is written |
| `genome_file.save(genome, folder, name)` | Saves a genome, whatever bytes its letters are |
| `genome_file.open(file)`, and then `list()` | Reads a saved file's index |
| `letters(name, start, end, strand)`, `extract(name, start, end, strand)` | A region, as text or packed. It reads only the blocks that the region touches |
| `load_sequence(name)`, `load()` | One sequence, or the whole genome |

- Names and descriptions are bytes, since a FASTA file's needn't be UTF-8. A text can be passed for one, and `utf8_lossy()` makes one printable.
- In FASTA, lines end in LF or CR LF. A line that starts with ">" has a name up to its first space or tab, and then a description. Other lines may have A to Z, a to z, "-" and "*", and their spaces and tabs are skipped.
- If a file's size or modification time changes during `fasta.read`, that fails with an `io.Error` whose reason is `:busy`, or perhaps with `BadFasta` if it also has a bad line. Renaming it, deleting it or putting another file under its name isn't a change, and pipes and a `Reader`'s pieces aren't checked.
- A saved genome's calls fail with `UnknownName`, `BadRegion`, `Damaged`, or `io.Error` if the file can't be read. Opening refuses a file that's cut short, lengthened or of another kind, or whose index is damaged. A damaged block is refused when it's read.

## Switching names
A short name is one to four digits or capitals from A to Z, and a long name is "chr" and then a short name. `:long` puts "chr" before each short name, except that MT becomes chrM. `:short` takes it off each long name, except that chrM becomes MT. Every other name, such as chrUn_KI270302v1 or Chr1, stays as it is.

At the end of the README's `main`, these lines rename the saved chr1 and chrM to 1 and MT:

```stet
var loaded = genome_file.open(io.open("toy.genome")).load()
loaded.switch_names(:short)
genome_file.save(loaded, grants.writable("."), "toy.genome")
```

Lookups still need the exact name, so a name that was replaced is unknown. A genome that has both 1 and chr1 is refused in either style, as is one with M and MT in the long style, or chrM and chrMT in the short. The `NameClash` has the two names, as `first` and `second`, and the `name` that they would share.

Switching there and back may change a name, as chrMT comes back as chrM, and M as MT. It may also be refused: chrMT and M become MT and M in the short style, and those clash in the long one.
