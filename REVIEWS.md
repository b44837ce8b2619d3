# Reviews

## 2027-01-07, at f70af15
**No bug found.** Everything below went through a built program that imports the package.

What I tried:
- 906 random sessions against a model written from the spec, the tickets and the README, on one core and on four. They packed, cut, reversed, joined, switched names, wrote and read FASTA, saved and fetched, at the edges of words and blocks. Letters, storage, FASTA and saved bytes all matched. So did 450 refused switches, which changed nothing.
- Names that look like chromosomes' (chr, chrchr1, CHR1, 01, XVIII, bytes that aren't UTF-8), and each mix of M, MT, chrM and chrMT that clashes.
- FASTA with CR LF, stray CRs, a byte order mark, comments, a repeated record and a 100 MB header. I also read it from pipes, and cut or replaced the file during a read.
- A small saved file cut at every length, doubled, and with each bit flipped. Of 6,000 forged blocks with right checksums, 1,425 were accepted, and each gave the same letters whole and in part.
- A saved file that's replaced, overwritten or cut while it's open, one opened through a link, and a save that's killed part way. Saving or writing to a link is refused, and leaves its target alone.
- Size: 3.1 billion letters (switched in under 1 ms, with 4 KB more), a sequence of 4.4 billion, a 4.5 GB file, 3 million contigs, lines of one letter, and joins of 2 million pieces. No call took over 7 s.

For the owner to decide, since these are known gaps that could hurt a user:
1. **One clash stops the whole switch.** A genome with chr1 and 1 is refused in either style, so none of its other names can be switched. This is the open question in NOTES.md. Refusing loses nothing, and names the pair.
2. **Switching there and back can change a name, or be refused.** chrMT comes back as chrM, with no warning, so a gene list that says chrMT then finds nothing. A genome with chrMT and M switches to MT and M, and then can't be switched back. Both follow from the ticket's rules.
3. **A forged file can choose its letters.** One that I wrote with right checksums was opened and fetched from like any other. So rule 7 in NOTES.md holds against accidents only, as the README says.
4. **Loading has no limit on memory.** A forged file with holes took 2 MB of disk, claimed 8.6 billion letters, and took 4.9 GB to load. A larger one could use up the memory, which rule 10 would count as a crash. I didn't go that far. Opening it took 11 MB, and `list()` gave its size, so a caller can check first.

## 2027-01-07, at 810389f
**No bug found.** This review looked where the one above didn't, again through programs that import the package.

What I tried:
- Other machine code. 3,000 random sessions of cutting, joining, copying builders and genomes, switching and FASTA matched plain text with AVX-512, without it, with `--min`, on three cores and as Wasm. The first 200 also did as JavaScript, with every guard kept, and under valgrind. I couldn't build for ARM here.
- A failing disk. I injected 320 faults into the system calls of reading, saving, loading and writing. Each left the old file or the whole new one, apart from the false end of file in point 1. An error from the last sync comes after the new file is in place, so a save that fails may still have replaced it.
- Callers at once: 32 tasks fetching from one open file while they saved over it, and six processes saving to one name. A write that's stopped by a deadline leaves the old file, and a read that's stopped gives no genome.
- Folders, devices, FASTQ, gzip, a later version and a saved genome in a pipe as input, which were all refused. Also odd names to save as, a hard link, and saving over the input.
- Content that's unlike a genome: RNA, proteins, alignments, all 54 letters, spaces between letters, 2 million empty sequences, names of 1,000 bytes, pieces of one byte, and forged blocks with 256 records. No call took over 2 s.
- The README's three examples and the demo. I also released an importer that has only `may use files.read`, with `must only panic explicitly` and `claim never panics`, and it told the four kinds of failure apart.

For the owner to decide, beside the four points above:
1. **A FASTA file that's written to during `fasta.read` can give a wrong genome, with no warning.** I changed both ends of 200 million letters in place during a read, and got the old start with the new end, which the file never held. A file that grew during the read, as a download does, gave just its first 100 million letters. A read call that I made report the file's end too early also gave a shorter genome. Copying another file over it was refused. No rule covers this, and most FASTA readers do the same.
2. **Random case isn't the only thing that takes reading past 150 MB.** 300 million uppercase letters on one line took 154 MB if they were RNA, or had an N scattered in every 21. With one in 65 they took 107 MB. You accepted 154 MB for random case, which is the only example that the README gives. Random case with an N in every 8 took 230 MB.
3. **With millions of short sequences, loading is no quicker than reading FASTA, even on four cores.** For 2 million of 22 letters, opening and loading took 1.1 s and 590 MB, and reading took 0.9 s and 296 MB. For a million of 150 letters the times were about equal. I read "no slower than reading its FASTA" as being about a genome like a human's. It also held for 200,000 contigs of 1,000 letters.
