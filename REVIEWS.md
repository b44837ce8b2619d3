# Reviews

## 2027-01-07, at f70af15
**No bug found.** Everything below went through a built program that imports the package.

What I tried:
- 906 random sessions against a model written from the spec, the tickets and the README, on one core and on four. They packed, cut, reversed, joined, switched names, wrote and read FASTA, saved and fetched, at the edges of words and blocks. Letters, storage, FASTA and saved bytes all matched. So did 450 refused switches, which changed nothing.
- Names that look like chromosomes' (chr, chrchr1, CHR1, 01, XVIII, bytes that aren't UTF-8), and each mix of M, MT, chrM and chrMT that clashes.
- FASTA with CR LF, stray CRs, a byte order mark, comments, a repeated record and a 100 MB header. I also read it from pipes, and cut or replaced the file during a read.
- A small saved file cut at every length, doubled, and with each bit flipped. Of 6,000 forged blocks with right checksums, 1,425 were accepted, and each gave the same letters whole and in part.
- A saved file that's replaced, overwritten or cut while it's open, one opened through a link, and a save that's killed part way. Saving or writing to a link is refused, and leaves its target alone.
- Size: 3.1 billion letters (switched in under 1 ms, with 4 KB more), a sequence of 4.4 billion, a 4.5 GB file, 3 million contigs, lines of one letter, and joins of 2 million pieces. No call took over 7 s.

For the owner to decide, since these are known gaps that could hurt a user:
1. **One clash stops the whole switch.** A genome with chr1 and 1 is refused in either style, so none of its other names can be switched. This is the open question in NOTES.md. Refusing loses nothing, and names the pair.
2. **Switching there and back can change a name, or be refused.** chrMT comes back as chrM, with no warning, so a gene list that says chrMT then finds nothing. A genome with chrMT and M switches to MT and M, and then can't be switched back. Both follow from the ticket's rules.
3. **A forged file can choose its letters.** One that I wrote with right checksums was opened and fetched from like any other. So rule 7 in NOTES.md holds against accidents only, as the README says.
4. **Loading has no limit on memory.** A forged file with holes took 2 MB of disk, claimed 8.6 billion letters, and took 4.9 GB to load. A larger one could use up the memory, which rule 10 would count as a crash. I didn't go that far. Opening it took 11 MB, and `list()` gave its size, so a caller can check first.
