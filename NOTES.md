# Notes

## Rules that must always hold
1. Any region that I extract matches my original text exactly, including case and unknown letters.
2. The opposite strand reads backward, with A exchanged for T and C for G, and each letter keeps its case. Taking it twice gives me my sequence back.
3. Joining pieces gives me their letters in order, with nothing lost or added at the seams.
4. Letters take a quarter of a byte each, and each block records its other letters and its lowercase as runs or as a bitmap, whichever is smaller, however the sequence was made.
5. A region that isn't inside my sequence is refused, never trimmed, and the refusal changes nothing.
6. In a genome, a name means just one sequence.
7. Switching a genome's names changes only names, so every sequence keeps its letters, its description and its place in the order. Switching to the same style a second time changes nothing.
8. FASTA that the package writes reads back as the same genome.
9. A FASTA file whose size or modification time changes while it's read is refused, and gives no genome.
10. What I fetch or load from a saved genome is exactly what I saved, or a refusal, and never other letters. Loading the whole genome is refused if any byte has been damaged. The limit is that someone who forges a file's checksums can choose its letters.
11. No file, even a forged one, may crash or hang my program, or yield a sequence that behaves differently from one packed from the same letters. The limit is that loading a genome that's too large for my memory may stop my program, whether its file is real or forged.
12. A saved file is replaced whole or not at all, and equal genomes give identical files.
13. A program that uses no files needs no permission.

## Other rules
- Only a to z count as lowercase.
- In FASTA, a CR that no LF follows isn't a line's end, even as the last byte, so it's refused.
- Only the first space or tab after a FASTA name is dropped. Any others are part of the description.
- A FASTA reader that has refused a piece gives the same refusal from then on.
- An open file goes on giving the genome that it was opened with, even after a save replaces it. If it's overwritten in place, the parts that differ are refused as damaged.
- If switching would make several pairs of names clash, the refusal names just one pair.
