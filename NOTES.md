# Notes

## Rules that must always hold
1. Any region that I extract matches my original text exactly, including case and unknown letters.
2. The opposite strand reads backward, with A exchanged for T and C for G, and each letter keeps its case.
3. Taking the opposite strand twice gives me my sequence back.
4. Joining pieces gives me their letters in order, with nothing lost or added at the seams.
5. Letters take a quarter of a byte each, and each block records its other letters and its lowercase as runs or as a bitmap, whichever is smaller, however the sequence was made.
6. A region that isn't inside my sequence is refused, never trimmed, and the refusal changes nothing.
7. What I fetch from a saved genome is exactly what I saved, or a refusal, and never other letters. The limit is that someone who forges a file's checksums can choose its letters.
8. FASTA that the package writes reads back as the same genome.
9. In a genome, a name means just one sequence.
10. No file, even a forged one, may crash or hang my program, or yield a sequence that behaves differently from one packed from the same letters. The limit is that loading a genome that's too large for my memory may stop my program, whether its file is real or forged.
11. A saved file is replaced whole or not at all, and equal genomes give identical files.
12. A program that uses no files needs no permission.
13. Switching a genome's names changes only names. Every sequence keeps its letters, its description and its place in the order.
14. Switching to the same style a second time changes nothing.
15. A FASTA file whose size or modification time changes while it's read is refused, and gives no genome.
16. Loading a whole genome gives exactly the one that I saved, or a refusal if any byte has been damaged. Rule 7's limit applies here too.

## Other rules
- When runs and a bitmap would be the same size, a block uses runs.
- Only a to z count as lowercase.
- The opposite strand exchanges R and Y, K and M, B and V, and D and H, and leaves N, S, W and U alone. The owner has settled that.
- Names and descriptions are bytes, and needn't be UTF-8.
- Two genomes are equal only if their sequences are in the same order.
- In FASTA, a CR that no LF follows isn't a line's end, even as the last byte, so it's refused.
- Only the first space or tab after a FASTA name is dropped. Any others are part of the description.
- A FASTA reader that has refused a piece gives the same refusal from then on.
- An open file goes on giving the genome that it was opened with, even after a save replaces it. If it's overwritten in place, the parts that differ are refused as damaged.
- If switching would make several pairs of names clash, the refusal names just one pair.
