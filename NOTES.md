# Notes

## Open questions
- **What is the opposite of an ambiguity code?** SPEC.md only names A, C, G and T. But R means "A or G", so the letter across from it is "T or C", which is Y, and leaving R alone would misstate the other strand. So R and Y, K and M, B and V, and D and H are exchanged too. Every other letter, including N, S, W and U, stays as it is. If the owner wants only A, C, G and T exchanged, change `complement` in src/letters.stet, and the two plain versions that check it: `across` in src/plain.stet and `opposite` in tests/model.tests. The proofs pass with that change, and the tests that expect an exchanged code need their answers changed.

## Rules that must always hold
1. Any region that I extract matches my original text exactly, including case and unknown letters.
2. The opposite strand reads backward, with A exchanged for T and C for G, and each letter keeps its case.
3. Taking the opposite strand twice gives me my sequence back.
4. Joining pieces gives me their letters in order, with nothing lost or added at the seams.
5. Letters take a quarter of a byte each, and each block records its other letters and its lowercase as runs or as a bitmap, whichever is smaller, however the sequence was made.
6. A region that isn't inside my sequence is refused, never trimmed, and the refusal changes nothing.

## Other rules
- When runs and a bitmap would be the same size, a block uses runs.
- Only a to z count as lowercase.
