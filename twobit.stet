// Keeps DNA at four letters per byte, without losing unknown letters or lowercase.
//
// Positions count from 0.

pub module

import ./src/block { Block }
import ./src/marks { block_size }

// Packed letters. Every block but the last is full, and none is empty.
pub type Sequence { pub readonly size: Size, blocks: List<Block> }

// Packs a text. Every byte counts as a letter and is kept exactly, so leave out a FASTA file's
// headers and line breaks.
pub fn pack(text: [u8]) -> Sequence {
  Sequence { size: text.size, blocks: text.chunks(block_size).map(chunk => Block.pack(chunk)) }
}

// Returns one letter, or none if the sequence has no such position.
pub fn Sequence.letter(self, at: Int) -> u8? {
  if not (0 <= at < @size) { return none }
  @blocks[at / block_size].letter(at % block_size)
}
