// Regions of a sequence, and the parts of blocks that they cover.

import ./marks { Offset, block_size }

pub data Region { start: Size, end: Size } where start <= end

// The `size` letters from `start` on, in the block with the index `block`.
pub data Span { block: Size, start: Offset, size: Offset }

pub fn Region.size(self) -> Size { @end - @start }

// Returns what to read next from one block, once `done` of the region's letters have been read.
pub fn Region.next_span(self, done: Size) -> Span {
  require done < @size()

  at = @start + done
  start = at % block_size
  Span { block: at / block_size, start, size: min(@end - at, block_size - start) }
}
