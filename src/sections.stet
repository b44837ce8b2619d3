// Shares the work on a long sequence among the processor's cores. Each takes sections of whole
// blocks, so the answer is the same on any number of them.

import ./runs { block_size }

// Less than this isn't worth waking another core for.
const smallest_section = 4 * block_size

// The codes of this many letters fill a huge page, which one core should have to itself.
const largest_section = 256 * block_size

// Returns how many of `size` letters each section has, apart from the last.
pub fn section_size(size: Size) -> Size {
  claim result > 0 and result % block_size == 0

  (size / 16 / block_size * block_size).clamp(smallest_section, largest_section)
}

pub fn is_worth_sharing(size: Size) -> Bool { size >= 2 * smallest_section }
