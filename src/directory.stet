// What a sequence's directory says about each block. It's enough to go straight to the lowercase
// runs of most regions, without first waiting for a record's header.

import ./runs { Offset, block_size }

pub const entry_size = 8

// An entry is one word. From its lowest bits up, it has:
// - 8 bits, one for each eighth of the block, which is set if that needs more than lowercase runs.
// - 10 bits for the number of those runs. If every eighth is set, it's 1 for a gap, and
//   otherwise 0.
// - Where the block's records start, in units of 4 bytes. That reaches as far as any list can.
pub data Entry { word: u64 }

const eighth_shift = 12
const most_runs = 1023
const start_shift = 16

claim 8 << eighth_shift == block_size

pub const every_eighth: u8 = 0xff

// Returns the eighths of a block that the `count` positions from `start` on touch.
pub inline fn eighths_of(start: Offset, count: Offset) -> u8 {
  require count > 0, start + count <= block_size

  u8((2 << ((start + count - 1) >> eighth_shift)) - (1 << (start >> eighth_shift)))
}

pub inline fn Entry.new(records_start: Size, lowercase_runs: Size, unusual_eighths: u8) -> Entry {
  is_unusual = lowercase_runs > most_runs or unusual_eighths == every_eighth
  summary = if is_unusual {
    u64(every_eighth)
  } else {
    (u64(lowercase_runs) << 8) | u64(unusual_eighths)
  }

  Entry { word: summary }.moved_by(records_start)
}

// A gap is a full block of this letter, as most of a genome's unusual blocks are.
pub const gap_letter: u8 = 'N'

const gap_summary: u64 = 0x1ff

pub fn Entry.of_gap(records_start: Size) -> Entry {
  Entry { word: gap_summary }.moved_by(records_start)
}

pub inline fn Entry.is_gap(self) -> Bool { (@word & ((4 << start_shift) - 1)) == gap_summary }

// Returns the entry for when `size` more bytes of records come before the block's.
pub inline fn Entry.moved_by(self, size: Size) -> Entry {
  require size % 4 == 0

  Entry { word: @word + (u64(size) << start_shift) }
}

pub inline fn Entry.records_start(self) -> Size { Int(@word >> start_shift) & ~3 }

pub inline fn Entry.lowercase_runs(self) -> Offset { Int(@word >> 8) & most_runs }

// Says whether those positions are sure to hold only bases, with their lowercase kept as runs.
pub inline fn Entry.is_usual(self, start: Offset, count: Offset) -> Bool {
  (u8.wrap(@word) & eighths_of(start, count)) == 0
}

pub inline fn Entry.is_usual_at(self, at: Offset) -> Bool {
  require at < block_size

  ((@word >> (at >> eighth_shift)) & 1) == 0
}
