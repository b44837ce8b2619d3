// What a sequence's directory says about each block. It's enough to go straight to the lowercase
// runs of most regions, without first waiting for a record's header.

must only panic explicitly

import ./runs { Offset, block_size }

pub const entry_size = 8

// An entry is one word. From its lowest bits up, it has:
// - 8 bits, one for each eighth of the block, which is set if that needs more than lowercase runs.
// - 10 bits for the number of those runs. If every eighth is set, it's 1 for a gap, and
//   otherwise 0.
// - Where the block's records start, in units of 4 bytes. That reaches as far as any list can.
pub data BlockEntry { word: u64 }

// An entry can say that records start anywhere before this.
const start_limit = 1 << 48

pub spec fn BlockEntry.is_unusual(self, eighth: Int) -> Bool { has_bit(@word, eighth) }

pub spec fn BlockEntry.is_all_unusual(self) -> Bool {
  every eighth in 0..8 { @is_unusual(eighth) }
}

// Says that two entries differ only in where their records start.
pub spec fn BlockEntry.is_like(self, other: BlockEntry) -> Bool {
  @lowercase_runs() == other.lowercase_runs()
    and @is_gap() == other.is_gap()
    and every eighth in 0..8 { @is_unusual(eighth) == other.is_unusual(eighth) }
}

pub proof fn entries_are_equal(a: BlockEntry, b: BlockEntry) {
  require a.is_like(b), a.records_start() == b.records_start()

  claim a == b
}

const eighth_shift = 12
pub const most_runs = 1023
const start_shift = 16

claim 8 << eighth_shift == block_size

pub const every_eighth: u8 = 0xff

// Returns the eighths of a block that the `count` positions from `start` on touch.
pub inline fn eighths_of(start: Offset, count: Offset) -> u8 {
  require count > 0, start + count <= block_size
  claim every eighth in 0..8 {
    has_bit(result, eighth) == (start / 4096 <= eighth <= (start + count - 1) / 4096)
  }

  u8((2 << ((start + count - 1) >> eighth_shift)) - (1 << (start >> eighth_shift)))
}

pub inline fn BlockEntry.new(
  records_start: Size,
  lowercase_runs: Size,
  unusual_eighths: u8,
) -> BlockEntry {
  require records_start % 4 == 0, records_start < start_limit

  claim result.records_start() == records_start and not result.is_gap()
  claim every eighth in 0..8 {
    result.is_unusual(eighth) == (lowercase_runs > most_runs or has_bit(unusual_eighths, eighth))
  }

  claim result.lowercase_runs() == if result.is_all_unusual() { 0 } else { lowercase_runs }

  is_unusual = lowercase_runs > most_runs or unusual_eighths == every_eighth
  summary = if is_unusual {
    u64(every_eighth)
  } else {
    (u64(lowercase_runs) << 8) | u64(unusual_eighths)
  }

  BlockEntry { word: summary }.moved_by(records_start)
}

// A gap is a full block of this letter, as most of a genome's unusual blocks are.
pub const gap_letter: u8 = 'N'

const gap_summary: u64 = 0x1ff

pub fn BlockEntry.of_gap() -> BlockEntry {
  claim result.records_start() == 0 and result.is_gap()
  claim result.is_all_unusual() and result.lowercase_runs() == 1

  BlockEntry { word: gap_summary }
}

pub inline fn BlockEntry.is_gap(self) -> Bool { (@word & ((4 << start_shift) - 1)) == gap_summary }

// Returns the entry for when `size` more bytes of records come before the block's.
pub inline fn BlockEntry.moved_by(self, size: Size) -> BlockEntry {
  require size % 4 == 0
  proved require @records_start() + size < start_limit

  claim result.records_start() == @records_start() + size and result.is_like(self)

  BlockEntry { word: @word + (u64(size) << start_shift) }
}

pub inline fn BlockEntry.records_start(self) -> Size { Int(@word >> start_shift) & ~3 }

pub inline fn BlockEntry.lowercase_runs(self) -> Offset { Int(@word >> 8) & most_runs }

// Says whether those positions are sure to hold only bases, with their lowercase kept as runs.
pub inline fn BlockEntry.is_usual(self, start: Offset, count: Offset) -> Bool {
  require count > 0, start + count <= block_size

  claim result
    == every eighth in start / 4096..(start + count - 1) / 4096 + 1 { not @is_unusual(eighth) }

  (u8.wrap(@word) & eighths_of(start, count)) == 0
}

pub inline fn BlockEntry.is_usual_at(self, at: Offset) -> Bool {
  require at < block_size
  claim result == not @is_unusual(at / 4096)

  ((@word >> (at >> eighth_shift)) & 1) == 0
}
