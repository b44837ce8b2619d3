// Counts the bytes that a sequence's letters take.

must only panic explicitly

import ./format
import ./plain { key_limit }
import ./records { Records }

// The bytes that hold letters: the two-bit codes, and the marks in each of their forms.
pub data Storage { bases: Size = 0, runs: Size = 0, bitmaps: Size = 0 }

pub fn Storage.total(self) -> Int { @bases + @runs + @bitmaps }

// Counts the marks of a block's records. It isn't a method, since importers would see that.
pub fn add_marks(edit storage: Storage, block: Records) {
  proved require block.is_whole(0), storage.runs + storage.bitmaps + block.size <= 1 << 56

  claim storage.runs == old storage.runs + plain.records_size(block.text, key_limit, :runs)
  claim storage.bitmaps == old storage.bitmaps + plain.records_size(block.text, key_limit, :bitmap)
  claim storage.bases == old storage.bases
  claim storage.runs + storage.bitmaps <= old storage.runs + old storage.bitmaps + block.size

  var rest = block
  loop {
    invariant storage.runs == old storage.runs + plain.records_size(block.text, rest.key, :runs)
    invariant storage.bitmaps
      == old storage.bitmaps + plain.records_size(block.text, rest.key, :bitmap)
    invariant storage.runs + storage.bitmaps + rest.size
      <= old storage.runs + old storage.bitmaps + block.size
    decreases rest.size

    spec from = rest.key
    record = rest.next() else {
      proof format.skips_sizes(block.text, from, key_limit)
      return
    }

    proof format.skips_sizes(block.text, from, rest.key - 1)
    match record.marks {
      :runs(own) => storage.runs += 2 * own.edge_count
      :bitmap(bitmap) => storage.bitmaps += bitmap.size
    }
  }
}
