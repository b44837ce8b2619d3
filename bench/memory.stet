// Makes many sequences in one way and keeps them, and prints how much memory the process gained
// for each hundred bytes that `storage()` reports. It needs Linux's /proc.

import twobit { Builder, Sequence }
import ./process_memory

// `reused` is like `lines`, but the caller frees scratch space of its own before each sequence.
type Way = pack | lines | reused | extract | join

// Each run keeps about this many letters, and at least this many sequences.
const kept_size = 600_000_000
const fewest_kept = 24

fn make(way: Way, text: [u8], source: Sequence) -> Sequence {
  match way {
    :pack => twobit.pack(text)
    :lines | :reused => {
      var builder = Builder()
      for line in text.chunks(60) { builder.add_text(line) }
      builder.finish()
    }
    :extract => source.extract(0, source.size, :opposite)
    :join => twobit.join([source.extract(0, 7), source.extract(7, source.size)])
  }
}

// Copies a text in windows, and returns one of them. The allocator is left with the others' pages.
fn middle_window(text: [u8]) -> List<u8> {
  windows = text.chunks(1_000_000).map(window => window.list())
  copy windows[windows.size / 2]
}

fn main() -> u8 {
  [way_name, size_text] = Env.args() else return usage()
  way = Way.all.first_where(way => way_name == way.name) else return usage()
  size = size_text.to_int() else return usage()
  if not (100 <= size <= kept_size) { return usage() }

  masked = ("ACGT".repeat(150) + "acgt".repeat(100)).repeat(size.ceil_div(1000))
  text = masked.bytes[..size]
  source = twobit.pack(text)
  before = process_memory.held()
  var kept = List<Sequence>(), windows = List<List<u8>>()
  count = max(kept_size / size, fewest_kept)
  kept.reserve_exact(count)
  for _ in 0..count {
    if way is :reused { windows.push(middle_window(text)) }
    kept.push(make(way, text, source))
  }

  gained = process_memory.held() - before
  Console.print("{100 * gained / kept.sum(sequence => sequence.storage().total())}")

  // These are named here so that they aren't freed before the second reading.
  if source.size == text.size and windows.size <= kept.size { 0 } else { 1 }
}

fn usage() -> u8 {
  Log.line("usage: memory pack|lines|reused|extract|join LETTERS")
  2
}
