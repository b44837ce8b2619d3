// Reads in.fa in the current folder, and prints what it gave. If a change is named, another task
// makes that once the read has begun. It needs Linux's /proc.

import fasta
import io
import tasks

type Change = grow | overwrite | cut | rename | delete | replace

// None of these calls waits, so the read doesn't go on meanwhile.
fn make(change: Change) {
  file = io.open_to_write("in.fa", durable: false)
  match change {
    :grow => file.write_at(file.size(), "{"A".repeat(60)}\n".repeat(100_000))
    :overwrite => {
      file.write_at(">chr1\n".size, "C")
      file.write_at(file.size() - 2, "C")
    }
    :cut => file.resize(file.size() / 2)
    :rename => io.rename("in.fa", "moved.fa", durable: false)
    :delete => io.remove("in.fa", durable: false)
    :replace => io.rename("other.fa", "in.fa", durable: false)
  }

  Console.print("changed")
}

// Prints each sequence's name and size, its first and last four letters, and its number of A's.
fn report(file: io.File) {
  genome = fasta.read(file) catch io.Error { reason: :busy, .. } {
    Console.print("refused")
    return
  }

  for one in genome.list() {
    text = (genome.get(one.name) else panic("a listed name is known")).unpack()
    ends = "{text.first_items(4).utf8_lossy()}..{text.last_items(4).utf8_lossy()}"
    Console.print("{one.name.utf8_lossy()} {one.size} {ends} {text.count(letter => letter == 'A')}")
  }
}

fn bytes_read() -> Int {
  io.read_text("/proc/self/io").words().get(1)?.to_int() else panic("rchar has no number")
}

fn main() {
  file = io.open("in.fa")
  [name] = Env.args() else return report(file)
  change = Change.all.first_where(one => name == one.name) else panic("no such change")
  _ = tasks.all(
    () => report(file),
    () => {
      while bytes_read() < 1_000_000 { _ = tasks.sleep(1ms) }
      make(change)
    },
  )
}
