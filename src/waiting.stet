// Text that waits to be packed, since packing each short line by itself would be slow.

must only panic explicitly

import ./writer { batch_size }

// The text is the first `size` of `bytes`, which grow as they're needed, up to a batch.
pub type Waiting { pub readonly size: Size = 0, bytes: List<u8> = [] }
  claim @size <= @bytes.size <= batch_size

pub fn Waiting.new() -> Waiting { Waiting {} }

pub fn Waiting.text(self) -> [u8] { @bytes[..@size] }

pub fn Waiting.clear(edit self) { @size = 0 }

// Adds a line, unless that would take more room than it has now.
pub inline fn Waiting.try_add(edit self, line: [u8]) -> Bool {
  claim @text() == if result { (old self).text() + line } else { (old self).text() }

  end = @size + line.size
  if end > @bytes.size { return false }

  edit place = @bytes[@size..end]
  @size = end

  // A call to copy a line of the usual width would take longer than the copying.
  if 32 <= line.size <= 64 {
    copy_ends(line, 32, edit place)
  } else if 64 < line.size <= 128 {
    copy_ends(line, 64, edit place)
  } else {
    place.copy_from(line)
  }

  true
}

inline fn copy_ends(from: [u8], size: Size, edit to: [u8]) {
  require size <= from.size, to.size == from.size
  proved require from.size <= 2 * size

  claim to == from

  to[..size].copy_from(from[..size])
  to[from.size - size..].copy_from(from[from.size - size..])
}

// Adds as much of a text as a batch has room for, and returns how much that was.
pub fn Waiting.fill_from(edit self, text: [u8]) -> Size {
  claim result == min(text.size, batch_size - old @size)
  claim @text() == (old self).text() + text[..result]

  part = text.first_items(batch_size - @size)
  end = @size + part.size
  @bytes.grow_to(min(2 * end + 64, batch_size), 0)
  @bytes[@size..end].copy_from(part)
  @size = end
  part.size
}
