// One block of a sequence as it's saved: its codes and then its records, just as a packed sequence
// holds them.
//
// A packed sequence's readers trust its bytes, and `==` relies on their having one form. A file can
// be forged, so its blocks never become part of a sequence. They're unpacked here, with each number
// checked, and the letters are packed again.

must only panic explicitly

part proofs/saved_block

import ./bases
import ./bits
import ./format { codes_of, has_none, records_from }
import ./letters
import ./marks
import ./packed { Packed, codes_size }
import ./plain { is_marked, key_limit }
import ./record_header { Header, header_size, lowercase_key }
import ./records { Record }
import ./runs { Offset, Runs, block_size }

// The codes, and a bitmap for lowercase and for each byte.
pub const largest_size = block_size / 4 + 257 * (header_size + block_size / 8)

// Says that these are the bytes that a block's text is saved as.
pub spec fn is_saved(saved: [u8], block: [u8]) -> Bool {
  opaque

  block.size <= block_size and saved == codes_of(block) + records_from(block, plain.lowercase_key)
}

pub fn bytes_of(source: Packed, block: Size) -> List<u8> {
  proved require source.is_valid(), block * block_size < source.size

  claim is_saved(result, plain.block(source.text, block))
  claim codes_size(plain.block(source.text, block).size) <= result.size <= largest_size

  proof has_codes(source.bytes, source.text, block)
  proof format.block_is_limited(plain.block(source.text, block), lowercase_key)
  end = min((block + 1) * block_size, source.size)
  own = source.records(block)
  source.bytes[block * block_size / 4..codes_size(end)] + own.bytes[..own.size]
}

// Fills `text` with the letters from `start` on of a block of `size` letters. Returns false if the
// bytes can't be read as such a block.
pub fn unpack(saved: [u8], size: Offset, start: Offset, edit text: [u8]) -> Bool {
  require start + text.size <= size

  claim every block: List<u8> {
    if block.size == size and is_saved(saved, block) {
      result and text == block[start..start + text.size]
    }
  }

  if saved.size < codes_size(size) { return false }

  bytes = saved + [runs.past_the_end; runs.padding]
  bases.unpack(bytes, start, :forward, edit text)
  prove every block: List<u8> {
    if block.size == size and is_saved(saved, block) {
      is_read_up_to(bytes, codes_size(size), block, lowercase_key, text, start)
    }
  } by {
    starts_reading(saved, bytes, block, text, start)
  }

  // The keys have to rise, which limits the work that a forged block can ask for.
  var at = codes_size(size), least_key = lowercase_key
  while at < saved.size {
    invariant every block: List<u8> {
      if block.size == size and is_saved(saved, block) {
        is_read_up_to(bytes, at, block, least_key, text, start)
      }
    }

    decreases saved.size - at

    prove every block: List<u8> {
      if block.size == size and is_saved(saved, block) {
        checked_record(bytes, at, size) is some(found) and is_next(found, bytes, block, least_key)
      }
    } by {
      finds_record(bytes, at, block, least_key, text, start)
    }

    record = checked_record(bytes, at, size) else return false
    if record.key < least_key { return false }

    spec before = text
    record.marks.apply(start, :forward, edit text, record.change(:forward))
    prove every block: List<u8> {
      if block.size == size and is_saved(saved, block) {
        is_read_up_to(bytes, record.end, block, record.key + 1, text, start)
      }
    } by {
      applies_record(record, bytes, at, block, least_key, before, text, start)
    }

    (at, least_key) = (record.end, record.key + 1)
  }

  prove every block: List<u8> {
    if block.size == size and is_saved(saved, block) { text == block[start..start + text.size] }
  } by {
    ends_reading(bytes, at, block, least_key, text, start)
  }

  true
}

// Returns the record at `at` in a block of `size` letters, if its marks are safe to read.
fn checked_record(bytes: [u8], at: Size, size: Offset) -> Record? {
  require at + runs.padding <= bytes.size

  claim if result is some(record) {
    record.marks.reaches(size) and at < record.end <= bytes.size - runs.padding
  }

  marks_size = Header.read(bytes, at).marks_size
  if at + header_size + marks_size > bytes.size - runs.padding { return none }

  record = Record.read(bytes, at)
  is_safe = match record.marks {
    :runs(own) => marks_size % marks.bytes_per_run == 0 and own.is_safe_to_read()
    :bitmap(_) => marks_size == bits.byte_size(size)
  }

  if is_safe { record } else { none }
}
