// A stretch of a sequence that's short enough to stay in the processor's cache while it's worked
// on.

import ./bases
import ./bits
import ./letters { Strand }
import ./records { Records, Storage }
import ./runs { Offset, block_size }

// Equal letters make equal blocks, however they were put together.
pub type Block { pub readonly size: Offset, codes: List<u8>, record_bytes: List<u8> }

pub Block is Equal

fn Block.new(take codes: List<u8>, take draft: records.Draft) -> Block {
  size = draft.size
  var record_bytes = List<u8>()
  draft.close(edit codes, edit record_bytes)
  codes.shrink_to_fit()
  record_bytes.shrink_to_fit()
  Block { size, codes, record_bytes }
}

pub fn Block.pack(text: [u8]) -> Block {
  require 0 < text.size <= block_size

  var draft = records.Draft()
  draft.add_text(text)
  Block(bases.pack(text), draft)
}

fn Block.records(self) -> Records { Records { bytes: @record_bytes, size: @record_bytes.size } }

pub fn Block.letter(self, at: Offset) -> u8 { @records().letter(at, bases.letter(@codes, at)) }

pub fn Block.add_storage_to(self, edit storage: Storage) {
  storage.bases += @codes.size
  @records().add_storage_to(edit storage)
}

// Fills `text` with one strand of the block's `text.size` letters from `start` on.
pub fn Block.unpack(self, start: Offset, strand: Strand, edit text: [u8]) {
  require start + text.size <= @size

  bases.unpack(@codes, start, strand, edit text)
  if strand is :opposite { text.reverse() }
  @records().apply(start, strand, edit text)
}

// A block that's being put together from parts of others.
pub type Draft {
  pub readonly size: Offset = 0,
  codes: List<u8> = [],
  marked: records.Draft = records.Draft(),
}

pub fn Draft.new() -> Draft { Draft {} }

// How many more letters fit.
pub fn Draft.room(self) -> Offset { block_size - @size }

// Makes room for `count` more letters, so that adding them in parts doesn't move the codes.
pub fn Draft.reserve(edit self, count: Offset) {
  @codes.reserve(bits.byte_size(2 * (@size + count)) - @codes.size)
}

// Adds one strand of `count` letters of `source`, from `start` on.
pub fn Draft.add(edit self, source: Block, start: Offset, count: Offset, strand: Strand) {
  require 0 < count <= @room(), start + count <= source.size

  at = @size
  @size += count
  @codes.grow_to(bits.byte_size(2 * @size), 0)
  bases.transfer(source.codes, start, count, strand, edit @codes, at)
  @marked.add(source.records(), start, count, strand)
}

pub fn Draft.finish(take self) -> Block { Block(take @codes, take @marked) }
