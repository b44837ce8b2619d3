// Regions of a sequence, and the parts of blocks that they cover.

must only panic explicitly

import ./letters { Strand }
import ./plain
import ./runs { Offset, block_size }

// `start` and `end` are positions on the forward strand, whichever strand is read.
pub data Region { start: Size, end: Size, strand: Strand } where start <= end

// A sequence has at most 2^56 letters. The limit shows that `Span.first` can't overflow.
type BlockIndex = Int where 0 <= it <= (1 << 56) / block_size

// The `size` letters from `start` on, in the block with the index `block`.
pub data Span { block: BlockIndex, start: Offset, size: Offset }

// The position of the span's first letter in its whole sequence.
pub inline fn Span.first(self) -> Int { @block * block_size + @start }

pub fn Region.size(self) -> Size { @end - @start }

// Returns the part of the region that its strand reads from its letter `from` up to its letter
// `to`.
pub fn Region.part(self, from: Size, to: Size) -> Region {
  require from <= to <= @size()
  claim result.strand == @strand and result.size() == to - from
  claim result.start == if @strand is :forward { @start + from } else { @end - to }

  match @strand {
    :forward => Region { ..self, start: @start + from, end: @start + to }
    :opposite => Region { ..self, start: @end - to, end: @end - from }
  }
}

pub proof fn Region.part_has_text(self, text: [u8], from: Int, to: Int) {
  require @end <= text.size, 0 <= from <= to <= @end - @start

  spec first = if @strand is :forward { @start + from } else { @end - to }
  claim plain.region(text, first, first + to - from, @strand)
    == plain.region(text, @start, @end, @strand)[from..to]
}

// Returns what to read next from one block, once `done` of the region's letters have been read.
// It's at most `limit` letters.
pub fn Region.next_span(self, done: Size, limit: Offset = block_size) -> Span {
  require done < @size(), limit > 0

  claim 0 < result.size <= min(limit, @size() - done) and result.start + result.size <= block_size
  claim result.block * block_size + result.start == match @strand {
    :forward => @start + done
    :opposite => @end - done - result.size
  }

  wanted = min(@size() - done, limit)
  match @strand {
    :forward => {
      first = @start + done
      start = first % block_size
      Span { block: first / block_size, start, size: min(wanted, block_size - start) }
    }
    :opposite => {
      last = @end - done - 1
      end = last % block_size + 1
      size = min(wanted, end)
      Span { block: last / block_size, start: end - size, size }
    }
  }
}
