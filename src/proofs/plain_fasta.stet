part of plain_fasta

// It makes no difference where the input is cut.
pub proof fn State.reads_in_pieces(self, first: [u8], second: [u8]) {
  decreases second.size

  claim @after(first).after(second) == @after(first + second)

  if second.size > 0 { @reads_in_pieces(first, second[..second.size - 1]) }
}

pub proof fn State.stays_refused(self, text: [u8]) {
  require @is_refused
  decreases text.size

  claim @after(text) == self

  if text.size > 0 { @stays_refused(text[..text.size - 1]) }
}

pub proof fn State.reads_letters(self, letters: [u8]) {
  require not @is_refused, not @is_after_cr, @line is not :header(_)
  require letters.size > 0, every byte in letters { is_letter(byte) }
  decreases letters.size

  claim @after(letters) == @after_letters(letters)

  if letters.size > 1 { @reads_letters(letters[..letters.size - 1]) }
}

// What a reader needs to know to go on from `from` to `to`, or to stop there.
pub proof fn State.takes_a_step(self, text: [u8], from: Int, to: Int) {
  require 0 <= from < to <= text.size

  spec (before, reached) = (@after(text[..from]), @after(text[..to]))
  claim reached == before.after(text[from..to])
  claim if to == from + 1 { reached == before.after_byte(text[from]) }
  claim if reached.is_refused { @after(text) == reached }
}

pub proof fn splits_lines(letters: [u8], at: Int, start: Int, size: Int, width: Int) {
  require 0 <= at <= letters.size
  decreases letters.size

  claim lines(letters, start, size, width)
    == lines(letters[..at], start, size, width) + lines(letters[at..], start + at, size, width)

  if at < letters.size {
    splits_lines(letters[..letters.size - 1], at, start, size, width)
  }
}

// The letters go no further than the end of a line.
pub proof fn one_line(letters: [u8], start: Int, size: Int, width: Int) {
  spec end = start + letters.size

  require width > 0, start >= 0, end <= size, 0 < letters.size <= width - start % width
  decreases letters.size

  spec is_full = letters.size == width - start % width
  claim (end % width == 0) == is_full
  claim lines(letters, start, size, width)
    == if is_full or end == size { letters + ['\n'] } else { letters }

  if letters.size > 1 { one_line(letters[..letters.size - 1], start, size, width) }
}

// FASTA that's written reads back as the same records.
pub proof fn reads_back(records: [Record], width: Int) {
  require can_be_written(records)
  require every j, record in records {
    labels.are_allowed(record.name, record.description)
      and every i in 0..j { records[i].name != record.name }
  }

  decreases records.size

  spec end = State {}.after(text_of(records, width))
  claim end == State { records, line_number: end.line_number }

  if records.last() is some(last) {
    spec (earlier, size) = (records[..records.size - 1], last.letters.size)
    spec (front, header) = (text_of(earlier, width), ['>'] + header_of(last) + ['\n'])
    spec own_width = if width == 0 { size } else { width }
    reads_back(earlier, width)
    State {}.after(front).reads_header(last)
    State {}.reads_in_pieces(front, header)
    State {}.after(front + header).reads_lines(last.letters, size, own_width)
  }
}

proof fn State.reads_header(self, record: Record) {
  require self == State { records: @records, line_number: @line_number }
  require labels.are_allowed(record.name, record.description),
    every other in @records { other.name != record.name }

  spec text = header_of(record)
  claim @after(['>'] + text + ['\n']) == State {
    records: @records + [Record { ..record, letters: [] }],
    line_number: @line_number + 1,
  }

  @keeps_header(text)
}

proof fn State.keeps_header(self, text: [u8]) {
  require self == State { records: @records, line_number: @line_number }
  require every byte in text { byte is not '\r' | '\n' }
  decreases text.size

  claim @after(['>'] + text) == State { ..self, line: :header(text) }

  if text.size > 0 { @keeps_header(text[..text.size - 1]) }
}

// The letters are the first of a sequence of `size`, whose header was the last line.
proof fn State.reads_lines(self, letters: [u8], size: Int, width: Int) {
  require self == State { records: @records, line_number: @line_number }
  require @records.size > 0,
    @records[@records.size - 1].letters == [],
    every byte in letters { is_letter(byte) }
  decreases letters.size

  spec end = @after(lines(letters, 0, size, width))
  claim end == State {
    records: @after_letters(letters).records,
    line_number: end.line_number,
    line: if letters.size == 0 or ends_line(letters.size, size, width) {
      :unknown
    } else {
      :letters
    },
  }

  if letters.last() is some(last) {
    spec earlier = lines(letters[..letters.size - 1], 0, size, width)
    @reads_lines(letters[..letters.size - 1], size, width)
    unfold @after(earlier + [last])
    unfold @after(earlier + [last, '\n'])
  }
}
