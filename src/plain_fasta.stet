// What reading and writing FASTA have to do, said a byte at a time of plain text. The claims in
// fasta.stet are written in these terms, so they mustn't call its code.

part proofs/plain_fasta

import ../genomes { Record }
import ./labels

pub spec fn is_letter(byte: u8) -> Bool { byte is 'A'..='Z' | 'a'..='z' | '-' | '*' }

pub spec fn is_blank(byte: u8) -> Bool { byte is ' ' | '\t' }

// What a line has turned out to be so far. A header has its bytes after the ">".
pub spec type Line = unknown | header(List<u8>) | letters

// What has been read. If it's refused, `line_number` is the first bad line's.
pub spec data State {
  records: List<Record> = [],
  line_number: Int = 1,
  line: Line = :unknown,
  is_after_cr: Bool = false,
  is_refused: Bool = false,
}

pub spec fn refused_at(line_number: Int) -> State { State { line_number, is_refused: true } }

pub spec fn State.after(self, text: [u8]) -> State {
  opaque

  if text.size == 0 {
    self
  } else {
    @after(text[..text.size - 1]).after_byte(text[text.size - 1])
  }
}

pub spec fn State.after_byte(self, byte: u8) -> State {
  if @is_refused { return self }
  if byte == '\n' { return @after_line() }
  if @is_after_cr { return refused_at(@line_number) }
  if byte == '\r' { return State { ..self, is_after_cr: true } }
  if @line is :header(text) { return State { ..self, line: :header(text + [byte]) } }
  if byte == '>' and @line is :unknown { return State { ..self, line: :header([]) } }
  if is_blank(byte) { return State { ..self, line: :letters } }
  if is_letter(byte) { @after_letters([byte]) } else { refused_at(@line_number) }
}

pub spec fn State.after_letters(self, letters: [u8]) -> State {
  last = @records.last() else return refused_at(@line_number)
  longer = Record { ..last, letters: last.letters + letters }
  State { ..self, records: @records.with_item_at(@records.size - 1, longer), line: :letters }
}

pub spec fn State.after_line(self) -> State {
  :header(text) = @line else return State { records: @records, line_number: @line_number + 1 }

  name = text[..text.find_where(byte => is_blank(byte)) else text.size]
  description = text[min(name.size + 1, text.size)..]
  if not labels.are_allowed(name, description) or any record in @records { record.name == name } {
    return refused_at(@line_number)
  }

  State {
    records: @records + [Record { name, description, letters: [] }],
    line_number: @line_number + 1,
  }
}

// The last line needn't end.
pub spec fn State.at_end(self) -> State {
  if @is_refused { self } else if @is_after_cr { refused_at(@line_number) } else { @after_line() }
}

pub spec fn can_be_written(records: [Record]) -> Bool {
  every record in records {
    every byte in record.letters { is_letter(byte) }
  }
}

// What some records are written as.
pub spec fn text_of(records: [Record], width: Int) -> [u8] {
  opaque

  last = records.last() else return []
  size = last.letters.size
  text_of(records[..records.size - 1], width)
    + (['>'] + header_of(last) + ['\n'])
    + lines(last.letters, 0, size, if width == 0 { size } else { width })
}

pub spec fn header_of(record: Record) -> [u8] {
  if record.description.size == 0 { record.name } else { record.name + [' '] + record.description }
}

// What the letters from `start` on of a sequence of `size` are written as.
pub spec fn lines(letters: [u8], start: Int, size: Int, width: Int) -> [u8] {
  opaque

  last = letters.last() else return []
  earlier = lines(letters[..letters.size - 1], start, size, width)
  earlier + if ends_line(start + letters.size, size, width) { [last, '\n'] } else { [last] }
}

pub spec fn ends_line(count: Int, size: Int, width: Int) -> Bool {
  count == size or (width > 0 and count % width == 0)
}
