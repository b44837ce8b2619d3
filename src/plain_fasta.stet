// What reading FASTA has to do, said a byte at a time of plain text. The claims in fasta.stet are
// written in these terms, so they mustn't call its code.

import ../genomes { Record }
import ./labels

pub spec fn is_letter(byte: u8) -> Bool { byte is 'A'..='Z' | 'a'..='z' | '-' | '*' }

pub spec fn is_blank(byte: u8) -> Bool { byte is ' ' | '\t' }

// What a line has turned out to be so far. A header has its bytes after the ">".
pub spec type Line = unknown | header(List<u8>) | letters

// What has been read. If it's refused, `line_number` is the first bad line's.
pub spec data State {
  records: List<Record> = [],
  line_number: Int = 1,
  line: Line = :unknown,
  is_after_cr: Bool = false,
  is_refused: Bool = false,
}

pub spec fn refused_at(line_number: Int) -> State { State { line_number, is_refused: true } }

pub spec fn State.after(self, text: [u8]) -> State {
  opaque

  if text.size == 0 {
    self
  } else {
    @after(text[..text.size - 1]).after_byte(text[text.size - 1])
  }
}

pub spec fn State.after_byte(self, byte: u8) -> State {
  if @is_refused { return self }
  if byte == '\n' { return @after_line() }
  if @is_after_cr { return refused_at(@line_number) }
  if byte == '\r' { return State { ..self, is_after_cr: true } }
  if @line is :header(text) { return State { ..self, line: :header(text + [byte]) } }
  if byte == '>' and @line is :unknown { return State { ..self, line: :header([]) } }
  if is_blank(byte) { return State { ..self, line: :letters } }
  if is_letter(byte) { @after_letters([byte]) } else { refused_at(@line_number) }
}

pub spec fn State.after_letters(self, letters: [u8]) -> State {
  last = @records.last() else return refused_at(@line_number)
  longer = Record { ..last, letters: last.letters + letters }
  State { ..self, records: @records.with_item_at(@records.size - 1, longer), line: :letters }
}

pub spec fn State.after_line(self) -> State {
  :header(text) = @line else return State { records: @records, line_number: @line_number + 1 }

  name = text[..text.find_where(byte => is_blank(byte)) else text.size]
  description = text[min(name.size + 1, text.size)..]
  if not labels.are_allowed(name, description) or any record in @records { record.name == name } {
    return refused_at(@line_number)
  }

  State {
    records: @records + [Record { name, description, letters: [] }],
    line_number: @line_number + 1,
  }
}

// The last line needn't end.
pub spec fn State.at_end(self) -> State {
  if @is_refused { self } else if @is_after_cr { refused_at(@line_number) } else { @after_line() }
}

// It makes no difference where the input is cut.
pub proof fn State.reads_in_pieces(self, first: [u8], second: [u8]) {
  decreases second.size

  claim @after(first).after(second) == @after(first + second)

  if second.size > 0 { @reads_in_pieces(first, second[..second.size - 1]) }
}

pub proof fn State.stays_refused(self, text: [u8]) {
  require @is_refused
  decreases text.size

  claim @after(text) == self

  if text.size > 0 { @stays_refused(text[..text.size - 1]) }
}

pub proof fn State.reads_letters(self, letters: [u8]) {
  require not @is_refused, not @is_after_cr, @line is not :header(_)
  require letters.size > 0, every byte in letters { is_letter(byte) }
  decreases letters.size

  claim @after(letters) == @after_letters(letters)

  unfold @after(letters) 2
  if letters.size > 1 { @reads_letters(letters[..letters.size - 1]) }
}

// What a reader needs to know to go on from `from` to `to`, or to stop there.
pub proof fn State.takes_a_step(self, text: [u8], from: Int, to: Int) {
  require 0 <= from < to <= text.size

  spec (before, reached) = (@after(text[..from]), @after(text[..to]))
  claim reached == before.after(text[from..to])
  claim if to == from + 1 { reached == before.after_byte(text[from]) }
  claim if reached.is_refused { @after(text) == reached }

  @reads_in_pieces(text[..from], text[from..to])
  @reads_in_pieces(text[..to], text[to..])
  if reached.is_refused { reached.stays_refused(text[to..]) }
}
