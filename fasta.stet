// Reads and writes genomes as FASTA.

pub module
must only panic explicitly

import grants
import io
import ./genomes { BadLabel, Genome }
import ./src/plain_fasta { State, is_letter, refused_at }
import ./twobit { Builder, Sequence }

// The letters that FASTA can hold.
const fasta_letters = ascii_set_where(byte => byte is 'A'..='Z' | 'a'..='z' | '-' | '*')

const blanks = ascii_set(" \t")

pub type Reason = bad_byte(u8) | letter_before_header | bad_header(BadLabel)

// Why an input was refused, and its first bad line, counting from 1.
pub data BadFasta { line: Int, reason: Reason }

pub BadFasta is Shown {
  fn text(self) -> Text {
    reason = match @reason {
      :bad_byte(byte) => "the byte 0x{byte.hex(2)} isn't a letter"
      :letter_before_header => "a letter comes before the first \">\""
      :bad_header(label) => "{label}"
    }

    "line {@line}: {reason}"
  }
}

// Reads a whole file or a pipe. A file whose size or modification time changes meanwhile fails with
// an `io.Error` whose reason is `:busy`.
pub fn read(file: io.File) -> Genome fails BadFasta | io.Error uses files.read {
  // A pipe's time changes whenever it's written to.
  if file.stat().kind is not :file { return read_to_end(file) }

  // A file that's found to be cut short is `:busy`, so other changes get that reason too.
  file.fail_if_changed(() => read_to_end(file)) catch io.Error { reason: :changed, .. } {
    fail file.error(:busy)
  }
}

fn read_to_end(file: io.File) -> Genome fails BadFasta | io.Error {
  var reader = Reader()
  file.read_with(f: piece => reader.add(piece))
  reader.finish()
}

// What the line that's being read has turned out to be. A header has its bytes after the ">".
type Line = unknown | header(List<u8>) | letters

// Reads FASTA from pieces that are cut anywhere. Letters are packed as they come.
pub type Reader {
  genome: Genome = Genome(),  // Its last sequence is empty until all of its letters are read.
  letters: Builder = Builder(),
  line_number: Int = 1,
  line: Line = :unknown,
  is_after_cr: Bool = false,  // The last byte was a CR, which is only allowed if an LF is next.
  refusal: BadFasta? = none,
}

// What the pieces so far amount to.
internal spec fn Reader.state(self) -> State {
  if @refusal is some(refusal) { return refused_at(refusal.line) }

  records = @genome.records()
  State {
    records: if records.last() is some(last) {
      records.with_item_at(records.size - 1, genomes.Record {
        ..last,
        letters: @letters.contents(),
      })
    } else {
      []
    },
    line_number: @line_number,
    line: match @line {
      :unknown => :unknown
      :header(text) => :header(text)
      :letters => :letters
    },
    is_after_cr: @is_after_cr,
  }
}

// Says that a step has come to the `wanted` state, or `has_failed` at the line where that's
// refused.
spec fn Reader.has_reached(self, wanted: State, has_failed: Bool) -> Bool {
  @refusal is none and wanted == if has_failed { refused_at(@line_number) } else { @state() }
}

pub fn Reader.new() -> Reader {
  claim result.state() == State {}

  Reader {}
}

// Reads the next piece. After a refusal, every call gives that refusal again.
pub fn Reader.add(edit self, piece: [u8]) fails BadFasta {
  claim @state() == (old self).state().after(piece)
  claim fails == @state().is_refused
  claim if fails BadFasta(bad) { bad.line == @state().line_number }

  if @refusal is some(refusal) { fail refusal }

  @add_piece(piece) catch reason {
    refusal = BadFasta { line: @line_number, reason }
    @refusal = refusal
    fail refusal
  }
}

// Ends the input, and returns its genome.
pub fn Reader.finish(take self) -> Genome fails BadFasta {
  spec end = (old self).state().at_end()
  claim fails == end.is_refused
  claim if fails BadFasta(bad) { bad.line == end.line_number }
  claim if succeeds { result.records() == end.records }

  if @refusal is some(refusal) { fail refusal }

  @end_input() catch reason { fail BadFasta { line: @line_number, reason } }
  take @genome
}

fn Reader.add_piece(edit self, piece: [u8]) fails Reason {
  spec first = (old self).state()
  proved require @refusal is none

  claim @has_reached(first.after(piece), fails)

  var at: Size = 0
  while at < piece.size {
    invariant at <= piece.size and @has_reached(first.after(piece[..at]), false)
    decreases piece.size - at

    end = if @is_after_cr or @line is :header(_) { at } else { piece.skip(at, fasta_letters) }
    proof first.takes_a_step(piece, at, max(end, at + 1))
    if end > at {
      proof @state().reads_letters(piece[at..end])
      @add_letters(piece[at..end])
      at = end
    } else {
      @add_other(piece[at])
      at += 1
    }
  }
}

inline fn Reader.add_letters(edit self, letters: [u8]) fails Reason {
  proved require @refusal is none

  claim @has_reached((old self).state().after_letters(letters), fails)

  if @genome.sequences.is_empty() { fail :letter_before_header }
  @letters.add_text(letters)
  @line = :letters
}

// Reads a byte that isn't one of a sequence's letters.
inline fn Reader.add_other(edit self, byte: u8) fails Reason {
  proved require @refusal is none, @is_after_cr or @line is :header(_) or not is_letter(byte)

  claim @has_reached((old self).state().after_byte(byte), fails)

  if byte == '\n' {
    @end_line()
  } else if @is_after_cr {
    fail @stray_cr()
  } else if byte == '\r' {
    @is_after_cr = true
  } else if edit @line is :header(text) {
    text.push(byte)
  } else if byte == '>' and @line is :unknown {
    @line = :header([])
  } else if blanks.has(byte) {
    @line = :letters
  } else {
    fail :bad_byte(byte)
  }
}

// Says why a CR with no LF is refused. That doesn't wait for the line's end, since a file with only
// CRs would be held as one header.
fn Reader.stray_cr(self) -> Reason {
  :header(text) = @line else return :bad_byte('\r')
  if not text.any(byte => blanks.has(byte)) { return :bad_header(:bad_name) }
  :bad_header(:bad_description)
}

inline fn Reader.end_line(edit self) fails Reason {
  proved require @refusal is none

  claim @has_reached((old self).state().after_line(), fails)

  if replace(edit @line, :unknown) is :header(text) {
    @end_sequence()
    name_end = text.find_in(blanks) else text.size
    description = text[min(name_end + 1, text.size)..]
    @genome.add(text[..name_end], twobit.pack(""), description) catch label {
      fail Reason.bad_header(label)
    }
  }

  @line_number += 1
  @is_after_cr = false
}

fn Reader.end_sequence(edit self) {
  proved require @refusal is none

  claim @genome.records() == (old self).state().records and @letters.contents() == []
  claim identical(self, Reader { ..old self, genome: @genome, letters: @letters })

  sequence = replace(edit @letters, Builder()).finish()
  if not @genome.sequences.is_empty() { @genome.replace_last(sequence) }
}

fn Reader.end_input(edit self) fails Reason {
  proved require @refusal is none

  if @is_after_cr { fail @stray_cr() }
  @end_line()
  @end_sequence()
}

// The sequence `name` has a letter at `position` that reading FASTA wouldn't keep.
pub data BadLetter { name: List<u8>, position: Size }

pub BadLetter is Shown {
  fn text(self) -> Text {
    "FASTA can't hold the letter at position {@position} of {@name.utf8_lossy()}"
  }
}

// Writes the file `name`, which is replaced whole or not at all. A line has up to `width` letters,
// or all of its sequence's if that's 0.
pub fn write(genome: Genome, folder: grants.Writable, name: Str, width: Size = 60)
    fails BadLetter | io.Error uses files {
  check_letters(genome)
  folder.save_with(name, add => { _ = write_checked(genome, width, piece => add(piece)) })
}

// Like `write`, but passes the text to `add` a piece at a time. If a letter is refused, `add` is
// never called.
pub fn write_with<E>(genome: Genome, width: Size = 60, add: fn([u8]) fails E) fails BadLetter | E {
  check_letters(genome)
  _ = write_checked(genome, width, piece => add(piece))
}

// A sequence is unpacked this many letters at a time, so that a long one is never held as text.
const part_size = 1 << 16

fn part_of(sequence: Sequence, start: Size) -> List<u8> {
  require start <= sequence.size

  claim result == sequence.contents[start..min(start + part_size, sequence.size)]

  sequence.letters(start, min(start + part_size, sequence.size)) catch _ { never }
}

fn check_letters(genome: Genome) fails BadLetter {
  claim succeeds == plain_fasta.can_be_written(genome.records())

  for position, sequence in genome.sequences {
    if first_bad_letter(sequence) is some(at) {
      fail BadLetter { name: genome.labels.key_at(position), position: at }
    }
  }
}

fn first_bad_letter(sequence: Sequence) -> Size? {
  claim result == sequence.contents.find_where(byte => not is_letter(byte))

  for start in 0..sequence.size by part_size {
    letters = part_of(sequence, start)
    kept = letters.skip(0, fasta_letters)
    if kept < letters.size { return start + kept }
  }

  none
}

// Returns all that it passed to `add`, which only claims can read.
fn write_checked<E>(genome: Genome, width: Size, add: fn([u8]) fails E) -> ProofOnly<List<u8>>
    fails E {
  claim if succeeds { result == plain_fasta.text_of(genome.records(), width) }

  spec var added = List<u8>()
  for position, sequence in genome.sequences {
    // What has been added is the text of the sequences before this one.
    invariant added == plain_fasta.text_of(genome.records()[..position], width)

    header = header_line(genome, position)
    add(header)

    lines =
      write_lines(sequence, if width == 0 { sequence.size } else { width }, piece => add(piece))
    spec added = added + header + lines
  }

  proof_only(added)
}

// This is apart from `write_checked`, which is generic. An importer has to prove that one's guards
// again, and can't use the claim that each sequence has a label.
fn header_line(genome: Genome, position: Size) -> List<u8> {
  require position < genome.sequences.size

  claim result == ['>'] + plain_fasta.header_of(genome.records()[position]) + ['\n']

  (name, description) = (genome.labels.key_at(position), genome.labels.value_at(position))
  space = if description.is_empty() { "" } else { " " }
  concat([">", name, space, description, "\n"])
}

fn write_lines<E>(sequence: Sequence, width: Size, add: fn([u8]) fails E) -> ProofOnly<List<u8>>
    fails E {
  spec letters = sequence.contents
  require width > 0 or sequence.size == 0

  claim if succeeds { result == plain_fasta.lines(letters, 0, letters.size, width) }

  spec var added = List<u8>()
  var start: Size = 0
  while start < sequence.size {
    invariant start <= letters.size
      and added == plain_fasta.lines(letters[..start], 0, letters.size, width)
    decreases sequence.size - start

    part = part_of(sequence, start)
    text = lines_of(part, start, sequence.size, width)
    add(text)
    spec added = added + text
    proof plain_fasta.splits_lines(letters[..start + part.size], start, 0, letters.size, width)
    start = min(start + part_size, sequence.size)
  }

  proof_only(added)
}

// Returns the letters from `start` on of a sequence of `size`, with an LF after each that ends a
// line.
fn lines_of(letters: [u8], start: Size, size: Size, width: Size) -> List<u8> {
  proved require width > 0, 0 < letters.size <= size - start

  claim result == plain_fasta.lines(letters, start, size, width)

  var text = List<u8>(), rest = letters, room = width - start % width
  text.reserve_exact(letters.size + letters.size / width + 2)
  while rest.size > room {
    spec at = start + letters.size - rest.size

    invariant 0 < rest.size <= letters.size and room == width - at % width
    invariant text + plain_fasta.lines(rest, at, size, width)
      == plain_fasta.lines(letters, start, size, width)
    decreases rest.size

    proof plain_fasta.splits_lines(rest, room, at, size, width)
    proof plain_fasta.one_line(rest[..room], at, size, width)
    text.extend(rest[..room])
    text.push('\n')
    rest = rest[room..]
    room = width
  }

  proof plain_fasta.one_line(rest, start + letters.size - rest.size, size, width)
  text.extend(rest)
  if rest.size == room or start + letters.size == size { text.push('\n') }
  text
}
