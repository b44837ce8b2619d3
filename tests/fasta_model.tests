// FASTA as docs/calls.md and NOTES.md describe it, worked out on whole lines of plain text. Nothing
// here calls the package.

pub data Record { name: List<u8>, description: List<u8>, letters: List<u8> = [] }

pub data BadLine { number: Int }

pub fn is_letter(byte: u8) -> Bool { byte.is_letter() or byte == '-' or byte == '*' }

pub fn read(text: [u8]) -> List<Record> fails BadLine {
  var records = List<Record>()
  lines = text.split('\n').list()
  for index, whole in lines {
    line = if index + 1 < lines.size { whole.strip_suffix("\r") else whole } else { whole }
    if line.strip_prefix(">") is some(header) {
      end = header.find_where(byte => byte == ' ' or byte == '\t') else header.size
      name = header[..end]
      if name.is_empty() or header.has('\r') or records.any(record => record.name == name) {
        fail BadLine { number: index + 1 }
      }

      records.push(Record { name, description: header.slice(end + 1, header.size) else [] })
      continue
    }

    for byte in line {
      if byte == ' ' or byte == '\t' { continue }
      if not is_letter(byte) or records.is_empty() { fail BadLine { number: index + 1 } }
      records[records.size - 1].letters.push(byte)
    }
  }

  records
}

pub fn write(records: [Record], width: Size) -> List<u8> {
  var text = List<u8>()
  for record in records {
    text.extend(concat([">", record.name]))
    if not record.description.is_empty() { text.extend(concat([" ", record.description])) }
    text.push('\n')
    for at, letter in record.letters {
      text.push(letter)
      if at + 1 == record.letters.size or (width > 0 and (at + 1) % width == 0) { text.push('\n') }
    }
  }

  text
}
