import ./tests/samples { Sample, every_byte }

test "letters keep their case, and unknown ones are kept" {
  sequence = pack("ACgtNnR")
  expect sequence.size == 7
  expect List.filled_by(7, at => sequence.letter(at)) == ['A', 'C', 'g', 't', 'N', 'n', 'R']
}

test "there's no letter outside the sequence" {
  expect pack("ACGT").letter(each(-1, 4, Int.min_value(), Int.max_value())) is none
  expect pack("").letter(0) is none
}

test "every byte is kept" {
  sequence = pack(every_byte)
  for at, byte in every_byte { expect sequence.letter(at) == byte }
}

test "each letter matches the text" (sample: Sample) {
  text = sample.letters()
  sequence = pack(text)
  expect sequence.size == text.size
  for at, byte in text { expect sequence.letter(at) == byte }
}
