import random
import ./tests/model
import ./tests/samples { Cut, Sample, Style, between, every_byte, letters_in }

test "letters keep their case, and unknown ones are kept" {
  sequence = pack("ACgtNnR")
  expect sequence.size == 7
  expect List.filled_by(7, at => sequence.letter(at)) == ['A', 'C', 'g', 't', 'N', 'n', 'R']
}

test "there's no letter outside the sequence" {
  expect pack("ACGT").letter(each(-1, 4, Int.min_value(), Int.max_value())) is none
  expect pack("").letter(0) is none
}

test "every byte is kept" {
  sequence = pack(every_byte)
  expect sequence.unpack() == every_byte
  for at, byte in every_byte { expect sequence.letter(at) == byte }
}

test "each letter matches the text" (sample: Sample) {
  text = sample.letters()
  sequence = pack(text)
  expect sequence.size == text.size
  for at, byte in text { expect sequence.letter(at) == byte }
}

test "a sequence prints as its text" {
  expect "{pack("ACgtNnR")}" == "ACgtNnR"
  expect "{pack("")}" == ""
}

test "a region outside the sequence is refused" {
  (start, end) = each((-1, 2), (0, 5), (3, 2), (5, 5), (Int.min_value(), Int.max_value()))
  expect pack("ACGT").letters(start, end) fails BadRegion { start, end, size: 4 }
}

expect "{BadRegion { start: 2, end: 9, size: 4 }}"
  == "2..9 isn't a region of a sequence of 4 letters"

test "every region of a short text matches it" {
  var rng = random.new(1)
  text = letters_in(each(Style.all), 140, edit rng)
  strand = each(Strand.all)
  sequence = pack(text)
  for start in 0..=text.size {
    for end in start..=text.size {
      expect sequence.letters(start, end, strand) == model.region(text, start, end, strand)
    }
  }
}

test "a region's letters match the text" (sample: Sample, a: Cut, b: Cut) {
  text = sample.letters()
  (start, end) = between(a, b, text.size)
  sequence = pack(text)
  expect sequence.unpack() == text
  expect sequence.letters(start, end) == text[start..end]
  expect sequence.letters(start, end, :opposite) == model.opposite(text[start..end])
}

test "the opposite strand reads backward, with each letter's complement in its own case" {
  expect pack("AACgtNn-").letters(0, 8, :opposite) == "-nNacGTT"
  expect pack("AACgtNn-").letters(1, 4, :opposite) == "cGT"
  expect pack("RYKMBVDHSWNUr").letters(0, 13, :opposite) == "yUNWSDHBVKMRY"
  expect pack(every_byte).letters(0, 256, :opposite) == model.opposite(every_byte)
}
