part of records

// Says that `got` is what a letter reads as once the records before `key` have been applied. At
// first, a base may have its case already.
pub spec fn is_applied(got: u8, letter: u8, strand: Strand, key: Int) -> Bool {
  opaque

  wanted = plain.read_as(letter, strand)
  if plain.is_base(letter) {
    got == wanted or (key < 0 and got == plain.uppercase(wanted))
  } else if key_of(letter) < key {
    got == wanted
  } else {
    ((got & 0x20) != 0) == (key >= 0 and plain.is_lowercase(letter))
  }
}

pub spec fn applied(got: u8, strand: Strand, key: Int) -> u8 {
  if key < 0 { got | 0x20 } else { plain.read_as(letter_for(key), strand) | (got & 0x20) }
}

pub proof fn applies_a_record(got: u8, letter: u8, strand: Strand, from: Int, key: Int) {
  require is_applied(got, letter, strand, from), lowercase_key <= from <= key < key_limit
  require not (from <= key_of(letter) < key), not (from < 0 <= key and plain.is_lowercase(letter))

  claim is_applied(
    if is_marked(letter, key) { applied(got, strand, key) } else { got },
    letter,
    strand,
    key + 1,
  )

  plain.keeps_kinds(letter)
}

// What a stored code unpacks to is a fit start for the records, with or without a base's case.
pub proof fn unpacks_to(letter: u8, strand: Strand) {
  spec base = bases.base_for(if plain.is_base(letter) { bases.code_of(letter) } else { 0 }, strand)
  spec cased = if plain.is_lowercase(letter) { base | 0x20 } else { base }
  claim is_applied(base, letter, strand, lowercase_key)
  claim if plain.is_base(letter) {
    cased == plain.read_as(letter, strand) and is_applied(cased, letter, strand, lowercase_key)
  }
}
