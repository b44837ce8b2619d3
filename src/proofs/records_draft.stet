part of records_draft

// Says that `places` has the text's marks for one key, though it may stop short of the text's end.
spec fn holds(places: MarksDraft, text: [u8], key: Int) -> Bool {
  opaque

  places.is_open()
    and places.extent() <= text.size
    and every i in 0..text.size { places.has(i) == is_marked(text[i], key) }
}

proof fn holds_added(before: MarksDraft, places: MarksDraft, text: [u8], more: [u8], key: Int) {
  require holds(before, text, key), places.is_open(), places.extent() == text.size + more.size
  require every i in 0..text.size { places.has(i) == before.has(i) }
  require every i in text.size..text.size + more.size {
    places.has(i) == is_marked(more[i - text.size], key)
  }

  claim holds(places, text + more, key)
}

proof fn can_grow(places: MarksDraft, text: [u8], key: Int) {
  require holds(places, text, key)

  claim places.is_open() and places.extent() <= text.size
  claim every i in 0..text.size { places.has(i) == is_marked(text[i], key) }
}

spec fn is_sorted(others: [OtherDraft]) -> Bool {
  every j in 0..others.size {
    every i in 0..j { others[i].letter < others[j].letter }
  }
}

// Where the draft for a key is, or the list's size if it has none.
spec fn index_of(others: [OtherDraft], key: Int) -> Int {
  opaque

  claim 0 <= result <= others.size and (result == others.size or others[result].letter == key)
  claim every i in 0..result { others[i].letter != key }

  others.find_where(other => other.letter == key) else others.size
}

spec fn places_of(others: [OtherDraft], key: Int) -> MarksDraft {
  opaque

  claim identical(
    result,
    if index_of(others, key) < others.size {
      others[index_of(others, key)].places
    } else {
      MarksDraft()
    },
  )

  if index_of(others, key) < others.size {
    others[index_of(others, key)].places
  } else {
    MarksDraft()
  }
}

spec fn others_hold(others: [OtherDraft], text: [u8]) -> Bool {
  is_sorted(others) and every key in 0..key_limit { holds(places_of(others, key), text, key) }
}

// The key that a strand's records give to the letters that have this one.
spec fn read_key(key: Int, strand: Strand) -> Int {
  if 0 <= key < key_limit { plain.read_as(u8(key), strand) } else { key }
}

proof fn reads_keys(key: Int, strand: Strand) {
  require lowercase_key <= key < key_limit

  claim read_key(read_key(key, strand), strand) == key
    and lowercase_key <= read_key(key, strand) < key_limit
  claim every letter: u8 {
    is_marked(plain.read_as(letter, strand), key) == is_marked(letter, read_key(key, strand))
  } by {
    plain.keeps_kinds(letter)
  }

  plain.keeps_kinds(letter_for(key))
}

spec fn RecordsDraft.places(self, key: Int) -> MarksDraft {
  if key < 0 { @lowercase } else { places_of(@others, key) }
}

// Says that the source's records before `limit` have been added, and no others.
spec fn RecordsDraft.is_partly_added(self, more: [u8], strand: Strand, limit: Int) -> Bool {
  is_sorted(@others) and every key in lowercase_key..key_limit {
    holds(@places(key), if read_key(key, strand) < limit { @text + more } else { @text }, key)
  }
}

proof fn passes_over(
  draft: RecordsDraft,
  source: [u8],
  start: Int,
  end: Int,
  strand: Strand,
  from: Int,
  to: Int,
) {
  require 0 <= start <= end <= source.size, from <= to, has_none(source, from, to)

  spec more = plain.region(source, start, end, strand)

  require draft.is_partly_added(more, strand, from)

  claim draft.is_partly_added(more, strand, to)

  prove every key in lowercase_key..key_limit {
    if from <= read_key(key, strand) < to { holds(draft.places(key), draft.text + more, key) }
  }
}

// The keys between two neighbors in the list have no marks.
proof fn none_between(others: [OtherDraft], text: [u8], index: Int) {
  require others_hold(others, text), 0 <= index <= others.size

  claim has_none(
    text,
    key_after(others, index),
    if index < others.size { others[index].letter } else { key_limit },
  )

  prove every i in 0..text.size {
    key_of(text[i]) == key_limit or index_of(others, key_of(text[i])) < others.size
  }
}

// The key that follows the first `count` drafts'.
spec fn key_after(others: [OtherDraft], count: Int) -> Int {
  if 0 < count <= others.size { others[count - 1].letter + 1 } else { 0 }
}

spec fn is_written(places: MarksDraft, text: [u8], key: Int) -> Bool {
  places.is_settled()
    and places.extent() == text.size
    and places.picture() == format.picture(text, key)
}

proof fn finds_a_gap(before: [OtherDraft], others: [OtherDraft], text: [u8]) {
  require others_hold(before, text), others.size == before.size, text.size <= block_size
  require every i in 0..others.size { others[i].letter == before[i].letter }

  spec is_all_n = every i in 0..block_size { bits.bit(format.picture(text, 'N'), i) }
  claim format.is_gap(text) == (has_none(text, lowercase_key, 0) and is_all_n)
  claim if is_all_n { index_of(before, 'N') < others.size }
}
