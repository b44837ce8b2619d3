// The rules for a sequence's name and description, which let both fit on a FASTA header's line.

must only panic explicitly

// Why a sequence can't go in a genome.
pub table BadLabel | message: Str {
  empty_name       | "the name is empty"
  bad_name         | "the name has a space, a tab, a CR or an LF"
  used_name        | "the name is already used"
  bad_description  | "the description has a CR or an LF"
}

pub BadLabel is Shown {
  fn text(self) -> Text { @message }
}

const name_ends = ascii_set(" \t\r\n")
const line_ends = ascii_set("\r\n")

// Says that a name and a description are allowed, if the name isn't already used.
pub spec fn are_allowed(name: [u8], description: [u8]) -> Bool {
  name.size > 0
    and (every byte in name { byte is not ' ' | '\t' | '\r' | '\n' })
    and every byte in description { byte is not '\r' | '\n' }
}

// Each sequence's name and description, in order. They're kept apart from the letters, so that a
// genome that's loaded can copy its file's. That's far quicker than adding the names one by one.
pub type Labels = Map<List<u8>, List<u8>>

pub spec fn are_all_allowed(labels: Labels) -> Bool {
  every name, description in labels { are_allowed(name, description) }
}

// Returns why a name or its description is refused, or none if they aren't.
pub fn refusal(name: [u8], description: [u8], is_used: Bool) -> BadLabel? {
  claim (result is none) == (are_allowed(name, description) and not is_used)

  if name.is_empty() { return :empty_name }
  if name.find_in(name_ends) is not none { return :bad_name }
  if is_used { return :used_name }
  if description.find_in(line_ends) is not none { return :bad_description }
  none
}
