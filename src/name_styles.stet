// The two ways to name a chromosome, as in 1 and chr1.

must only panic explicitly

import ./plain_names

pub type NameStyle = short | long

fn is_short(name: [u8]) -> Bool {
  1 <= name.size <= 4 and name.all(byte => byte is '0'..='9' | 'A'..='Z')
}

// Returns what replaces a name in a style, or none if it stays as it is.
pub fn replacement(name: [u8], style: NameStyle) -> List<u8>? {
  claim (result is none) == (plain_names.switched(name, style) == name)
  claim if result is some(new) { new == plain_names.switched(name, style) }

  match style {
    :long if name == "MT" => concat(["chrM"])
    :long if is_short(name) => concat(["chr", name])
    :short if name == "chrM" => concat(["MT"])
    :short if name.strip_prefix("chr") is some(rest) and is_short(rest) => rest.list()
    else => none
  }
}
