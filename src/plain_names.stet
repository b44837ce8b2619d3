// What switching has to do to a name. The claims about it are written in these terms, so they
// mustn't call its code.

import ./name_styles { NameStyle }

pub spec fn is_short(name: [u8]) -> Bool {
  1 <= name.size <= 4 and every byte in name { byte.is_digit() or 'A' <= byte <= 'Z' }
}

pub spec fn is_long(name: [u8]) -> Bool {
  name.size > 3 and name[..3] == "chr" and is_short(name[3..])
}

pub spec fn switched(name: [u8], style: NameStyle) -> [u8] {
  if style is :long and is_short(name) {
    if name == "MT" { "chrM".bytes } else { "chr".bytes + name }
  } else if style is :short and is_long(name) {
    if name == "chrM" { "MT".bytes } else { name[3..] }
  } else {
    name
  }
}

pub proof fn switches_once(name: [u8], style: NameStyle) {
  claim switched(switched(name, style), style) == switched(name, style)
}
