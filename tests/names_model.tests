// Switching a name as docs/calls.md describes it. Nothing here calls the package.

fn is_short_name(name: Str) -> Bool {
  name.size is 1..=4 and name.chars.all(c => "0123456789ABCDEFGHIJKLMNOPQRSTUVWXYZ".contains("{c}"))
}

pub fn in_long_style(name: Str) -> Text {
  if name == "MT" { return "chrM" }
  if is_short_name(name) { "chr{name}" } else { name }
}

pub fn in_short_style(name: Str) -> Text {
  if name == "chrM" { return "MT" }
  if name.starts_with("chr") and is_short_name(name[3..]) { name[3..] } else { name }
}
