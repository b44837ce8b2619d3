test "a short name and its long name replace each other" {
  (short, long) = each(
    ("1", "chr1"),
    ("X", "chrX"),
    ("2L", "chr2L"),
    ("VIII", "chrVIII"),
    ("007", "chr007"),
    ("CHR1", "chrCHR1"),
    ("MT1", "chrMT1"),
    ("MT", "chrM"),
  )

  expect replacement(short, :long) == long.bytes.list() and replacement(short, :short) is none
  expect replacement(long, :short) == short.bytes.list() and replacement(long, :long) is none
}

test "M and chrMT follow the usual rule" {
  expect replacement("M", :long) == "chrM".bytes.list() and replacement("M", :short) is none
  expect replacement("chrMT", :short) == "MT".bytes.list() and replacement("chrMT", :long) is none
}

test "a name in neither style isn't replaced" {
  name = each("chr", "chrchr1", "Chr1", "chrx", "mt", "XVIII", "chr12345", "1.1", "É", "chrÉ")
  expect replacement(name, each(NameStyle.all)) is none
}

test "a short name has only digits and capitals, at each of its places" {
  place = each(0..4)
  for byte in u8(0)..=255 {
    var name = copy "1234".bytes
    name[place] = byte
    is_allowed = "0123456789ABCDEFGHIJKLMNOPQRSTUVWXYZ".bytes.has(byte)
    expect (replacement(name, :long) is not none) == is_allowed
    expect (replacement(concat(["chr", name]), :short) is not none) == is_allowed
  }
}
