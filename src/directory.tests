test "an entry keeps what it was given, even far into a huge sequence" {
  start = each(0, 4, 1 << 32, (1 << 48) - 8)
  run_count = each(0, 1, 1023)
  entry = BlockEntry(start, run_count, 0b0100_0001).moved_by(4)
  expect (entry.records_start(), entry.lowercase_runs()) == (start + 4, run_count)
  expect entry.is_usual(4096, 5 * 4096) and entry.is_usual(7 * 4096, 4096)
  expect not entry.is_usual(4095, 1) and not entry.is_usual(4096, 5 * 4096 + 1)
  expect entry.is_usual_at(4096) and not entry.is_usual_at(4095)
}

test "a block with more runs than an entry can count is unusual all over" {
  entry = BlockEntry(8, 1024, 0)
  expect entry.records_start() == 8
  expect not entry.is_usual(each(0..8) * 4096, 1)
}

test "only a gap's entry says that it's one" {
  gap = BlockEntry.of_gap().moved_by(8).moved_by(4)
  expect gap.is_gap() and gap.records_start() == 12 and not gap.is_usual_at(each(0..8) * 4096)
  expect not BlockEntry(12, each(0, 1, 257, 1024), each(0, 1, 0xff)).is_gap()
}
