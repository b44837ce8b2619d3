import system { FakeLog, FakeStdout }

test "the demo splices its gene" {
  var stdout = FakeStdout.new()
  code = with Console = edit stdout, Log = FakeLog.new() { main() }
  expect code == 0
  expect stdout.out.utf8_lossy().lines() == [
    "forward   ttaggNNNNNNNNTTACTTGCCctgaaaacacacGGCYTCCATggtggcNNNN",
    "opposite  NNNNgccaccATGGARGCCgtgtgttttcagGGCAAGTAANNNNNNNNcctaa",
    "intron    gtgtgttttcag",
    "gene      ATGGARGCCGGCAAGTAA",
    "700053 letters take 175040 bytes",
  ]
}
