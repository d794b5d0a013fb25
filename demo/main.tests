import system { FakeLog, FakeStdout }

test "the demo shows an accepted edit, a refusal and a loss" {
  var stdout = FakeStdout.new()
  with Console = edit stdout, Log = FakeLog.new() { main() }
  printed = stdout.out.utf8_lossy()
  expect printed.contains("  insert intro at [1, 2]\n")
  expect printed.contains("  the edits were refused: the source's view would differ at []\n")
  expect printed.contains("  lost \"# approved by legal\", which was at [2, 0]\n")
  expect printed.ends_with("View\n  page\n    title\n    intro\n    sale\n    link > logo\n")
}
