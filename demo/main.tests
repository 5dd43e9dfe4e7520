import system { FakeLog, FakeStdout }

test "the smudges are read correctly, and a word is held back while it's in doubt" {
  var stdout = FakeStdout.new()
  code = with Console = edit stdout, Log = FakeLog.new() { main() }
  expect code == 0

  printed = stdout.out.utf8_lossy()
  expect printed.lines().has("m  THE CAT WENT Han|om")
  expect printed.ends_with("   THE CAT WENT HOME\n")
}
