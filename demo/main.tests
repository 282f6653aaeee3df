import system { FakeLog, FakeStdout }

test "the tick that drops the path is long only if everything is freed at once" {
  var stdout = FakeStdout.new()
  code = with Console = edit stdout, Log = FakeLog.new() { main() }
  expect code == 0
  output = stdout.out.utf8_lossy()

  // At once, it takes a step for the release, for each of 5,200 cells and for each of 5,199 links.
  expect output.lines().filter(line => line.contains("dropped")) == [
    "   2        0  10400 {"#".repeat(42)} (path dropped)",
    "   2     4500   1401 ###### (path dropped)",
  ]
}
