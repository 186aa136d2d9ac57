import system { FakeStdout }

test "the demo plans for three inputs, and says that the fourth can't fit" {
  var stdout = FakeStdout.new()
  code = with Console = edit stdout { main() }
  expect code == 0
  lines = stdout.out.utf8_lossy().lines().map(line => copy line)
  expect lines.count(line => line.contains(": grant ")) == 3
  expect lines.last() is some(last) and last.starts_with("input 5000: no size of memory")
}
