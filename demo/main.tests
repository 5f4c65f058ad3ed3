import system { FakeLog, FakeStdout }

test "the demo shows a refused address, packets in order and a drop" {
  var stdout = FakeStdout.new()
  code = with Console = edit stdout, Log = FakeLog.new() { main() }
  expect code == 0

  lines = stdout.out.utf8_lossy().lines().map(line => Text(line.trim()))
  expect lines.has("10.181  cy   can't use 10.0.0.2, which 02:00:00:00:00:02 claims")
  expect lines.has("93.000  ann  dropped 'hello?' for 10.0.0.9: unreachable")
  expect lines.filter_map(line => Text(try line.cut_text("bob  got ").1))
    == ["'one'", "'two'", "'three'", "'four'"]
}
