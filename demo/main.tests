import system { FakeLog, FakeStdout }

test "the whole eagle decodes every frame, and resends just the interrupted one" {
  set_time_limit(120s)
  var stdout = FakeStdout.new()
  code = with Console = edit stdout, Log = FakeLog.new() { main() }
  expect code == 0
  printed = stdout.out.utf8_lossy()
  resends = printed.lines()[2..12].filter_map(line => line.words().get(12))
  expect resends.join("") == "0000001000"
}
