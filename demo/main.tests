import system { FakeLog, FakeStdout }

test "the whole eagle decodes every frame, and resends just the interrupted one" {
  set_time_limit(120s)
  var stdout = FakeStdout.new()
  code = with Console = edit stdout, Log = FakeLog.new() { main() }
  expect code == 0
  printed = stdout.out.utf8_lossy()
  resends = printed.lines()[2..12].filter_map(line => line.words().get(12))
  expect resends.join("") == "0000001000"

  // Then a priority steadies the emblem, and a floor holds up the crest.
  expect printed.contains("emblem [255, 98, 255, 98], crest [0, 98, 0, 98]")
  expect printed.contains("emblem [255, 255, 255, 255], crest [0, 92, 0, 92]")
  expect printed.contains("emblem [255, 255, 255, 255], crest [0, 191, 0, 191]")
}
