import system { FakeLog, FakeStdout }

test "the picture has every triangle, and every edge of the outline" {
  var stdout = FakeStdout.new()
  code = with Console = edit stdout, Log = FakeLog.new() { main() }
  expect code == 0

  // There are 48 vertices, and the five holes need four bridges.
  picture = stdout.out.utf8_lossy()
  expect picture.count("fill=") == 48 + 2 * 4 - 2
  expect picture.count("stroke-width=") == 48
}
