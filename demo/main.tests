import system { FakeStdout }

test "a shallow game is played to a win" {
  var stdout = FakeStdout.new()
  with Console = edit stdout { play(3) }
  printed = stdout.out.utf8_lossy()
  expect printed.contains("legal walls: A +") and printed.contains(" wins, after a search of ")
}
