import system { FakeLog, FakeStdout }

test "the demo prints both rankings and the most disputed talk" {
  var stdout = FakeStdout.new()
  code = with Console = edit stdout, Log = FakeLog.new() { main() }
  expect code == 0
  expect stdout.out.utf8_lossy() == """
    By points
      1. Lying clocks      26
      2. The big rewrite   22
      3. Cold caches       14.5
      4. Queues that end   14
      5. Why floats drift  13.5
    After repair
      1. The big rewrite   22
      2. Lying clocks      26
      3. Cold caches       14.5
      4. Queues that end   14
      5. Why floats drift  13.5
    Most disputed: The big rewrite
      Ana put it at 1, and adds 10
      Ben left it out, which counts as 5, and adds 1
      Cho left it out, which counts as 5, and adds 1
      Dev put it at 1, and adds 5
      Eli put it at 1, and adds 5

    """
}
