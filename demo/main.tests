import system { FakeLog, FakeStdout }

test "the demo fills a register, and counts erases" {
  var stdout = FakeStdout.new()
  code = with Console = edit stdout, Log = FakeLog.new() { main() }
  expect code == 0
  printed = stdout.out.utf8_lossy()
  expect printed.contains("###.##..#..####  reads 10\n  ..#............  reads 3  (erased first)\n")
  expect printed.contains("cups: 10000 changes in 129 bytes took 9 erases\n")
}
