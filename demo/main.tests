import system { FakeLog, FakeStdout }

test "the demo shows a night's opening on both its days, and the gap in its table" {
  var stdout = FakeStdout.new()
  code = with Console = edit stdout, Log = FakeLog.new() { main() }
  expect code == 0

  text = stdout.out.utf8_lossy()
  lines = text.lines()
  expect lines[0] == "London to New York, 5570 km in 2 hops"
  expect lines[4] == "      80 m  ##########..........####  00:00? to 10:12, 19:55 to 09:42(+1)"
  expect lines[16] == "      80 m  ##########..........####  19:55(-1) to 09:42, 20:20 to 23:59?"
  expect lines[26] == "2027-01-09  0     6     12    18 UTC"
  expect lines[27..37].all(line => line.ends_with(" m  no indices"))
}
