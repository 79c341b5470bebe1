import system { FakeLog, FakeStdout }

test "the demo settles, overfills and settles again" {
  var stdout = FakeStdout.new()
  code = with Console = edit stdout, Log = FakeLog.new() { main() }
  expect code == 0

  output = stdout.out.utf8_lossy()
  rows = output.lines()
  expect rows[0].starts_with("########")
  expect rows[9] == "BBBBBB......CCCC......DDDDDDDD......AAAA......BBBBBBBBBBBBBB  settled"
  expect rows[15].ends_with("overfull")
  expect rows.last() == "EEEEEEEEEEEEEEEEE....CCCC....DDDDDDDD....AAAA....EEEEEEEEEEE  settled"
}
