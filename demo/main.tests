import system { FakeLog, FakeStdout }

test "the demo passes a plot down the line, and ends with the gardener who was away" {
  var stdout = FakeStdout.new()
  code = with Console = edit stdout, Log = FakeLog.new() { main() }
  expect code == 0
  printed = stdout.out.utf8_lossy()
  expect printed.lines().filter(line => line.contains(" is offered ")) == [
    "2027-06-02  plot 1 is offered to Bo until 2027-06-09",
    "2027-06-03  plot 1 is offered to Di until 2027-06-10",
    "2027-06-05  plot 3 is offered to Ed until 2027-06-12",
    "2027-06-21  plot 3 is offered to Cy until 2027-06-28",
  ]

  expect printed.contains("skipped: Cy can't be reached")
  expect printed.contains("refused: Ed has no open offer of plot 3")
  expect printed.ends_with("Cy accepts plot 3\n")
}
