import system { FakeLog, FakeStdout }

test "the simple search is flattened, and the picky one needs helpers" {
  var stdout = FakeStdout.new()
  code = with Console = edit stdout, Log = FakeLog.new() { main() }
  expect code == 0

  printed = stdout.out.utf8_lossy()
  expect printed.lines().filter(line => line.starts_with("Query")) == [
    "Query: [tag:poetry, not tag:drama, price<20]",
    "Query: [tag:poetry, in_stock]",
    "Query: [tag:drama, in_stock]",
    "Query: #0 and #1 and #2 and #3 and #4",
  ]
  expect printed.contains("Refused: the form would pass the limit of 30 clauses")
}
