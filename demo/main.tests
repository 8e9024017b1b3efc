import system { FakeStdout }

test "the demo shows a bottleneck, a merge and the customers who were left out" {
  var stdout = FakeStdout.new()
  _ = with Console = edit stdout { main() }
  printed = stdout.out.utf8_lossy()
  expect printed.starts_with("Drew 1370 of 4000 pool records, to match 298 of 300 reference")
  expect ["bottleneck", "south + west", "abroad  138"].all(part => printed.contains(part))
}
