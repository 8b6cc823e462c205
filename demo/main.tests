import system { FakeLog, FakeStdout }

test "the demo publishes a report, explains it, and then shows a refusal" {
  var stdout = FakeStdout.new()
  code = with Console = edit stdout, Log = FakeLog.new() { main() }
  printed = stdout.out.utf8_lossy()
  expect code == 0
  expect printed.starts_with(
    "To publish:\nAll staff: 77\n  Sales: *\n    North: 31\n    South: *\n"
  )
  expect printed.contains(
    "\nAll staff / Sales (45) would give away All staff / Legal / Contracts\n"
  )
  expect printed.ends_with("\ncan't protect 2 sensitive figures while showing All staff / Legal\n")
}
