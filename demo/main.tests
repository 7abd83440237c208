import system { FakeLog, FakeStdout }

test "two lists are brought up to date, and three are left alone" {
  var stdout = FakeStdout.new()
  code = with Console = edit stdout, Log = FakeLog.new() { main() }
  printed = stdout.out.utf8_lossy()
  expect code == 0
  expect printed.lines().filter(line => line.starts_with("  now") or line.starts_with("  left"))
    == [
      "  now holds tea | milk | jam, with the sections []",
      `  now holds tea | milk | jam, with the sections ["color"]`,
      "  left as it was: the envelope needs the unknown section signature",
      "  left as it was: the envelope needs the unknown section cipher",
      "  left as it was: the list can't be converted",
    ]
}
