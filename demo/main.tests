import system { FakeLog, FakeStdout }

test "the demo finds the free hours, and joins the pages again" {
  var stdout = FakeStdout.new()
  with Console = edit stdout, Log = FakeLog.new() { main() }
  expect stdout.out.utf8_lossy().lines() == [
    "9 to 10: Ann busy",
    "10 to 11: Ann and Bob busy",
    "12 to 13: Ann busy",
    "15 to 17: Bob busy",
    "11 to 12: both free",
    "13 to 15: both free",
    "17 to 18: both free",
    "1000-2000 writable, 2000-3000 read_only, 3000-4000 writable",
    "can write 8 bytes at 1ffc: false",
    "1000-4000 writable",
    "can write 8 bytes at 1ffc: true",
  ]
}
