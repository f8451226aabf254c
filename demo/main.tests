import system { FakeLog, FakeStdout }

test "each word and pixel comes back to its place, marked by the worker that had it" {
  var stdout = FakeStdout.new()
  code = with Console = edit stdout, Log = FakeLog.new() { main() }
  expect code == 0
  expect stdout.out.utf8_lossy().lines() == [
    "Refused: position 6 is already out in another piece",
    "ant-0 bee-2 cat-1 dog eel-0 fox gnu-1 hen-2 owl-0",
    ".......",
    ".00112.",
    ".00112.",
    ".33445.",
    ".......",
  ]
}
