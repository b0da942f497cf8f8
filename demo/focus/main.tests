import system { FakeLog, FakeStdout }

test "the drag is cancelled where it had got to, and then Alt is" {
  var stdout = FakeStdout.new()
  with Console = edit stdout, Log = FakeLog.new() { main() }
  output = stdout.out.utf8_lossy()
  expect output.lines() == [
    "key(56) is down",
    "button(1) is down",
    "1 key_down(56)",
    `2 button_down(1, Point { x: 10, y: 10 })`,
    `3 move(Point { x: 50, y: 60 })`,
    `4 button_cancel(1, Point { x: 50, y: 60 })`,
    "4 key_cancel(56)",
  ]
}
