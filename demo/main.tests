import system { FakeLog, FakeStdout }

test "the click lands, the scrolls add up, and Shift is released from a full ring" {
  var stdout = FakeStdout.new()
  with Console = edit stdout, Log = FakeLog.new() { main() }
  output = stdout.out.utf8_lossy()
  expect output.contains(`401 button_down(1, Point { x: 400, y: 100 })`)
  expect output.contains(`Amount { x: 0, y: -750 }`)
  expect output.contains("Presses refused: 1")
  expect output.ends_with("1261 key_up(42)\n")
}
