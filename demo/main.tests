import system { FakeLog, FakeStdout }

test "the puzzle is a win only if overflow is captured" {
  var stdout = FakeStdout.new()
  code = with Console = edit stdout, Log = FakeLog.new() { main() }
  expect code == 0
  expect stdout.out.utf8_lossy().lines().filter(line => not line.is_blank() and line[0] != ' ') == [
    "Overflow is captured, and white has 30 moves.",
    "white plays 2a4-11",
    "black plays c3+",
    "white plays d4<",
    "That's a forced win in 3 plies: black has no move left.",
    "Overflow is returned, and white has 30 moves.",
    "There's no forced win within 5 plies.",
  ]
}
