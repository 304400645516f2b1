import system { FakeLog, FakeStdout }

test "the demo lines sales up with targets" {
  var stdout = FakeStdout.new()
  code = with Console = edit stdout, Log = FakeLog.new() { main() }
  expect code == 0

  lines = stdout.out.utf8_lossy()
  expect lines.contains(
    "both are known\nregion  month:  feb  mar  apr\nsouth             1   -3    3\n\n"
  )
  expect lines.ends_with("Refused: the label north appears twice on the axis region\n")
}
