import system { FakeLog, FakeStdout }

test "the sump's correction is saved on the way out, and is there on the way back" {
  var stdout = FakeStdout.new()
  code = with Console = edit stdout, Log = FakeLog.new() { main() }
  expect code == 0
  output = stdout.out.utf8_lossy()
  expect output.lines()[16..21] == [
    "The lowest point in 4 views of level 0 is -152400 mm.",
    "Saved -152400 mm at 5, 3.",
    "From x = 40, the sump is -150000 mm, from level 1.",
    "From x = 300, the sump is not loaded.",
    "From x = 0, the sump is -152400 mm, from level 0.",
  ]
}
