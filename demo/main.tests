import system { FakeLog, FakeStdout }

test "the picture comes back as it was" {
  var stdout = FakeStdout.new()
  code = with Console = edit stdout, Log = FakeLog.new() { main() }
  expect code == 0
  expect stdout.out.utf8_lossy() == """
    5 shift groups, 2 pixels to a word
    RGB565:
      00 f8 e0 07 1f 00 ee ee
      ff ff 10 84 00 00 ee ee
    ARGB8888:
      00 00 ff ff 00 ff 00 ff ff 00 00 ff
      ff ff ff ff 84 82 84 ff 00 00 00 ff
    RGB565 again, in place:
      00 f8 e0 07 1f 00
      ff ff 10 84 00 00
    Refused: the red and green masks overlap

    """
}
