import system { FakeLog, FakeStdout }

test "the door swings between its frame and the chest" {
  var stdout = FakeStdout.new()
  code = with Console = edit stdout, Log = FakeLog.new() { main() }
  expect code == 0
  expect stdout.out.utf8_lossy().trim_end() == """
    Turning clockwise, the door stops at 0.0°:
      corner 1 of the shape on edge 2 of the frame, at (0.80, 0.00)
      corner 3 of the frame on edge 0 of the shape, at (0.78, 0.00)
    Turning counterclockwise, the door stops at 101.6°:
      corner 2 of the shape on edge 1 of the chest, at (-0.20, 0.78)
    A push of 60° leaves it at 60.0°.
    A push of 720° leaves it at 101.6°, against the chest.
    A push of -30° leaves it at 71.6°.
    It fits from 0.0° to 101.6°.
    It fits from 243.4° to 349.8°.
    """
}
