import system { FakeLog, FakeStdout }

test "the demo prints what the same steps give on paper" {
  var stdout = FakeStdout.new()
  code = with Console = edit stdout, Log = FakeLog.new() { main() }
  expect code == 0
  expect stdout.out.utf8_lossy().lines() == [
    "The shape's corner is drawn at pixel (180, 700).",
    "The click is at (100, 150) mm, and the drag is (10, -5) mm.",
    "At 0% of its swing, the camera sees the fingertip at (0.760, -0.100, 1.650) m.",
    "At 50% of its swing, the camera sees the fingertip at (0.567, -0.567, 1.650) m.",
    "At 100% of its swing, the camera sees the fingertip at (0.100, -0.760, 1.650) m.",
  ]
}
