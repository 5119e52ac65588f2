import system { FakeLog, FakeStdout }
import labels/relation { broken_law }

test "the demo drops the wrong reading, and finds that the tiles don't fit" {
  var stdout = FakeStdout.new()
  code = with Console = edit stdout, Log = FakeLog.new() { main() }
  expect code == 0
  printed = stdout.out.utf8_lossy()
  expect printed.contains(
    "Removing any one of the edges [4] would settle it.\nstation is -5 from tower"
  )
  expect printed.contains("tower and galley are unrelated")
  expect printed.contains("school is +8 from the true time\ngalley can't be compared")
  expect printed.contains(
    "Reading 0 is set aside: a loop of 3 comes to +45.\nReading 6 is set aside"
  )
  expect printed.contains("This loop comes to turn 180°")
}

test "poses keep the laws" {
  poses = List.filled_by(8, at => Pose { is_flipped: at >= 4, quarters: at % 4 })
  expect broken_law(poses) is none
}
