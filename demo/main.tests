import system { FakeLog, FakeStdout }
import ../tests/helpers { expect_agreement, numbered_memory }

test "the demo shows the cost of color, the frames that a game drops, and a race with the beam" {
  var stdout = FakeStdout.new()
  code = with Console = edit stdout, Log = FakeLog.new() { main() }
  text = stdout.out.utf8_lossy()
  expect code == 0
  expect text.contains("    16        15936       43276  12565     28566   +2097\n")
  expect text.contains("   256        31296       27916  47991  too late       -\n")
  expect text.contains("  238944        0         4     0         3275   100%\n")
  expect text.contains("  477888  +238944         4     4        -3957    50%\n")
  expect text.contains("The score is 42 in memory, and video saw 0.")
}

test "a whole frame agrees with stepping through every slot" {
  expect_agreement(frame(each(2, 16, 64, 256)), numbered_memory(memory_size))
}

test "the game loop agrees with stepping through every slot" {
  expect_agreement(game_loop(each(64, 128)), numbered_memory(memory_size))
}
