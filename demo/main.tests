import system { FakeStdout }

test "the demo finds the forgotten mushroom, though the script cures it in time" {
  var stdout = FakeStdout.new()
  with Console = edit stdout { main() }
  expect stdout.out.utf8_lossy() == """
    Saving is unsafe in 1 stretch.

    Script 0, points 2 to 4: unsafe to save and resume.
      Opened by eat_mushroom, and closed by drink_antidote.
      The damage stays hidden for 2 to 4 inputs.
      To reproduce: save and resume at point 4, then continue with [walk, walk].
        uninterrupted: Screen \{ room: 4, health: 7 }
        interrupted:   Screen \{ room: 4, health: 11 }

    """
}
