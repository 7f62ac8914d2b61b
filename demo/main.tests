import system { FakeLog, FakeStdout }

test "the demo finds the group of 19 that was only partly cleared" {
  var stdout = FakeStdout.new()
  code = with Console = edit stdout, Log = FakeLog.new() { main() }
  expect code == 0
  expect stdout.out.utf8_lossy() == """
    6594 bytes hold moves 4416 to 5000.
    Checkpoints, in moves ago: 584 392 296 264 232 200 168 136 104 72 40 8
    On the mended build, the rerun differs at move 4863: the game drew more random numbers than were recorded.
    The player tapped row 2, column 2.

    before         player saw     mended rerun (a dot is a hole that it had no draw for)
    o o ~ # + #    o ~ # + + #    o ~ # + + ~
    ~ o # o o #    ~ # o # o #    # o # o + o
    o o o o ~ o    ~ + o o + o    ~ o # + + #
    # o o o + o    # # ~ + ~ o    # . ~ . ~ #
    o ~ o o o o    o ~ # # + o    o ~ # . + #
    + + + o # #    + + + # # #    + + + # # #

    """
}
