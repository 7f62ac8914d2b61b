import retrace { Options }
import system { FakeLog, FakeStdout }

test "the demo finds the group of 19 that was only partly cleared" {
  var stdout = FakeStdout.new()
  code = with Console = edit stdout, Log = FakeLog.new() { main() }
  expect code == 0
  expect stdout.out.utf8_lossy() == """
    6594 bytes hold moves 4416 to 5000.
    Checkpoints, in moves ago: 584 392 296 264 232 200 168 136 104 72 40 8
    On the mended build, the rerun differs at move 4863: the game drew more random numbers than were recorded.
    The player tapped row 2, column 2.

    before         player saw     mended rerun (a dot is a hole that it had no draw for)
    o o ~ # + #    o ~ # + + #    o ~ # + + ~
    ~ o # o o #    ~ # o # o #    # o # o + o
    o o o o ~ o    ~ + o o + o    ~ o # + + #
    # o o o + o    # # ~ + ~ o    # . ~ . ~ #
    o ~ o o o o    o ~ # # + o    o ~ # . + #
    + + + o # #    + + + # # #    + + + # # #

    """
}

fn findings(report: [u8]) -> Text {
  var stdout = FakeStdout.new()
  with Console = edit stdout { investigate(report) }
  stdout.out.utf8_lossy()
}

test "a report can start at the highest score" {
  var state = saved(Board.new(:shipped))
  state.store_le64(gems.cells, u64.max_value())

  // The corner's gem is cleared, and another of its kind drops in.
  var recorder = Recorder.new(budget, state)
  recorder.record([0], [0], state)
  expect findings(recorder.report()).ends_with("The mended build plays just the same.\n")
}

test "a report can blame a move that isn't a tap" {
  input: List<u8> = each([], [gems.cells], [0, 0])
  var state = saved(Board.new(:shipped))
  var recorder = Recorder.new(budget, state, Options { checkpoint_every: 1 })
  state.swap(0, 1)
  recorder.record(input, [], state)
  expect findings(recorder.report()).contains("The move's input isn't a tap.\n")
}
