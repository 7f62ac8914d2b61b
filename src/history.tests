import ./exporting
import ./reports { Report }
import /tests/helpers { checkpoints_of }

// This takes 16 bytes, so four of them fill a chunk.
fn History.play(edit self, count: Size) {
  for _ in 0..count {
    input = "move {(@last_move + 1).zero_pad(5)}"
    @add_move(
      NewMove { input, draws: [], fingerprint: 0 },
      proof_only(Turn { input: input.bytes, draws: [], state: [] }),
    )
  }
}

// Each stretch has a chunk of moves, and then a checkpoint that takes one chunk.
fn History.play_stretches(edit self, count: Size) {
  for _ in 0..count {
    @play(4)
    @add_checkpoint("state {@last_move}")
  }
}

fn History.exported(self, since: Int = 0) -> List<u8> {
  exporting.report(self, @starting_checkpoint(since))
}

test "nothing is dropped while there's room" {
  var history = History.new(8, 50, "state 0")
  history.play_stretches(3)
  expect history.pool.free == 0
  expect checkpoints_of(history.exported()) == [0, 4, 8, 12]
}

test "the oldest stretch goes whole, and leaves a checkpoint and every later move" {
  var history = History.new(6, 50, "state 0")
  history.play_stretches(5)
  history.play(2)

  bytes = history.exported()
  report = Report.read(bytes)
  expect report.first_move() == 12 and report.last_move() == 22
  expect report.checkpoints.all(checkpoint => checkpoint.state == "state {checkpoint.move}")
  for number in 13..=22 {
    expect (try report.move(number)).input == "move {number.zero_pad(5)}"
  }
}

test "an old checkpoint is thinned if the rule allows, and otherwise the oldest stretch goes" {
  // Four stretches fill ten chunks. The stretch from 0 to 8 is then 11 moves old when room is
  // needed.
  (percent, expected) = each((73, [0, 8, 12, 16]), (72, [4, 8, 12, 16]))
  var history = History.new(10, percent, "state 0")
  history.play_stretches(4)
  history.play(4)
  expect checkpoints_of(history.exported()) == expected
}

test "after long play, the checkpoints are closest together at the end" {
  var history = History.new(40, 100, "state 0")
  history.play_stretches(28)
  expect checkpoints_of(history.exported()) == [0, 48, 80, 84, 88, 92, 96, 100, 104, 108, 112]
}

test "a report can leave out what comes before a move" {
  var history = History.new(8, 50, "state 0")
  history.play_stretches(3)
  expect checkpoints_of(history.exported(since: -1)) == [0, 4, 8, 12]
  expect checkpoints_of(history.exported(since: 7)) == [4, 8, 12]
  expect checkpoints_of(history.exported(since: 8)) == [4, 8, 12]
  expect checkpoints_of(history.exported(since: 9)) == [8, 12]
  expect checkpoints_of(history.exported(since: 99)) == [12]
}

test "a restart gives back every chunk" {
  var history = History.new(20, 50, "state 0")
  history.play_stretches(each(0, 1, 50))
  history.play(each(0, 3, 9))
  history.restart(500, "state 500", proof_only([]))
  expect history.pool.free == 18
  expect checkpoints_of(history.exported()) == [500]
}
