// What a developer is told about a budget, through the package as a user sees it.

import retrace { NoRoom, Recorder }
import ./helpers { zeros }

fn play_small_moves(edit recorder: Recorder, count: Size, state_size: Size) {
  state = zeros(state_size)
  for _ in 0..count { recorder.record([0, 0], [1, 2, 3], state) }
}

fn kept_moves(recorder: Recorder) -> (Int, Int) { (recorder.first_move(), recorder.last_move()) }

test "a refusal at the start names five times the state, or 2,048" {
  (state_size, needed) = each((0, 2048), (409, 2048), (410, 2050), (2000, 10_000))
  expect Recorder.new(0, zeros(state_size)) fails NoRoom { needed: needed }

  var again = Recorder.new(needed, zeros(state_size))
  expect play_small_moves(edit again, 1000, state_size) succeeds
}

test "a refused move names a budget that keeps the same play" {
  var recorder = Recorder.new(4096, zeros(100))
  play_small_moves(edit recorder, 10, 100)
  expect recorder.record(zeros(5000), [], zeros(100)) fails NoRoom { needed: 25_035 }
  expect kept_moves(recorder) == (0, 10)
  play_small_moves(edit recorder, 1, 100)
  expect kept_moves(recorder) == (12, 12)

  var again = Recorder.new(25_035, zeros(100))
  play_small_moves(edit again, 10, 100)
  again.record(zeros(5000), [], zeros(100))
  play_small_moves(edit again, 1, 100)
  expect kept_moves(again) == (0, 12)
}

test "a state that has outgrown the budget names one that takes the whole play" {
  var recorder = Recorder.new(4096, zeros(100))
  expect play_small_moves(edit recorder, 2000, 2000) fails NoRoom { needed: 10_000 }
  expect recorder.moves_played == 192

  var again = Recorder.new(10_000, zeros(100))
  expect play_small_moves(edit again, 2000, 2000) succeeds
}

test "the named budget counts a state that was never a checkpoint" {
  var recorder = Recorder.new(4096, zeros(100))
  play_small_moves(edit recorder, 1, 9000)
  expect recorder.record(zeros(5000), [], zeros(100)) fails NoRoom { needed: 45_000 }
}

test "the named budget counts a move that was refused before this history" {
  var recorder = Recorder.new(4096, zeros(100))
  expect recorder.record(zeros(6000), [], zeros(100)) fails NoRoom { needed: 30_035 }
  play_small_moves(edit recorder, 1, 100)
  expect kept_moves(recorder) == (2, 2)
  expect recorder.record(zeros(5000), [], zeros(100)) fails NoRoom { needed: 30_035 }
}

test "the named budget counts the input of a move that starts a history, or fails to" {
  var recorder = Recorder.new(4096, zeros(100))
  expect recorder.record(zeros(5000), [], zeros(100)) fails NoRoom { needed: 25_035 }
  expect recorder.record(zeros(6000), [], zeros(5000)) fails NoRoom { needed: 30_035 }
  recorder.record(zeros(7000), [], zeros(100))
  expect recorder.record(zeros(5000), [], zeros(100)) fails NoRoom { needed: 35_035 }
}

test "a budget that leaves no room for later checkpoints is refused at the start" {
  expect Recorder.new(each(1000, 4096, 5011), zeros(2000)) fails NoRoom { needed: 10_000 }
}

test "the least budget that starts takes small moves for good" {
  var recorder = Recorder.new(5012, zeros(2000))
  expect play_small_moves(edit recorder, 10_000, 2000) succeeds
}

test "an empty state needs 512 bytes, which take moves of 64 bytes for good" {
  for budget in [0, 511] {
    expect Recorder.new(budget, []) fails NoRoom { needed: 2048 }
  }

  var recorder = Recorder.new(512, [])
  input = zeros(58)
  for _ in 0..10_000 { expect recorder.record(input, [], []) succeeds }
}

test "a fraction of a byte counts toward the least budget" {
  (state_size, least) = each((1, 515), (2, 517), (3, 519), (4, 521))
  expect Recorder.new(least - 1, zeros(state_size)) fails NoRoom { needed: 2048 }
  expect Recorder.new(least, zeros(state_size)) succeeds
}
