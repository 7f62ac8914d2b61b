import /tests/helpers { checkpoints_of, zeros }

test "a budget that's too small says what would do" {
  expect Recorder.new(each(0, 271, 736), zeros(100)) fails NoRoom { needed: 2048 }
  expect checkpoints_of(Recorder.new(737, zeros(100)).report()) == [0]
}

test "checkpoints are taken at the interval" {
  var recorder = Recorder.new(4096, "start", Options { checkpoint_every: 3 })
  for _ in 0..10 { recorder.record("tap", [1, 2], "state") }
  expect checkpoints_of(recorder.report()) == [0, 3, 6, 9]
  expect recorder.first_move() == 0 and recorder.last_move() == 10
}

test "large moves bring a checkpoint forward" {
  var recorder = Recorder.new(4096, "start", Options { checkpoint_every: Int.max_value() })
  for _ in 0..5 { recorder.record(zeros(500), [], "state") }
  expect checkpoints_of(recorder.report()) == [0, 4]
}

test "a checkpoint that doesn't fit waits for a smaller state" {
  var recorder = Recorder.new(1024, "start", Options { checkpoint_every: 2 })
  for _ in 0..4 { recorder.record("grow", [], zeros(5000)) }
  recorder.record("shrink", [], "small")
  expect checkpoints_of(recorder.report()) == [0, 5]
}

test "a refused move leaves the report as it was, and the next move starts a new history" {
  var recorder = Recorder.new(1024, "start")
  recorder.record("one", [], "after one")
  before = recorder.report()
  expect recorder.record(zeros(2000), [], "after two") fails NoRoom { needed: 10_035 }
  expect recorder.record("three", [], zeros(2000)) fails NoRoom { .. }
  expect recorder.report() == before and recorder.last_move() == 1

  recorder.record("four", [], "after four")
  recorder.record("five", [], "after five")
  bytes = recorder.report()
  report = Report.read(bytes)
  expect report.checkpoints == [reports.Checkpoint { move: 4, state: "after four" }]
  expect report.last_move() == 5 and (try report.move(5)).input == "five"
}

// Its next move starts a history, whose state may be larger than `Recorder.new` would allow.
fn after_a_refusal(budget: Budget) -> Recorder {
  var recorder = Recorder.new(budget, [])
  expect recorder.record(zeros(700), [], []) fails NoRoom { needed: 3535 }
  recorder
}

test "a new history's state can take every chunk, and no more" {
  var short = after_a_refusal(679), exact = after_a_refusal(680)
  expect short.record([], [], zeros(500)) fails NoRoom { needed: 3535 }
  exact.record([], [], zeros(500))
  expect checkpoints_of(short.report()) == [0] and checkpoints_of(exact.report()) == [2]
}

test "a state that takes most of the budget keeps its checkpoint until a move is refused" {
  var recorder = after_a_refusal(680)
  recorder.record([], [], zeros(500))
  for _ in 0..10 { recorder.record([], [], zeros(500)) }
  expect recorder.record([], [], zeros(500)) fails NoRoom { needed: 3535 }
  expect checkpoints_of(recorder.report()) == [2] and recorder.last_move() == 12
}

type SmallBudget = Int where 2048 <= it <= 8192
type Share = nothing | half | whole

test "moves and states of up to a fifth of the budget are never refused" (
  budget: SmallBudget,
  options: Options,
  shares: List<(Share, Share)>,
) {
  var recorder = Recorder.new(budget, zeros(budget / 5), options)
  for (input, state) in shares {
    recorder.record(zeros(budget * Int(input) / 10), [], zeros(budget * Int(state) / 10))
    expect recorder.first_move() < recorder.last_move()
  }
}
