// A journal of README.md's dial, through the package as a user sees it.

import retrace { Draws, Game, NoJournal, NoRoom, Recorder, Recovery, Replayer, Report }

data Dial { angle: u8 = 0 }

fn Dial.turn(edit self, steps: u8, roll: Int) { @angle = @angle +% steps *% u8.wrap(roll) }

Dial is Game {
  fn save(self, edit out: List<u8>) { out.push(@angle) }

  fn load(edit self, state: [u8]) -> Bool {
    [angle] = state else return false
    @angle = angle
    true
  }

  fn replay(edit self, input: [u8], edit draws: Draws) {
    if input is [steps] { @turn(steps, draws.below(6)) }
  }
}

// A game, and the file that it appends its journal to.
data Session { dial: Dial, recorder: Recorder, file: List<u8> }

fn Session.new(angle: u8 = 0) -> Session {
  var recorder = Recorder.new(4096, [angle])
  file = recorder.start_journal()
  Session { dial: Dial { angle }, recorder, file }
}

// Records input 7 with the draw 3.
fn Session.record(edit self) {
  @dial.turn(7, 3)
  @recorder.record_with_entry([7], [3], [@dial.angle], edit @file)
}

fn moves_in(report: Report) -> (Int, Int) { (report.first_move(), report.last_move()) }

fn checkpoints_in(report: Report) -> List<Int> { report.checkpoints.map(kept => Int(kept.move)) }

fn angle_after(edit replayer: Replayer<Dial>, move: Int) -> u8 {
  replayer.seek(move)
  replayer.game.angle
}

fn zeros(size: Size) -> List<u8> { List.filled(size, u8(0)) }

fn flipped(bytes: [u8], at: Int, bit: Int) -> List<u8> {
  var damaged = copy bytes
  damaged[at] ^= u8(1) << bit
  damaged
}

test "a start holds the whole retained history, in fewer bytes than the budget" {
  (budget, state_size) = each((512, 0), (543, 1), (4096, 1), (5012, 2000))
  var recorder = Recorder.new(budget, zeros(state_size))
  for _ in 0..600 {
    recorder.record([7], [3], zeros(state_size))
    start = recorder.start_journal()
    expect start.size < budget

    exported = recorder.report()
    recovery = Recovery.read(start)
    expect recovery.report == Report.read(exported) and recovery.ignored_bytes == 0
  }
}

test "a start that's cut short, or has any bit flipped, is refused" {
  var recorder = Recorder.new(4096, [0])
  start = recorder.start_journal()
  for at in 0..start.size {
    expect Recovery.read(start[..at]) fails _
    for bit in 0..8 { expect Recovery.read(flipped(start, at, bit)) fails _ }
  }
}

test "a report, a journal and a later version are told apart" {
  var recorder = Recorder.new(4096, [0])
  var start = recorder.start_journal()
  expect Report.read(start) fails :not_a_report
  expect Recovery.read(recorder.report()) fails :not_a_journal

  start[4] = 2
  expect Recovery.read(start) fails :unknown_version(2)
}

test "a journal can't be started while the latest move stands refused" {
  var recorder = Recorder.new(4096, [0])
  expect recorder.record(zeros(5000), [], [0]) fails _
  expect recorder.start_journal() fails :move_was_refused
  recorder.record([7], [3], [21])
  expect recorder.start_journal() succeeds
}

test "recorded moves are recovered, with the checkpoints that the recorder took" {
  var session = Session.new()
  for _ in 0..40 { session.record() }

  exported = session.recorder.report()
  recovery = Recovery.read(session.file)
  expect recovery.report == Report.read(exported) and recovery.ignored_bytes == 0
  expect moves_in(recovery.report) == (0, 40) and checkpoints_in(recovery.report) == [0, 32]
}

test "the journal carries on across a refused move" {
  var session = Session.new()
  for _ in 0..10 { session.record() }
  expect session.recorder.record_with_entry(
    zeros(5000),
    [],
    [210],
    edit session.file,
  ) fails NoRoom { needed: 25_035 }
  expect session.recorder.start_journal() fails :move_was_refused
  session.record()
  expect session.recorder.first_move() == 12 and session.recorder.last_move() == 12

  report = Recovery.read(session.file).report
  expect moves_in(report) == (0, 12) and checkpoints_in(report) == [0, 12]
  var replayer = Replayer.new(report, Dial {})
  expect replayer.first_divergence() is none
  expect angle_after(edit replayer, 11) == 210 and angle_after(edit replayer, 12) == 231

  fresh = session.recorder.start_journal()
  expect moves_in(Recovery.read(fresh).report) == (12, 12)
}

test "a move that's recorded without its entry ends the journal, and later ones are still kept" {
  var session = Session.new()
  session.record()
  before = copy session.file

  session.dial.turn(7, 3)
  session.recorder.record([7], [3], [session.dial.angle])
  expect session.record() fails NoJournal {}
  expect session.file == before and session.recorder.last_move() == 3

  session.file = session.recorder.start_journal()
  session.record()
  var replayer = Replayer.new(Recovery.read(session.file).report, Dial {})
  expect replayer.first_divergence() is none and angle_after(edit replayer, 4) == 84
}
