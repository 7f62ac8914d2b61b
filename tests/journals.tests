// A journal of README.md's dial, through the package as a user sees it.

import retrace {
  Difference, NoJournal, NoRoom, NotRetained, NoUnfinishedMove, Recorder, Recovery, Replayer,
  Report,
}
import ./dial { Dial, Ending, Session, angle_after, ending_of }
import ./helpers { checkpoints_in, extent_of, moves_in, zeros }

fn crashed_in_move_41(angle: u8 = 0) -> Session {
  var session = Session.new(angle)
  session.play_plain(40)
  session.announce([9], [5])
  session
}

fn flipped(bytes: [u8], at: Int, bit: Int) -> List<u8> {
  var damaged = copy bytes
  damaged[at] ^= u8(1) << bit
  damaged
}

test "a start holds the whole retained history, in fewer bytes than the budget" {
  (budget, state_size) = each((512, 0), (543, 1), (4096, 1), (5012, 2000))
  var recorder = Recorder.new(budget, zeros(state_size))
  for _ in 0..600 {
    recorder.record([7], [3], zeros(state_size))
    start = recorder.start_journal()
    expect start.size < budget

    exported = recorder.report()
    recovery = Recovery.read(start)
    expect recovery.report == Report.read(exported) and recovery.ignored_bytes == 0
  }
}

test "a start that's cut short, or has any bit flipped, is refused" {
  var recorder = Recorder.new(4096, [0])
  start = recorder.start_journal()
  for at in 0..start.size {
    expect Recovery.read(start[..at]) fails _
    for bit in 0..8 { expect Recovery.read(flipped(start, at, bit)) fails _ }
  }
}

test "a report, a journal and a later version are told apart" {
  var recorder = Recorder.new(4096, [0])
  var start = recorder.start_journal()
  expect Report.read(start) fails :not_a_report
  expect Recovery.read(recorder.report()) fails :not_a_journal

  start[4] = 2
  expect Recovery.read(start) fails :unknown_version(2)
}

test "a journal can't be started while the latest move stands refused" {
  var recorder = Recorder.new(4096, [0])
  expect recorder.record(zeros(5000), [], [0]) fails _
  expect recorder.start_journal() fails :move_was_refused
  recorder.record([7], [3], [21])
  expect recorder.start_journal() succeeds
}

test "recorded moves are recovered, with the checkpoints that the recorder took" {
  var session = Session.new()
  for _ in 0..40 { session.record() }

  exported = session.recorder.report()
  recovery = Recovery.read(session.file)
  expect recovery.report == Report.read(exported) and recovery.ignored_bytes == 0
  expect moves_in(recovery.report) == (0, 40) and checkpoints_in(recovery.report) == [0, 32]
}

test "a journal of 100 plain moves has these very bytes" {
  var session = Session.new()
  session.play_plain(100)
  expect session.file.size == 2826 and session.file.ends_with([0x8e, 0x35, 0x50, 0xbc])
}

test "the journal carries on across a refused move" {
  var session = Session.new()
  session.play_plain(10)
  session.announce(zeros(5000), [])
  expect session.recorder.record_with_entry(
    zeros(5000),
    [],
    [210],
    edit session.file,
  ) fails NoRoom { needed: 25_035 }
  expect not session.recorder.is_fresh_journal_due()
  expect session.recorder.start_journal() fails :move_was_refused
  session.play_plain(1)
  expect session.recorder.first_move() == 12 and session.recorder.last_move() == 12

  report = Recovery.read(session.file).report
  expect moves_in(report) == (0, 12) and checkpoints_in(report) == [0, 12]
  var replayer = Replayer.new(report, Dial {})
  expect replayer.first_divergence() is none
  expect angle_after(edit replayer, 11) == 210 and angle_after(edit replayer, 12) == 231

  expect session.recorder.is_fresh_journal_due()
  fresh = session.recorder.start_journal()
  expect moves_in(Recovery.read(fresh).report) == (12, 12)
  expect not session.recorder.is_fresh_journal_due()
}

test "once the state has outgrown the budget, the report stops and the journal keeps growing" {
  var Session { recorder, file, .. } = Session.new()
  state = zeros(5000)
  for _ in 1..=471 { recorder.record_with_entry([7], [3], state, edit file) }
  for _ in 472..=1000 {
    expect recorder.record_with_entry([7], [3], state, edit file) fails NoRoom { needed: 25_000 }
  }

  expect extent_of(recorder.report()) == (3782, 0, 471)
  report = Recovery.read(file).report
  expect file.size == 14_023 and moves_in(report) == (0, 1000) and checkpoints_in(report) == [0]
  expect not recorder.is_fresh_journal_due()
  expect recorder.start_journal() fails :move_was_refused
}

test "with no journal, a move has no entry, and one that's refused fails with just that" {
  var recorder = Recorder.new(4096, [0]), out = List<u8>()
  expect recorder.record_with_entry(zeros(5000), [], [0], edit out) fails NoRoom { needed: 25_035 }
  expect recorder.record_with_entry([7], [3], [21], edit out) fails NoJournal {}
  expect out.is_empty() and recorder.last_move() == 2
  expect not recorder.is_fresh_journal_due()
}

test "a move that's recorded without its entry ends the journal, and later ones are still kept" {
  var session = Session.new()
  session.play_plain(1)
  session.announce([7], [3])
  before = copy session.file

  session.dial.turn(7, 3)
  session.recorder.record([7], [3], [session.dial.angle])
  expect session.recorder.announce_draw(3, edit session.file) fails NoUnfinishedMove {}
  expect session.announce([7], []) fails NoJournal {}
  expect session.record() fails NoJournal {}
  expect session.file == before and session.recorder.last_move() == 3

  session.file = session.recorder.start_journal()
  session.record()
  var replayer = Replayer.new(Recovery.read(session.file).report, Dial {})
  expect replayer.first_divergence() is none and angle_after(edit replayer, 4) == 84
}

test "the move during which the game crashed is recovered, with its input and draws" {
  file = crashed_in_move_41().file
  expect ending_of(file) == Ending { last_move: 40, unfinished: (41, [9], [5]) }
  expect checkpoints_in(Recovery.read(file).report) == [0, 32]
  expect ending_of(file + zeros(4096))
    == Ending { last_move: 40, unfinished: (41, [9], [5]), ignored: 4096 }
}

test "a journal that's cut at any length gives just what its whole entries say" {
  Session { file, ends, .. } = crashed_in_move_41()
  for size in 0..ends[0] { expect Recovery.read(file[..size]) fails _ }
  for size in ends[0]..=file.size {
    entries = ends.count(end => end <= size) - 1
    last_move = entries / 3
    (input, draw) = if last_move < 40 { (u8(7), u64(3)) } else { (u8(9), u64(5)) }
    var expected = Ending { last_move, ignored: size - ends[entries] }
    if entries % 3 == 1 { expected.unfinished = (last_move + 1, [input], []) }
    if entries % 3 == 2 { expected.unfinished = (last_move + 1, [input], [draw]) }
    expect ending_of(file[..size]) == expected
    expect checkpoints_in(Recovery.read(file[..size]).report).size == 1 + last_move / 32
  }

  expect ending_of(file[..file.size - 1])
    == Ending { last_move: 40, unfinished: (41, [9], []), ignored: 6 }
  expect ending_of(file[..ends[120] - 1])
    == Ending { last_move: 39, unfinished: (40, [7], [3]), ignored: 13 }
}

test "recovery stops at an entry that has a bit flipped, is left out or comes twice" {
  Session { file, ends, .. } = crashed_in_move_41()
  (from, to) = (ends[59], ends[60])
  in_move_20 = Ending { last_move: 19, unfinished: (20, [7], [3]), ignored: file.size - from }
  for at in from..to {
    for bit in 0..8 { expect ending_of(flipped(file, at, bit)) == in_move_20 }
  }

  expect ending_of(concat([file[..from], file[to..]]))
    == Ending { ..in_move_20, ignored: file.size - to }
  expect ending_of(concat([file[..to], file[from..]]))
    == Ending { last_move: 20, ignored: file.size - from }
}

test "good entries don't excuse a flipped bit in the start" {
  Session { file, ends, .. } = crashed_in_move_41()
  for at in 0..ends[0] {
    for bit in 0..8 { expect Recovery.read(flipped(file, at, bit)) fails _ }
  }
}

test "entries from a journal with a different start are ignored" {
  other = crashed_in_move_41(angle: 1)
  entries = other.file[other.ends[0]..]
  expect ending_of(concat([Session.new().file, entries]))
    == Ending { last_move: 0, ignored: entries.size }
}

test "a move is unfinished until it's canceled, recorded or replaced" {
  var session = Session.new()
  session.announce([9], [5])
  session.recorder.cancel(edit session.file)
  expect ending_of(session.file) == Ending { last_move: 0 }

  before = copy session.file
  expect session.recorder.announce_draw(5, edit session.file) fails NoUnfinishedMove {}
  expect session.recorder.cancel(edit session.file) fails NoUnfinishedMove {}
  expect session.file == before

  session.announce([9], [5])
  session.record()
  session.record()
  expect ending_of(session.file) == Ending { last_move: 2 }
  var replayer = Replayer.new(Recovery.read(session.file).report, Dial {})
  expect angle_after(edit replayer, 1) == 21 and angle_after(edit replayer, 2) == 42

  session.announce([9], [5, 2])
  expect session.recorder.start_journal() fails :move_is_unfinished
  expect ending_of(session.file) == Ending { last_move: 2, unfinished: (3, [9], [5, 2]) }

  session.announce([8], [6])
  expect ending_of(session.file) == Ending { last_move: 2, unfinished: (3, [8], [6]) }
}

test "a fresh journal is due from the very byte at which the entries total the budget" {
  total = each(4095, 4096, 4097)
  var session = Session.new()
  session.announce(zeros(total - 13), [])
  expect not session.recorder.is_fresh_journal_due()

  session.recorder.cancel(edit session.file)
  expect session.file.size - session.ends[0] == total
  expect session.recorder.is_fresh_journal_due() == (total >= 4096)

  session.announce([7], [])
  expect not session.recorder.is_fresh_journal_due()
}

test "a fresh journal is never due for a game that has none" {
  var recorder = Recorder.new(4096, [0])
  for _ in 0..1001 { recorder.record([7], [3], [0]) }
  expect not recorder.is_fresh_journal_due()
}

test "once a journal has been ended, a fresh one is due until it's started" {
  var session = Session.new()
  session.announce([7], [3])
  for move in 1..=1001 {
    session.recorder.record([7], [3], [u8.wrap(21 * move)])
    expect session.recorder.is_fresh_journal_due()
  }

  fresh = session.recorder.start_journal()
  report = Recovery.read(fresh).report
  expect moves_in(report) == (640, 1001) and report.unfinished is none
  expect not session.recorder.is_fresh_journal_due()
}

test "if a refused move ended the journal, a fresh one is due after the next move" {
  var session = Session.new()
  expect session.recorder.record(zeros(5000), [], [0]) fails NoRoom { .. }
  expect not session.recorder.is_fresh_journal_due()
  session.recorder.record([7], [3], [21])
  expect session.recorder.is_fresh_journal_due()
}

test "the unfinished move is only run on request, and later seeks are still exact" {
  file = crashed_in_move_41().file
  var replayer = Replayer.new(Recovery.read(file).report, Dial {})
  expect replayer.first_divergence() is none and replayer.game.angle == 72
  expect angle_after(edit replayer, 40) == 72
  expect replayer.seek(41) fails NotRetained { move: 41 }

  for _ in 0..2 {
    expect replayer.run_unfinished() is none and replayer.game.angle == 117
  }

  expect angle_after(edit replayer, 40) == 72
}

fn outcome_of(file: [u8]) -> (Difference?, u8) {
  var replayer = Replayer.new(Recovery.read(file).report, Dial {})
  outcome = replayer.run_unfinished()
  (outcome, replayer.game.angle)
}

test "an unfinished move may want more draws, leave some unused, or meet one out of range" {
  file = crashed_in_move_41().file
  expect outcome_of(file[..file.size - 1]) == (:extra_draw, 72)

  var session = Session.new()
  session.play_plain(2)
  session.announce([9], [5, 2])
  expect outcome_of(session.file) == (:unused_draw, 87)
  session.announce([8], [6])
  expect outcome_of(session.file) == (:draw_out_of_range, 42)
}
