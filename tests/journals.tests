// A journal of README.md's dial, through the package as a user sees it.

import retrace { Recorder, Recovery, Report }

fn zeros(size: Size) -> List<u8> { List.filled(size, u8(0)) }

fn flipped(bytes: [u8], at: Int, bit: Int) -> List<u8> {
  var damaged = copy bytes
  damaged[at] ^= u8(1) << bit
  damaged
}

test "a start holds the whole retained history, in fewer bytes than the budget" {
  (budget, state_size) = each((512, 0), (543, 1), (4096, 1), (5012, 2000))
  var recorder = Recorder.new(budget, zeros(state_size))
  for _ in 0..600 {
    recorder.record([7], [3], zeros(state_size))
    start = recorder.start_journal()
    expect start.size < budget

    exported = recorder.report()
    recovery = Recovery.read(start)
    expect recovery.report == Report.read(exported) and recovery.ignored_bytes == 0
  }
}

test "a start that's cut short, or has any bit flipped, is refused" {
  var recorder = Recorder.new(4096, [0])
  start = recorder.start_journal()
  for at in 0..start.size {
    expect Recovery.read(start[..at]) fails _
    for bit in 0..8 { expect Recovery.read(flipped(start, at, bit)) fails _ }
  }
}

test "a report, a journal and a later version are told apart" {
  var recorder = Recorder.new(4096, [0])
  var start = recorder.start_journal()
  expect Report.read(start) fails :not_a_report
  expect Recovery.read(recorder.report()) fails :not_a_journal

  start[4] = 2
  expect Recovery.read(start) fails :unknown_version(2)
}

test "a journal can't be started while the latest move stands refused" {
  var recorder = Recorder.new(4096, [0])
  expect recorder.record(zeros(5000), [], [0]) fails _
  expect recorder.start_journal() fails :move_was_refused
  recorder.record([7], [3], [21])
  expect recorder.start_journal() succeeds
}
