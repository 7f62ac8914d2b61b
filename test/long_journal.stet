// Journals a million moves, starting afresh whenever that's due, and checks what's recovered.

import retrace { Recorder, Recovery, Report }

const budget = 65_536
const move_count = 1_000_000
const draws: [u64] = [1, 2, 3]

fn input_of(move: Int) -> [u8; 2] { u16.wrap(move).le_bytes() }

fn state_after(move: Int) -> [u8; 100] {
  var state = [u8(0); 100]
  state.store_le64(0, u64(move))
  state
}

fn check_recovered(report: Report, recorder: Recorder) {
  if report.first_move() > recorder.first_move() or report.last_move() != move_count {
    panic("the journal lacks moves that the recorder has")
  }

  for number in report.first_move() + 1..=move_count {
    move = report.move(number) else panic("move {number} is missing")
    if move.input != input_of(number) or move.draws() != draws { panic("move {number} is wrong") }
  }

  if report.checkpoints.any(kept => kept.state != state_after(kept.move)) {
    panic("a checkpoint is wrong")
  }

  if not report.checkpoints.any(kept => move_count - kept.move < 32) {
    panic("there's no recent checkpoint")
  }
}

fn main() {
  var recorder = Recorder.new(budget, state_after(0))
  var file = recorder.start_journal(), longest = 0
  start = Clock.monotonic()
  for move in 1..=move_count {
    recorder.announce(input_of(move), edit file)
    for draw in draws { recorder.announce_draw(draw, edit file) }
    recorder.record_with_entry(input_of(move), draws, state_after(move), edit file)
    longest = max(longest, file.size)
    if recorder.is_fresh_journal_due() { file = recorder.start_journal() }
  }

  Console.print("{(Clock.monotonic() - start).micros() * 1000 / move_count} ns to journal a move")
  Console.print("The longest journal had {longest} bytes.")
  if longest >= 130 << 10 { panic("a journal grew to 130 KiB") }

  recovery = Recovery.read(file)
  if recovery.ignored_bytes > 0 { panic("some of the journal was ignored") }
  check_recovered(recovery.report, recorder)

  var without = Recorder.new(budget, state_after(0))
  for move in 1..=move_count { without.record(input_of(move), draws, state_after(move)) }
  if recorder.report() != without.report() { panic("journaling changed the report") }
}
