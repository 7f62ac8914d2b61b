// A move that keeps drawing, through the package as a user sees it.

import retrace { NoRoom, NoUnfinishedMove, Recovery, TooManyDraws }
import ./dial { Ending, Session, ending_of }

fn fours(count: Size) -> List<u64> { List.filled(count, u64(4)) }

// Announces input 13, and then 100,000 draws, of which only the first `allowed` give entries.
fn hang(edit session: Session, allowed: Size, draw: u64 = 4) {
  session.announce([13], List.filled(allowed, draw))
  size = session.file.size
  for _ in allowed..100_000 {
    expect session.recorder.announce_draw(draw, edit session.file) fails TooManyDraws {}
  }

  expect session.file.size == size
}

fn hung() -> Session {
  var session = Session.new()
  hang(edit session, 4096)
  session
}

test "an unfinished move takes as many draws as the budget has bytes, and stays unfinished" {
  (budget, draw, size) =
    each((4096, u64(4), 28_702), (515, u64(4), 3635), (515, u64.max_value(), 8270))
  var session = Session.new(budget: budget)
  hang(edit session, budget, draw)
  expect session.file.size == size
  expect ending_of(session.file)
    == Ending { last_move: 0, unfinished: (1, [13], List.filled(budget, draw)) }
  expect session.recorder.start_journal() fails :move_is_unfinished
}

test "each announced move starts the count of draws again" {
  var session = hung()
  hang(edit session, 4096)
  expect ending_of(session.file) == Ending { last_move: 0, unfinished: (1, [13], fours(4096)) }
}

test "a move with too many draws can be canceled" {
  var session = hung()
  session.recorder.cancel(edit session.file)
  expect ending_of(session.file) == Ending { last_move: 0 }
  expect session.recorder.announce_draw(4, edit session.file) fails NoUnfinishedMove {}
}

test "a move with too many draws can be recorded, and its entry has them all" {
  var Session { recorder, file, .. } = hung()
  expect recorder.record_with_entry([13], fours(100_000), [52], edit file) fails NoRoom {
    needed: 500_045,
  }

  expect ending_of(file) == Ending { last_move: 1 }
  expect (try Recovery.read(file).report.move(1)).draws() == fours(100_000)
}

test "wherever a game hangs, its journal stays under the size that README.md gives" {
  (draw, budgets) = each((u64(127), 9), (u64.max_value(), 18))
  var session = Session.new(budget: 515)
  for _ in 0..200 {
    session.play_plain(1)
    if session.recorder.is_fresh_journal_due() { session.file = session.recorder.start_journal() }

    var hanging = copy session
    hanging.announce([13], [])
    for _ in 0..600 {
      hanging.recorder.announce_draw(draw, edit hanging.file) catch TooManyDraws(_) {}
    }

    expect hanging.file.size < budgets * 515 + 7
  }
}
