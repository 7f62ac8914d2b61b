import ./journals { Recovery }
import ./recorder { Options, Recorder }

type Bug = miscounts | draws_twice | draws_nothing | draws_too_low | forgets_total | loads_nothing

// A move adds its input and a draw to a total. A bug in a move strikes when the input is 13.
data Tally { total: u32 = 0, bug: Bug? = none, moves_replayed: Int = 0 }

Tally is Game {
  fn save(self, edit out: List<u8>) { out.put_le32(@total) }

  fn load(edit self, state: [u8]) -> Bool {
    @total = state.le32(0) else return false
    if @bug == :forgets_total { @total = 0 }
    @bug != :loads_nothing
  }

  fn replay(edit self, input: [u8], edit draws: Draws) {
    @moves_replayed += 1
    draw = match if input == [13] { @bug } else { none } {
      some(:miscounts) => draws.below(6) + 1
      some(:draws_twice) => draws.below(6) + draws.below(6)
      some(:draws_nothing) => 1
      some(:draws_too_low) => draws.below(1)
      else => draws.below(6)
    }

    @total += u32(input[0] + draw)
  }
}

// Move n has the input n and the draw n % 6.
fn total_after(move: Int) -> u32 {
  var total = 1000
  for n in 1..=move { total += n + n % 6 }
  u32(total)
}

// It has 25 moves, and checkpoints at 0, 10 and 20.
fn recording() -> List<u8> {
  var kept = Recorder.new(4096, total_after(0).le_bytes(), Options { checkpoint_every: 10 })
  for n in 1..=25 {
    kept.record([u8(n)], [u64(n % 6)], total_after(n).le_bytes())
  }

  kept.report()
}

test "a seek gets from any move to any other" {
  bytes = recording()
  var replayer = Replayer.new(Report.read(bytes), Tally {})
  for start in 0..=25 {
    for target in 0..=25 {
      replayer.seek(start)
      replayer.seek(target)
      expect replayer.game.total == total_after(target) and replayer.position == target
    }
  }
}

test "a seek replays as few moves as it can" {
  bytes = recording()
  var replayer = Replayer.new(Report.read(bytes), Tally {})
  for (target, cost) in [(14, 4), (15, 1), (15, 0), (12, 2), (21, 1), (10, 0)] {
    before = replayer.game.moves_replayed
    replayer.seek(target)
    expect replayer.game.moves_replayed - before == cost
  }
}

test "a seek outside the report leaves the game where it was" {
  bytes = recording()
  var replayer = Replayer.new(Report.read(bytes), Tally {})
  replayer.seek(5)
  expect replayer.seek(each(Int.min_value(), -1, 26, Int.max_value())) fails NotRetained { .. }
  expect replayer.position == 5 and replayer.game.total == total_after(5)
}

test "a faithful rerun has no divergence" {
  bytes = recording()
  var replayer = Replayer.new(Report.read(bytes), Tally {})
  expect replayer.first_divergence() is none
  expect replayer.position == 25 and replayer.game.moves_replayed == 25
}

test "each kind of difference is found at its first move" {
  (bug, move, difference) = each(
    (Bug.miscounts, 13, Difference.different_state),
    (Bug.draws_twice, 13, Difference.extra_draw),
    (Bug.draws_nothing, 13, Difference.unused_draw),
    (Bug.draws_too_low, 13, Difference.draw_out_of_range),
    (Bug.forgets_total, 0, Difference.altered_checkpoint),
    (Bug.loads_nothing, 0, Difference.unreadable_checkpoint),
  )

  bytes = recording()
  var replayer = Replayer.new(Report.read(bytes), Tally { bug })
  expect replayer.first_divergence() == Divergence { move, difference }
  expect replayer.position is none
}

test "a wrong state can be looked at, but no later seek builds on it" {
  bytes = recording()
  var replayer = Replayer.new(Report.read(bytes), Tally { bug: :miscounts })
  expect replayer.seek(15) fails Divergence { move: 13, .. }
  expect replayer.game.total == total_after(13) + 1
  expect replayer.seek(16) fails Divergence { move: 13, .. }

  target = each(12, 22)
  replayer.seek(target)
  expect replayer.game.total == total_after(target)
}

// This plays as Tally does, but takes a move's draws by asking until there are no more.
data Drainer { tally: Tally = Tally {} }

Drainer is Game {
  fn save(self, edit out: List<u8>) { @tally.save(edit out) }

  fn load(edit self, state: [u8]) -> Bool { @tally.load(state) }

  fn replay(edit self, input: [u8], edit draws: Draws) {
    @tally.total += input[0]
    loop {
      draw = draws.next() catch _ { break }
      @tally.total += u32(draw)
    }
  }
}

test "a game that catches a draw's failure isn't blamed for it" {
  bytes = recording()
  var replayer = Replayer.new(Report.read(bytes), Drainer {})
  expect replayer.first_divergence() is none
}

// The same play up to `last_move`, and then an unfinished move with the input 100 and the draw 1.
fn crashed_after(last_move: Int) -> List<u8> {
  var kept = Recorder.new(4096, total_after(0).le_bytes(), Options { checkpoint_every: 10 })
  var file = kept.start_journal()
  for n in 1..=last_move {
    kept.record_with_entry([u8(n)], [u64(n % 6)], total_after(n).le_bytes(), edit file)
  }

  kept.announce([100], edit file)
  kept.announce_draw(1, edit file)
  file
}

test "the unfinished move is run on the last recorded state, wherever the game was" {
  file = crashed_after(25)
  var replayer = Replayer.new(Recovery.read(file).report, Tally {})
  for move in 0..=25 {
    replayer.seek(move)
    expect replayer.game.total == total_after(move)
    expect replayer.run_unfinished() is none
    expect replayer.game.total == total_after(25) + 101 and replayer.position is none
  }
}

test "the unfinished move isn't run if the seek before it diverges" {
  file = crashed_after(15)
  var replayer = Replayer.new(Recovery.read(file).report, Tally { bug: :miscounts })
  expect replayer.run_unfinished() fails Divergence { move: 13, difference: :different_state }
  expect replayer.game.total == total_after(13) + 1 and replayer.game.moves_replayed == 3
}

test "with no unfinished move, asking to run it changes nothing" {
  bytes = recording()
  var replayer = Replayer.new(Report.read(bytes), Tally {})
  replayer.seek(5)
  expect replayer.run_unfinished() fails NoUnfinishedMove {}
  expect replayer.position == 5 and replayer.game.moves_replayed == 5
}

test "an unfinished move that catches a draw's failure counts as finishing" {
  file = crashed_after(3)
  var replayer = Replayer.new(Recovery.read(file).report, Drainer {})
  expect replayer.run_unfinished() is none
}
