// Reruns long random sessions on a build that has bugs in known moves, and checks which move gets
// the blame. The reports have been thinned and cut, and some follow a refused move.

import random
import retrace { Difference, Divergence, Draws, Game, Options, Replayer, ReplayPercent, Report }
import ./scrambler { Scrambler, Shape, ShortInterval, recorded, transcript }

table Bug          | difference: Difference {
  changes_a_bit    | :different_state
  draws_too_many   | :extra_draw
  draws_below_zero | :draw_out_of_range
  draws_nothing    | :unused_draw
}

// No two moves of a session start in the same state, so `triggers` picks the moves that go wrong.
data BuggyBuild { game: Scrambler, bug: Bug, triggers: List<List<u8>> }

BuggyBuild is Game {
  fn save(self, edit out: List<u8>) { @game.save(edit out) }

  fn load(edit self, state: [u8]) -> Bool { @game.load(state) }

  fn replay(edit self, input: [u8], edit draws: Draws) {
    if not @triggers.has(@game.state) { return @game.replay(input, edit draws) }
    match @bug {
      :changes_a_bit => {
        @game.replay(input, edit draws)
        @game.state[0] ^= 1
      }
      :draws_too_many => {
        @game.replay(input, edit draws)
        _ = draws.next()
      }
      :draws_below_zero => _ = draws.below(0)
      :draws_nothing => {}
    }
  }
}

test "the first move that differs is found, and a seek is only stopped by one that it replays" (
  shape: Shape,
  checkpoint_every: ShortInterval,
  replay_percent: ReplayPercent,
  bug: Bug,
  seed: u64,
) {
  played = transcript(shape, seed)
  recorder = recorded(played, shape, Options { checkpoint_every, replay_percent })
  var rng = random.new(seed)
  for since in [0, rng.between(recorder.first_move(), recorder.last_move())] {
    bytes = recorder.report(since)
    report = Report.read(bytes)
    (first, last) = (report.first_move(), report.last_move())

    // Bugs go at the report's ends, beside a checkpoint and anywhere. Only a move with a draw can
    // show every kind.
    checkpoint = (try rng.choice(report.checkpoints)).move
    places = [first, first + 1, checkpoint, checkpoint + 1, rng.between(first, last), last]
    buggy = places.filter(move => rng.below(3) == 0 and move <= last and played[move].draws != [])

    game = Scrambler { largest_state: shape.largest_state }
    triggers = buggy.map(move => played[move - 1].state)
    var replayer = Replayer.new(report, BuggyBuild { game, bug, triggers })
    expect replayer.first_divergence() == first_bug(buggy, bug, first, last)

    for _ in 0..50 {
      target = rng.between(first, last)
      nearest = try report.checkpoints.last_where(kept => kept.move <= target)
      start = if replayer.position == target - 1 { target - 1 } else { nearest.move }
      if first_bug(buggy, bug, start, target) is some(expected) {
        expect replayer.seek(target) fails Divergence {
          move: expected.move,
          difference: expected.difference,
        }

        expect replayer.position is none
      } else {
        replayer.seek(target)
        expect replayer.game.game.state == played[target].state
      }
    }

    // Where the seeks left the game makes no difference.
    expect first_divergence_by_steps(edit replayer) == first_bug(buggy, bug, first, last)
    expect replayer.first_divergence() == first_bug(buggy, bug, first, last)
  }
}

fn first_divergence_by_steps(edit replayer: Replayer<BuggyBuild>) -> Divergence? {
  for move in replayer.report.first_move()..=replayer.report.last_move() {
    replayer.seek(move) catch Divergence(found) { return found }
  }

  none
}

fn first_bug(buggy: [Int], bug: Bug, start: Int, target: Int) -> Divergence? {
  move = try buggy.filter(move => start < move <= target).min()
  Divergence { move: Size(move), difference: bug.difference }
}
