// Rules that span several calls, stated on the calls that a user makes. This file is only here for
// its proofs. It has no `pub module` line, so the package's users can't import it.

import ./retrace { Draws, Game, Recorder, Replayer, Report }
import ./src/replay

// Whatever a recorder has been through, its report can be read. If the game is deterministic, then
// after any other seeks, a seek to any retained move gives exactly the state that was recorded.
pub fn seek_gives_the_exact_state<G: Game>(
  recorder: Recorder,
  since: Int,
  take game: G,
  earlier_seeks: [Int],
  move: Size,
) -> ProofOnly<Bool> {
  require max(since, recorder.first_move()) <= move <= recorder.last_move()
  claim succeeds and result

  bytes = recorder.report(since)
  var replayer = Replayer.new(Report.read(bytes), game)
  for other in earlier_seeks {
    // Even a seek that fails leaves nothing wrong for a later one to build on.
    invariant replayer.is_in_step()

    replayer.seek(other) catch _ {}
  }

  spec play = replay.Play { turns: recorder.played }
  replayer.seek(move) catch _ {
    return proof_only(not replayer.has_been_deterministic(play.turns))
  }

  proof_only(
    not replayer.has_been_deterministic(play.turns)
      or replay.saved_by(replayer.game) == play.turns[move].state
  )
}

// This game uses all that a replayer gives it, and can't panic or hang by itself.
data Dial { angle: u8 = 0 }

Dial is Game {
  fn save(self, edit out: List<u8>) { out.push(@angle) }

  fn load(edit self, state: [u8]) -> Bool {
    @angle = state.first() else return false
    true
  }

  fn replay(edit self, input: [u8], edit draws: Draws) {
    for limit in input { @angle = @angle +% u8.wrap(draws.below(limit)) }
  }
}

// Even a forged report can't crash or hang the package's own code.
pub fn any_bytes_are_safe_to_replay(bytes: [u8], moves: [Int]) {
  claim never panics
  claim terminates

  var replayer = Replayer.new(Report.read(bytes), Dial {})
  _ = replayer.first_divergence()
  for move in moves {
    replayer.seek(move) catch _ {}
    _ = replayer.report.move(move)?.draws()
  }
}

// The replayer's own claims see the game through its list of calls. This one is about the real
// calls, which a claim can only name for a particular game.
pub fn the_game_gets_what_was_recorded(take report: Report, move: Int) {
  claim before Dial.load(_, state) { (old report).checkpoints.any(kept => kept.state == state) }
  claim before Dial.replay(_, input, draws) {
    any number: Int {
      (old report).move(number) is some(recorded)
        and input == recorded.input
        and draws.are_of(recorded)
    }
  }

  var replayer = Replayer.new(report, Dial {})
  _ = replayer.first_divergence()
  replayer.seek(move) catch _ {}
}
