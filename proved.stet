// The main rule, from end to end, through the calls that a user makes. This file is only here for
// its proof. It has no `pub module` line, so the package's users can't import it.

import ./retrace { Game, Recorder, Replayer, Report }
import ./src/replay

// Whatever a recorder has been through, its report can be read. If the game is deterministic, then
// after any other seeks, a seek to any retained move gives exactly the state that was recorded.
pub fn seek_gives_the_exact_state<G: Game>(
  recorder: Recorder,
  since: Int,
  take game: G,
  earlier_seeks: [Int],
  move: Size,
) -> ProofOnly<Bool> {
  require max(since, recorder.first_move()) <= move <= recorder.last_move()
  claim succeeds and result

  bytes = recorder.report(since)
  var replayer = Replayer.new(Report.read(bytes), game)
  spec report = replayer.report
  for other in earlier_seeks {
    invariant identical(replayer.report, report)

    replayer.seek(other) catch _ {}
  }

  spec play = replay.Play { turns: recorder.played }
  replayer.seek(move) catch _ {
    return proof_only(not replayer.has_been_deterministic(play.turns))
  }

  proof_only(
    not replayer.has_been_deterministic(play.turns)
      or replay.saved_by(replayer.game) == play.turns[move].state
  )
}
