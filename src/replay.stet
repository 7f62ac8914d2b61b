// Reruns a report's moves on a game, and checks each one against what was recorded.

import leb128
import ./moves { Move }
import ./reports { Report }

pub trait Game: Owned {
  // Appends the same bytes that the recorder was given for this state.
  save(self, edit out: List<u8>)

  // Replaces the whole state with a saved one, or returns false if it can't be read.
  load(edit self, state: [u8]) -> Bool

  // Makes a move, taking its random numbers from `draws`.
  replay(edit self, input: [u8], edit draws: Draws) fails Difference
}

// The ways in which a rerun can differ from the recording.
pub table Difference    | description: Str {
  unreadable_checkpoint | "the game couldn't load the checkpoint"
  altered_checkpoint    | "the game loaded the checkpoint, but then saved something else"
  extra_draw            | "the game drew more random numbers than were recorded"
  unused_draw           | "the game drew fewer random numbers than were recorded"
  draw_out_of_range     | "a recorded draw is outside the range that the game asked for"
  different_state       | "the state doesn't have the recorded fingerprint"
}

pub data Divergence { move: Size, difference: Difference }

Divergence is Shown {
  fn text(self) -> Text {
    "the rerun differs at move {@move}: {@difference.description}"
  }
}

pub data NotRetained { move: Int }

NotRetained is Shown {
  fn text(self) -> Text { "move {@move} isn't in the report" }
}

// The recorded random numbers of one move, which stand in for the game's generator. Running out is
// a failure, since a game that draws until it likes the number could spin on a made-up one.
pub type Draws { encoded: [u8], at: Int = 0 }

pub fn Draws.next(edit self) -> u64 fails Difference {
  leb128.read(@encoded, edit @at) else fail :extra_draw
}

// Returns the next draw, which has to be less than `limit`.
pub fn Draws.below(edit self, limit: Int) -> Int fails Difference {
  claim if succeeds { 0 <= result < limit }

  draw = @next()
  if draw >= limit { fail :draw_out_of_range }
  Int(draw)
}

pub type Replayer<G: Game> {
  pub readonly report: Report,
  pub readonly game: G,

  // The move whose state the game is in. It's none at first, and after a divergence.
  pub readonly position: Size?,

  // Scratch space for the game's saved state.
  saved: List<u8>,
}

// The game may be in any state, since the first seek loads a checkpoint into it.
pub fn Replayer.new(take report: Report, take game: G) -> Replayer<G> {
  Replayer { report, game, position: none, saved: [] }
}

// Puts the game in its state after this move. It starts from the nearest checkpoint, or from where
// it is if that's nearer. After a Divergence, the game is as the differing move left it.
pub fn Replayer.seek(edit self, move: Int) fails NotRetained | Divergence {
  claim (fails NotRetained) == (not @report.first_move() <= move <= @report.last_move())
  claim if succeeds { @position == move }
  claim if fails Divergence { @position is none }

  checkpoint = @report.checkpoint_for(move) else fail NotRetained { move }
  if @position is some(here) and checkpoint.move <= here <= move {
    @run(here, move)
  } else {
    @run_from_checkpoint(checkpoint, move)
  }
}

// Reruns every move from the first checkpoint, and returns the first that differs, if any does. It
// loads no later checkpoint, since that would hide a difference before it.
pub fn Replayer.first_divergence(edit self) -> Divergence? {
  @run_from_checkpoint(@report.checkpoints[0], @report.last_move()) catch divergence {
    return divergence
  }

  none
}

fn Replayer.run_from_checkpoint(edit self, start: reports.Checkpoint, target: Size)
    fails Divergence {
  @position = none
  @load(start.state) catch difference { fail Divergence { move: start.move, difference } }
  @run(start.move, target)
}

// Takes the game from its state after the move `start` to its state after `target`.
fn Replayer.run(edit self, start: Size, target: Size) fails Divergence {
  @position = none
  for number in start + 1..=target {
    move = @report.move(number) else panic("a report has every move between its first and last")
    @play(move) catch difference { fail Divergence { move: number, difference } }
  }

  @position = target
}

fn Replayer.load(edit self, state: [u8]) fails Difference {
  if not @game.load(state) { fail :unreadable_checkpoint }
  @save()
  if @saved != state { fail :altered_checkpoint }
}

fn Replayer.play(edit self, move: Move) fails Difference {
  var draws = Draws { encoded: move.encoded_draws }
  @game.replay(move.input, edit draws)
  if draws.at < draws.encoded.size { fail :unused_draw }
  @save()
  if moves.fingerprint_of(@saved) != move.fingerprint { fail :different_state }
}

fn Replayer.save(edit self) {
  @saved.clear()
  @game.save(edit @saved)
}
