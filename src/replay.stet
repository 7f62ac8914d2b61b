// Reruns a report's moves on a game, and checks each one against what was recorded.
//
// This module has no `proved require`, and no claim about every value of a type. Each importer
// would have to prove those again for its own game, which can't be done if that game's `save` has
// an effect, such as logging. test/importer.sh tries such a game.

import leb128
import ./moves { Move, Turn }
import ./reports { NoUnfinishedMove, Report }

pub trait Game: Owned {
  // Appends the same bytes that the recorder was given for this state.
  save(self, edit out: List<u8>)

  // Replaces the whole state with a saved one, or returns false if it can't be read.
  load(edit self, state: [u8]) -> Bool

  // Makes a move, taking its random numbers from `draws`.
  replay(edit self, input: [u8], edit draws: Draws) fails Difference
}

// The ways in which a rerun can differ from the recording.
pub table Difference    | description: Str {
  unreadable_checkpoint | "the game couldn't load the checkpoint"
  altered_checkpoint    | "the game loaded the checkpoint, but then saved something else"
  extra_draw            | "the game drew more random numbers than were recorded"
  unused_draw           | "the game drew fewer random numbers than were recorded"
  draw_out_of_range     | "a recorded draw is outside the range that the game asked for"
  different_state       | "the state doesn't have the recorded fingerprint"
}

pub data Divergence { move: Size, difference: Difference }

Divergence is Shown {
  fn text(self) -> Text {
    "the rerun differs at move {@move}: {@difference.description}"
  }
}

pub data NotRetained { move: Int }

NotRetained is Shown {
  fn text(self) -> Text { "move {@move} isn't in the report" }
}

// The recorded random numbers of one move, which stand in for the game's generator. Running out is
// a failure, since a game that draws until it likes the number could spin on a made-up one.
pub type Draws { encoded: [u8], at: Int = 0 } where 0 <= at <= encoded.size

pub fn Draws.next(edit self) -> u64 fails Difference {
  // The game gets just the numbers that were recorded, in order.
  claim every drawn: List<u64> {
    if (old self).rest() == moves.draws_bytes(drawn) {
      if drawn.is_empty() {
        fails :extra_draw
      } else {
        succeeds and result == drawn[0] and @rest() == moves.draws_bytes(drawn[1..])
      }
    }
  }

  prove every drawn: List<u64> {
    if @rest() == moves.draws_bytes(drawn) and not drawn.is_empty() {
      @rest() == leb128.encoding(Int(drawn[0])) + moves.draws_bytes(drawn[1..])
        and leb128.end(@rest(), 0) == leb128.encoding(Int(drawn[0])).size
        and leb128.first(@rest()) == drawn[0]
    }
  }

  leb128.read(@encoded, edit @at) else fail :extra_draw
}

// Returns the next draw, which has to be less than `limit`.
pub fn Draws.below(edit self, limit: Int) -> Int fails Difference {
  claim if succeeds { 0 <= result < limit }
  claim every drawn: List<u64> {
    if (old self).rest() == moves.draws_bytes(drawn) {
      if drawn.is_empty() {
        fails :extra_draw
      } else if drawn[0] >= limit {
        fails :draw_out_of_range
      } else {
        succeeds and result == drawn[0] and @rest() == moves.draws_bytes(drawn[1..])
      }
    }
  }

  draw = @next()
  if draw >= limit { fail :draw_out_of_range }
  Int(draw)
}

pub type Replayer<G: Game> {
  pub readonly report: Report,
  pub readonly game: G,

  // The move whose state the game is in. It's none at first, after a divergence, and after
  // the unfinished move.
  pub readonly position: Size?,

  // Scratch space for the game's saved state.
  saved: List<u8>,

  // All that the game has been asked to do, and what it did.
  loads: ProofOnly<List<LoadCall>>,
  replays: ProofOnly<List<ReplayCall>>,
}
  claim every pub method {
    if (old self).is_true_to_position() { @is_true_to_position() }
  }

// The game may be in any state, since the first seek loads a checkpoint into it.
pub fn Replayer.new(take report: Report, take game: G) -> Replayer<G> {
  claim identical(result.report, report)
    and result.position is none
    and result.is_true_to_position()

  Replayer {
    report,
    game,
    position: none,
    saved: [],
    loads: proof_only([]),
    replays: proof_only([]),
  }
}

// Puts the game in its state after this move. It starts from the nearest checkpoint, or from where
// it is if that's nearer. A step to the very next move always reruns that move, even if it has a
// checkpoint. After a Divergence, the game is as the differing move left it.
pub fn Replayer.seek(edit self, move: Int) fails NotRetained | Divergence {
  claim (fails NotRetained) == (not @report.first_move() <= move <= @report.last_move())
  claim if succeeds { @position == move }
  claim if fails Divergence { @position is none }
  claim identical(@report, old @report)
  claim if fails NotRetained(_) { identical(self, old self) }

  // The game only replays a step, or moves since the nearest checkpoint. It stops at the first that
  // differs.
  claim if succeeds { @has_sought(old self, move, none) }
  claim if fails Divergence(found) { @has_sought(old self, move, found) }

  // A deterministic game reaches any move in the report, in exactly the state that it had then.
  claim every play: Play {
    if (old self).is_true_to_position()
        and @is_faithful_to(play.turns)
        and @report.first_move() <= move <= @report.last_move() {
      succeeds and saved_by(@game) == play.turns[move].state
    }
  }

  checkpoint = @report.checkpoint_for(move) else fail NotRetained { move }
  if @position is some(here) and (checkpoint.move <= here <= move or move == here + 1) {
    @rerun(here, move)
  } else {
    @rerun_from_checkpoint(checkpoint, move)
  }

  @position = move
}

// Reruns every move from the first checkpoint, and returns the first that differs, if any does. It
// loads no later checkpoint, since that would hide a difference before it.
pub fn Replayer.first_divergence(edit self) -> Divergence? {
  claim identical(@report, old @report)
  claim @has_rerun_to(old self, @report.last_move(), result)
  claim if result is none { @position == @report.last_move() } else { @position is none }

  // A deterministic game is never blamed.
  claim every play: Play {
    if @is_faithful_to(play.turns) { result is none }
  }

  @rerun_from_checkpoint(@report.checkpoints[0], @report.last_move()) catch divergence {
    return divergence
  }

  @position = @report.last_move()
  none
}

// Seeks to the last recorded move, and then gives the game the unfinished one, which may well crash
// it. If the game survives, it's left as that move left it. The result is none if the move finished
// with every draw used, and is otherwise :extra_draw, :unused_draw or :draw_out_of_range, or
// whatever else the game's `replay` failed with.
pub fn Replayer.run_unfinished(edit self) -> Difference? fails NoUnfinishedMove | Divergence {
  claim identical(@report, old @report)
  claim (fails NoUnfinishedMove) == (@report.unfinished is none)
  claim if fails NoUnfinishedMove(_) { identical(self, old self) } else { @position is none }

  // After a divergence, the game has been given nothing but the moves of the seek.
  claim if fails Divergence(found) { @has_sought(old self, @report.last_move(), found) }

  // Otherwise the last move that it was given is the unfinished one, and it's as that left it.
  claim if succeeds {
    @report.unfinished is some(move)
      and @replays.last() is some(call)
      and call.input == move.input
      and call.draws == moves.draws_bytes(move.draws)
      and call.after == saved_by(@game)
      and result == call.draws_difference()
  }

  // A deterministic game gets that far, and makes the move from exactly the last recorded state.
  claim every play: Play {
    if (old self).is_true_to_position()
        and @is_faithful_to(play.turns)
        and @report.unfinished is not none {
      succeeds
        and @replays.last() is some(call)
        and call.before == play.turns[@report.last_move()].state
    }
  }

  move = @report.unfinished else fail NoUnfinishedMove {}
  @seek(@report.last_move()) catch NotRetained(_) { panic("a report has its last move") }

  // No recorded move has the state that this one leaves, so no later seek may build on it.
  @position = none
  var encoded = List<u8>()
  moves.put_draws(move.draws, edit encoded)
  @replay_checking_draws(move.input, encoded)
}

// ## Rerunning

// Loads a checkpoint, and takes the game from there to its state after `target`.
fn Replayer.rerun_from_checkpoint(edit self, start: reports.Checkpoint, target: Size)
    fails Divergence {
  require @report.first_move() <= start.move <= target <= @report.last_move()
  claim identical(@report, old @report) and @position is none
  claim if succeeds { @has_rerun_from_checkpoint(old self, start, target, none) }
  claim if fails Divergence(found) { @has_rerun_from_checkpoint(old self, start, target, found) }
  claim every play: Play {
    if @is_faithful_to(play.turns) and start.state == play.turns[start.move].state {
      succeeds and saved_by(@game) == play.turns[target].state
    }
  }

  @position = none
  @load_checking_state(start.state) catch difference {
    fail Divergence { move: start.move, difference }
  }

  @rerun(start.move, target)
}

// Takes the game from its state after the move `start` to its state after `target`.
fn Replayer.rerun(edit self, start: Size, target: Size) fails Divergence {
  spec state = saved_by(old @game)

  require @report.first_move() <= start <= target <= @report.last_move()
  claim identical(@report, old @report) and @loads == old @loads and @position is none
  claim if succeeds { @has_rerun(old @replays, start, state, target, none) }
  claim if fails Divergence(found) { @has_rerun(old @replays, start, state, target, found) }
  claim every play: Play {
    if @is_faithful_to(play.turns) and state == play.turns[start].state {
      succeeds and saved_by(@game) == play.turns[target].state
    }
  }

  @position = none
  for reached in start..target {
    invariant @has_rerun(old @replays, start, state, reached, none)
    invariant every play: Play {
      if @is_faithful_to(play.turns) and state == play.turns[start].state {
        saved_by(@game) == play.turns[reached].state
      }
    }

    number = Size(reached + 1)
    move = @report.move(number) else panic("a report has every move between its first and last")
    @replay_checking_draws_and_state(move) catch difference {
      fail Divergence { move: number, difference }
    }
  }
}

// Has the game load a state, and fails unless it then saves the same bytes.
fn Replayer.load_checking_state(edit self, state: [u8]) fails Difference {
  if not @call_load(state) { fail :unreadable_checkpoint }
  @call_save()
  if @saved != state { fail :altered_checkpoint }
}

// Has the game make a recorded move, and fails unless its draws and then its state are as recorded.
fn Replayer.replay_checking_draws_and_state(edit self, move: Move) fails Difference {
  if @replay_checking_draws(move.input, move.encoded_draws) is some(difference) { fail difference }
  @call_save()
  if moves.fingerprint_of(@saved) != move.fingerprint { fail :different_state }
}

// Has the game make a move, and returns how that went wrong, unless it used just these draws.
fn Replayer.replay_checking_draws(edit self, input: [u8], encoded_draws: [u8]) -> Difference? {
  from constants

  var draws = Draws { encoded: encoded_draws }
  if @call_replay(input, edit draws) is some(failure) { return failure }
  if draws.at < draws.encoded.size { :unused_draw } else { none }
}

// ## Calling the game
//
// Only these three call the game, and they check nothing. The claims trust the first two to note
// each call truly.

fn Replayer.call_load(edit self, state: [u8]) -> Bool {
  is_accepted = @game.load(state)
  @loads = proof_only(@loads + [LoadCall { state, is_accepted, after: saved_by(@game) }])
  is_accepted
}

// Returns what the game failed with, if it did.
fn Replayer.call_replay(edit self, input: [u8], edit draws: Draws) -> Difference? {
  from constants

  spec (before, given) = (saved_by(@game), draws.rest())
  var failure: Difference? = none
  @game.replay(input, edit draws) catch difference { failure = difference }

  spec call = ReplayCall {
    before,
    input,
    draws: given,
    failure,
    unused: draws.rest(),
    after: saved_by(@game),
  }

  @replays = proof_only(@replays + [call])
  failure
}

fn Replayer.call_save(edit self) {
  claim @saved == saved_by(@game)

  @saved.clear()
  @game.save(edit @saved)
}

// ## What the claims say

// The bytes of the game's state.
pub spec fn saved_by<G: Game>(game: G) -> List<u8> {
  var out = List<u8>()
  game.save(edit out)
  out
}

// The moves of a recorded play, as in `Recorder.played`.
pub spec data Play { turns: List<Turn> }

// A deterministic game is in exactly the state that the player's was in at `position`. This is true
// of a new Replayer, and each public method keeps it so.
pub spec fn Replayer.is_true_to_position(self) -> Bool {
  every play: Play {
    if @position is some(here) and @is_faithful_to(play.turns) {
      play.turns.get(here) is some(turn) and saved_by(@game) == turn.state
    }
  }
}

pub spec fn Replayer.is_faithful_to(self, played: [Turn]) -> Bool {
  @report.is_true_to(played) and @has_been_deterministic(played)
}

// Whether the game has done what the player's did, in all that it's been asked to do. It has loaded
// any of the play's states unchanged. And given the state, input and draws of one of the play's
// moves, it has used up those draws and come to that move's state.
pub spec fn Replayer.has_been_deterministic(self, played: [Turn]) -> Bool {
  @loads.all(load => load.agrees_with(played)) and @replays.all(call => call.agrees_with(played))
}

spec fn LoadCall.agrees_with(self, played: [Turn]) -> Bool {
  every turn in played {
    if @state == turn.state { @is_accepted and @after == @state }
  }
}

spec fn ReplayCall.agrees_with(self, played: [Turn]) -> Bool {
  every number in 1..played.size {
    turn = played[number]
    if @before == played[number - 1].state
        and @input == turn.input
        and @draws == moves.draws_bytes(turn.draws) {
      @failure is none and @unused.is_empty() and @after == turn.state
    }
  }
}

// The bytes of the draws that haven't been taken.
pub spec fn Draws.rest(self) -> List<u8> { @encoded[@at..] }

pub spec fn Draws.are_of(self, move: Move) -> Bool { @rest() == move.encoded_draws }

// One call of the game's `load`, and the state that it left.
spec data LoadCall { state: List<u8>, is_accepted: Bool, after: List<u8> }

// One call of the game's `replay`, and its state on each side.
spec data ReplayCall {
  before: List<u8>,
  input: List<u8>,
  draws: List<u8>,
  failure: Difference?,
  unused: List<u8>,
  after: List<u8>,
}

spec fn LoadCall.difference(self) -> Difference? {
  if not @is_accepted { return :unreadable_checkpoint }
  if @after != @state { :altered_checkpoint } else { none }
}

spec fn ReplayCall.draws_difference(self) -> Difference? {
  if @failure is not none { return @failure }
  if @unused.is_empty() { none } else { :unused_draw }
}

spec fn ReplayCall.difference_from(self, move: Move) -> Difference? {
  if @draws_difference() is some(difference) { return difference }
  if moves.fingerprint(@after) != move.fingerprint { :different_state } else { none }
}

spec fn Replayer.has_sought(self, before: Replayer<G>, target: Int, found: Divergence?) -> Bool {
  start = @report.checkpoint_for(target) else return false
  if before.position is some(here) and (start.move <= here <= target or target == here + 1) {
    @loads == before.loads
      and @has_rerun(before.replays, here, saved_by(before.game), target, found)
  } else {
    @has_rerun_from_checkpoint(before, start, target, found)
  }
}

// The game loaded the first checkpoint and no other, and reran the moves from there.
pub spec fn Replayer.has_rerun_to(
  self,
  before: Replayer<G>,
  target: Int,
  found: Divergence?,
) -> Bool {
  @has_rerun_from_checkpoint(before, @report.checkpoints[0], target, found)
}

// The game loaded the checkpoint, and unless that went wrong, it reran the moves from there.
spec fn Replayer.has_rerun_from_checkpoint(
  self,
  before: Replayer<G>,
  start: reports.Checkpoint,
  target: Int,
  found: Divergence?,
) -> Bool {
  load = @loads.last() else return false
  @loads == before.loads + [load] and load.state == start.state and match load.difference() {
    some(difference) =>
      found == Divergence { move: start.move, difference } and @replays == before.replays
    none => @has_rerun(before.replays, start.move, start.state, target, found)
  }
}

// Since the `earlier` calls, the game has been given each move after `start`, once and in order,
// until it reached `target` or a move differed. That move, and no other, is what was `found`.
spec fn Replayer.has_rerun(
  self,
  earlier: [ReplayCall],
  start: Int,
  state: [u8],
  target: Int,
  found: Divergence?,
) -> Bool {
  end = if found is some(divergence) { Int(divergence.move) } else { target }
  earlier.is_prefix_of(@replays)
    and 0 <= start
    and end == start + @replays.size - earlier.size
    and end <= min(target, @report.last_move())
    and (found is none or start < end)
    and saved_by(@game) == (if start == end { state } else { @replays[@replays.size - 1].after })
    and every at in earlier.size..@replays.size {
      (call, number) = (@replays[at], start + 1 + at - earlier.size)
      @report.move(number) is some(move)
        and call.input == move.input
        and call.draws == move.encoded_draws
        and call.before == (if at == earlier.size { state } else { @replays[at - 1].after })
        and call.difference_from(move) == if number == end { found?.difference } else { none }
    }
}
