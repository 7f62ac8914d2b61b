// The game that the long random sessions play, and the transcripts that they're checked against.

import random
import retrace { Draws, Game, NoRoom, Options, Recorder }
import xxh

// A game whose state changes size, and depends on every input and draw so far.
pub data Scrambler { state: List<u8> = [], largest_state: Int }

fn Scrambler.play(edit self, input: [u8], draws: [u64]) {
  var seed = xxh.xxh64(input, xxh.xxh64(@state))
  for draw in draws { seed = xxh.xxh64(draw.le_bytes(), seed) }
  var rng = random.new(seed)
  @state = rng.bytes(8 + rng.below(@largest_state - 7))
}

fn draws_for(input: [u8]) -> Size { input.size % 4 }

pub Scrambler is Game {
  fn save(self, edit out: List<u8>) { out.extend(@state) }

  fn load(edit self, state: [u8]) -> Bool {
    @state = state
    true
  }

  fn replay(edit self, input: [u8], edit draws: Draws) {
    @play(input, List.filled_by(draws_for(input), _ => draws.next()))
  }
}

// From a budget that holds a hundred checkpoints, to one that often refuses a move.
pub table Shape | budget: Size | largest_state: Int | largest_input: Int {
  roomy         | 7000         | 16                 | 3
  typical       | 3000         | 100                | 8
  large_states  | 1500         | 500                | 8
  large_moves   | 1500         | 30                 | 400
  cramped       | 700          | 700                | 200
}

pub type ShortInterval = Int where 1 <= it <= 12

pub data Played { input: List<u8>, draws: List<u64>, state: List<u8> }

// Returns every move of a session, starting with move 0.
pub fn transcript(shape: Shape, seed: u64) -> List<Played> {
  var rng = random.new(seed), game = Scrambler { largest_state: shape.largest_state }
  var played: List<Played> = [Played { input: [], draws: [], state: [] }]
  for _ in 0..400 {
    input = rng.bytes(rng.between(0, shape.largest_input))
    draws = List.filled_by(draws_for(input), _ => rng.next() >> rng.below(64))
    game.play(input, draws)
    played.push(Played { input, draws, state: game.state })
  }

  played
}

// Returns the refusal, if there is one.
pub fn offer(edit recorder: Recorder, move: Played) -> NoRoom? {
  recorder.record(move.input, move.draws, move.state) catch NoRoom(refusal) { return refusal }
  none
}

// Returns the recorder as the session leaves it.
pub fn recorded(played: [Played], shape: Shape, options: Options) -> Recorder {
  var recorder = Recorder.new(shape.budget, played[0].state, options)
  for move in played[1..] { _ = offer(edit recorder, move) }
  recorder
}
