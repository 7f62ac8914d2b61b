// Plays long random sessions through the package as a user sees it, and checks the rules in
// NOTES.md against a full transcript.

import random
import retrace {
  Draws, Game, LimitTooSmall, NoRoom, NotRetained, Options, Recorder, Replayer, ReplayPercent,
  Report,
}
import xxh
import ./plain

// A game whose state changes size, and depends on every input and draw so far.
pub data Scrambler { state: List<u8> = [], largest_state: Int }

fn Scrambler.play(edit self, input: [u8], draws: [u64]) {
  var seed = xxh.xxh64(input, xxh.xxh64(@state))
  for draw in draws { seed = xxh.xxh64(draw.le_bytes(), seed) }
  var rng = random.new(seed)
  @state = rng.bytes(8 + rng.below(@largest_state - 7))
}

fn draws_for(input: [u8]) -> Size { input.size % 4 }

pub Scrambler is Game {
  fn save(self, edit out: List<u8>) { out.extend(@state) }

  fn load(edit self, state: [u8]) -> Bool {
    @state = state
    true
  }

  fn replay(edit self, input: [u8], edit draws: Draws) {
    @play(input, List.filled_by(draws_for(input), _ => draws.next()))
  }
}

// From a budget that holds a hundred checkpoints, to one that often refuses a move.
pub table Shape | budget: Size | largest_state: Int | largest_input: Int {
  roomy         | 7000         | 16                 | 3
  typical       | 3000         | 100                | 8
  large_states  | 1500         | 500                | 8
  large_moves   | 1500         | 30                 | 400
  cramped       | 700          | 700                | 200
}

pub type ShortInterval = Int where 1 <= it <= 12

pub data Played { input: List<u8>, draws: List<u64>, state: List<u8> }

// Returns every move of a session, starting with move 0.
pub fn transcript(shape: Shape, seed: u64) -> List<Played> {
  var rng = random.new(seed), game = Scrambler { largest_state: shape.largest_state }
  var played: List<Played> = [Played { input: [], draws: [], state: [] }]
  for _ in 0..400 {
    input = rng.bytes(rng.between(0, shape.largest_input))
    draws = List.filled_by(draws_for(input), _ => rng.next() >> rng.below(64))
    game.play(input, draws)
    played.push(Played { input, draws, state: game.state })
  }

  played
}

// Returns the refusal, if there is one.
pub fn offer(edit recorder: Recorder, move: Played) -> NoRoom? {
  recorder.record(move.input, move.draws, move.state) catch NoRoom(refusal) { return refusal }
  none
}

fn checkpoint_moves(report: Report) -> List<Int> { report.checkpoints.map(kept => Int(kept.move)) }

test "it keeps what a plain version keeps, after every move" (
  shape: Shape,
  checkpoint_every: ShortInterval,
  replay_percent: ReplayPercent,
  seed: u64,
) {
  var recorder = Recorder.new(shape.budget, [], Options { checkpoint_every, replay_percent })
  var model = plain.Recorder.new(shape.budget, checkpoint_every, replay_percent, 0)
  for move in transcript(shape, seed)[1..] {
    is_accepted = model.record(move.input, move.draws, move.state.size)
    expect offer(edit recorder, move)?.needed == if is_accepted { none } else { model.needed() }

    bytes = recorder.report()
    report = Report.read(bytes)
    expect checkpoint_moves(report) == model.checkpoints and report.last_move() == model.last_move
    expect bytes.size < shape.budget
  }
}

test "every retained move has its input and draws, and a seek gives its exact state" (
  shape: Shape,
  checkpoint_every: ShortInterval,
  replay_percent: ReplayPercent,
  seed: u64,
) {
  played = transcript(shape, seed)
  var recorder = Recorder.new(shape.budget, [], Options { checkpoint_every, replay_percent })
  for now in 1..played.size {
    _ = offer(edit recorder, played[now])
    if now % 80 != 0 { continue }

    bytes = recorder.report()
    var replayer =
      Replayer.new(Report.read(bytes), Scrambler { largest_state: shape.largest_state })
    expect replayer.first_divergence() is none
    for number in recorder.first_move()..=recorder.last_move() {
      replayer.seek(number)
      expect replayer.game.state == played[number].state
      if number == recorder.first_move() { continue }

      move = try replayer.report.move(number)
      expect move.input == played[number].input and move.draws() == played[number].draws
    }

    // Those steps only loaded the first checkpoint.
    for number in reverse checkpoint_moves(replayer.report) {
      replayer.seek(number)
      expect replayer.game.state == played[number].state
    }
  }
}

test "the newest checkpoint stays, and thinning only leaves gaps that are short for their age" (
  shape: Shape,
  checkpoint_every: ShortInterval,
  replay_percent: ReplayPercent,
  seed: u64,
) {
  var recorder = Recorder.new(shape.budget, [], Options { checkpoint_every, replay_percent })
  var ever_taken: List<Int> = [0]
  for move in transcript(shape, seed)[1..] {
    was_refused = recorder.last_move() < recorder.moves_played
    _ = offer(edit recorder, move)
    bytes = recorder.report()
    kept = checkpoint_moves(Report.read(bytes))
    expect was_refused or kept.has(try ever_taken.last())
    ever_taken.push_unique(try kept.last())

    for i in 1..kept.size {
      was_thinned = ever_taken[ever_taken.partition_point(taken => taken <= kept[i - 1])] != kept[i]
      age = recorder.last_move() - kept[i]
      expect not was_thinned or (kept[i] - kept[i - 1]) * 100 <= age * replay_percent
    }
  }
}

// Returns the recorder as the session leaves it.
pub fn recorded(played: [Played], shape: Shape, options: Options) -> Recorder {
  var recorder = Recorder.new(shape.budget, played[0].state, options)
  for move in played[1..] { _ = offer(edit recorder, move) }
  recorder
}

test "a report since any move starts at the checkpoint before, and leaves out nothing after it" (
  shape: Shape,
  checkpoint_every: ShortInterval,
  replay_percent: ReplayPercent,
  seed: u64,
) {
  played = transcript(shape, seed)
  recorder = recorded(played, shape, Options { checkpoint_every, replay_percent })
  whole = recorder.report()
  kept = checkpoint_moves(Report.read(whole))
  expect recorder.report(since: Int.min_value()) == whole

  // The answer only changes at a checkpoint.
  for since in kept.flat_map(move => [move - 1, move, move + 1].list()) + [Int.max_value()] {
    bytes = recorder.report(since)
    report = Report.read(bytes)
    start = kept.last_where(move => move < since) else kept[0]
    expect checkpoint_moves(report) == kept.filter(move => move >= start)
    expect report.checkpoints.all(checkpoint => checkpoint.state == played[checkpoint.move].state)
    expect report.last_move() == recorder.last_move()
    for number in start + 1..=report.last_move() {
      move = try report.move(number)
      expect move.input == played[number].input and move.draws() == played[number].draws
    }
  }
}

test "a report with a limit starts where a plain version says, or is refused if none fits" (
  shape: Shape,
  checkpoint_every: ShortInterval,
  replay_percent: ReplayPercent,
  seed: u64,
) {
  var recorder = Recorder.new(shape.budget, [], Options { checkpoint_every, replay_percent })
  var model = plain.Recorder.new(shape.budget, checkpoint_every, replay_percent, 0)
  var rng = random.new(seed)
  for now, move in transcript(shape, seed)[1..] {
    _ = offer(edit recorder, move)
    _ = model.record(move.input, move.draws, move.state.size)
    if now % 20 != 0 { continue }

    // The answer only changes at the size of a report from some checkpoint.
    exact = model.report_size(try rng.choice(model.checkpoints))
    least = model.report_size(try model.checkpoints.last())
    for since in [0, rng.between(recorder.first_move() - 2, recorder.last_move() + 2)] {
      for limit in [exact - 1, exact, exact + 1, least - 1, least] {
        if model.first_move_within(limit, since) is some(first_move) {
          bytes = recorder.report_within(limit, since)
          expect bytes.size <= limit and bytes == recorder.report(since: first_move + 1)
        } else {
          expect recorder.report_within(limit, since) fails LimitTooSmall { needed: least }
        }
      }
    }
  }
}

test "seeks in any order give the exact state, and one outside the report changes nothing" (
  shape: Shape,
  checkpoint_every: ShortInterval,
  replay_percent: ReplayPercent,
  seed: u64,
) {
  played = transcript(shape, seed)
  recorder = recorded(played, shape, Options { checkpoint_every, replay_percent })
  var rng = random.new(seed)
  for since in [0, rng.between(recorder.first_move(), recorder.last_move())] {
    bytes = recorder.report(since)
    report = Report.read(bytes)
    var replayer = Replayer.new(report, Scrambler { largest_state: shape.largest_state })
    var here = report.last_move()
    replayer.seek(here)
    for _ in 0..200 {
      // A short step often carries on from where the game is, and a jump seldom does.
      step = here + rng.between(-3, 3)
      jump = rng.between(report.first_move() - 2, report.last_move() + 2)
      target = if rng.below(2) == 0 { step } else { jump }
      if report.first_move() <= target <= report.last_move() {
        replayer.seek(target)
        here = Size(target)
      } else {
        expect replayer.seek(target) fails NotRetained { .. }
      }

      expect replayer.position == here and replayer.game.state == played[here].state
    }
  }
}

type Damage = flip | cut | lose_a_byte | gain_a_byte

test "a session's report is refused after any damage" (shape: Shape, damage: Damage, seed: u64) {
  bytes = recorded(transcript(shape, seed), shape, Options {}).report()
  var rng = random.new(seed)
  for _ in 0..20 {
    var damaged = copy bytes
    at = rng.below(bytes.size)
    match damage {
      :flip => damaged[at] ^= u8(rng.between(1, 255))
      :cut => damaged.truncate(at)
      :lose_a_byte => _ = damaged.remove(at)
      :gain_a_byte => damaged.insert(at + 1, u8(rng.below(256)))
    }

    expect Report.read(damaged) fails _
  }
}
