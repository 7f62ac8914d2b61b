// Plays long random sessions through the package as a user sees it, and checks the rules in
// NOTES.md against a full transcript.

import random
import retrace { LimitTooSmall, NotRetained, Options, Recorder, Replayer, ReplayPercent, Report }
import ./helpers { checkpoints_in }
import ./plain
import ./scrambler { Scrambler, Shape, ShortInterval, offer, recorded, transcript }

test "it keeps what a plain version keeps, after every move" (
  shape: Shape,
  checkpoint_every: ShortInterval,
  replay_percent: ReplayPercent,
  seed: u64,
) {
  var recorder = Recorder.new(shape.budget, [], Options { checkpoint_every, replay_percent })
  var model = plain.Recorder.new(shape.budget, checkpoint_every, replay_percent, 0)
  for move in transcript(shape, seed)[1..] {
    is_accepted = model.record(move.input, move.draws, move.state.size)
    expect offer(edit recorder, move)?.needed == if is_accepted { none } else { model.needed() }

    bytes = recorder.report()
    report = Report.read(bytes)
    expect checkpoints_in(report) == model.checkpoints and report.last_move() == model.last_move
    expect bytes.size < shape.budget
  }
}

test "every retained move has its input and draws, and a seek gives its exact state" (
  shape: Shape,
  checkpoint_every: ShortInterval,
  replay_percent: ReplayPercent,
  seed: u64,
) {
  played = transcript(shape, seed)
  var recorder = Recorder.new(shape.budget, [], Options { checkpoint_every, replay_percent })
  for now in 1..played.size {
    _ = offer(edit recorder, played[now])
    if now % 80 != 0 { continue }

    bytes = recorder.report()
    var replayer =
      Replayer.new(Report.read(bytes), Scrambler { largest_state: shape.largest_state })
    expect replayer.first_divergence() is none
    for number in recorder.first_move()..=recorder.last_move() {
      replayer.seek(number)
      expect replayer.game.state == played[number].state
      if number == recorder.first_move() { continue }

      move = try replayer.report.move(number)
      expect move.input == played[number].input and move.draws() == played[number].draws
    }

    // Those steps only loaded the first checkpoint.
    for number in reverse checkpoints_in(replayer.report) {
      replayer.seek(number)
      expect replayer.game.state == played[number].state
    }
  }
}

test "the newest checkpoint stays, and thinning only leaves gaps that are short for their age" (
  shape: Shape,
  checkpoint_every: ShortInterval,
  replay_percent: ReplayPercent,
  seed: u64,
) {
  var recorder = Recorder.new(shape.budget, [], Options { checkpoint_every, replay_percent })
  var ever_taken: List<Int> = [0]
  for move in transcript(shape, seed)[1..] {
    was_refused = recorder.last_move() < recorder.moves_played
    _ = offer(edit recorder, move)
    bytes = recorder.report()
    kept = checkpoints_in(Report.read(bytes))
    expect was_refused or kept.has(try ever_taken.last())
    ever_taken.push_unique(try kept.last())

    for i in 1..kept.size {
      was_thinned = ever_taken[ever_taken.partition_point(taken => taken <= kept[i - 1])] != kept[i]
      age = recorder.last_move() - kept[i]
      expect not was_thinned or (kept[i] - kept[i - 1]) * 100 <= age * replay_percent
    }
  }
}

test "a report since any move starts at the checkpoint before, and leaves out nothing after it" (
  shape: Shape,
  checkpoint_every: ShortInterval,
  replay_percent: ReplayPercent,
  seed: u64,
) {
  played = transcript(shape, seed)
  recorder = recorded(played, shape, Options { checkpoint_every, replay_percent })
  whole = recorder.report()
  kept = checkpoints_in(Report.read(whole))
  expect recorder.report(since: Int.min_value()) == whole

  // The answer only changes at a checkpoint.
  for since in kept.flat_map(move => [move - 1, move, move + 1].list()) + [Int.max_value()] {
    bytes = recorder.report(since)
    report = Report.read(bytes)
    start = kept.last_where(move => move < since) else kept[0]
    expect checkpoints_in(report) == kept.filter(move => move >= start)
    expect report.checkpoints.all(checkpoint => checkpoint.state == played[checkpoint.move].state)
    expect report.last_move() == recorder.last_move()
    for number in start + 1..=report.last_move() {
      move = try report.move(number)
      expect move.input == played[number].input and move.draws() == played[number].draws
    }
  }
}

test "a report with a limit starts where a plain version says, or is refused if none fits" (
  shape: Shape,
  checkpoint_every: ShortInterval,
  replay_percent: ReplayPercent,
  seed: u64,
) {
  var recorder = Recorder.new(shape.budget, [], Options { checkpoint_every, replay_percent })
  var model = plain.Recorder.new(shape.budget, checkpoint_every, replay_percent, 0)
  var rng = random.new(seed)
  for now, move in transcript(shape, seed)[1..] {
    _ = offer(edit recorder, move)
    _ = model.record(move.input, move.draws, move.state.size)
    if now % 20 != 0 { continue }

    // The answer only changes at the size of a report from some checkpoint.
    exact = model.report_size(try rng.choice(model.checkpoints))
    least = model.report_size(try model.checkpoints.last())
    for since in [0, rng.between(recorder.first_move() - 2, recorder.last_move() + 2)] {
      for limit in [exact - 1, exact, exact + 1, least - 1, least] {
        if model.first_move_within(limit, since) is some(first_move) {
          bytes = recorder.report_within(limit, since)
          expect bytes.size <= limit and bytes == recorder.report(since: first_move + 1)
        } else {
          expect recorder.report_within(limit, since) fails LimitTooSmall { needed: least }
        }
      }
    }
  }
}

test "seeks in any order give the exact state, and one outside the report changes nothing" (
  shape: Shape,
  checkpoint_every: ShortInterval,
  replay_percent: ReplayPercent,
  seed: u64,
) {
  played = transcript(shape, seed)
  recorder = recorded(played, shape, Options { checkpoint_every, replay_percent })
  var rng = random.new(seed)
  for since in [0, rng.between(recorder.first_move(), recorder.last_move())] {
    bytes = recorder.report(since)
    report = Report.read(bytes)
    var replayer = Replayer.new(report, Scrambler { largest_state: shape.largest_state })
    var here = report.last_move()
    replayer.seek(here)
    for _ in 0..200 {
      // A short step often carries on from where the game is, and a jump seldom does.
      step = here + rng.between(-3, 3)
      jump = rng.between(report.first_move() - 2, report.last_move() + 2)
      target = if rng.below(2) == 0 { step } else { jump }
      if report.first_move() <= target <= report.last_move() {
        replayer.seek(target)
        here = Size(target)
      } else {
        expect replayer.seek(target) fails NotRetained { .. }
      }

      expect replayer.position == here and replayer.game.state == played[here].state
    }
  }
}

type Damage = flip | cut | lose_a_byte | gain_a_byte

test "a session's report is refused after any damage" (shape: Shape, damage: Damage, seed: u64) {
  bytes = recorded(transcript(shape, seed), shape, Options {}).report()
  var rng = random.new(seed)
  for _ in 0..20 {
    var damaged = copy bytes
    at = rng.below(bytes.size)
    match damage {
      :flip => damaged[at] ^= u8(rng.between(1, 255))
      :cut => damaged.truncate(at)
      :lose_a_byte => _ = damaged.remove(at)
      :gain_a_byte => damaged.insert(at + 1, u8(rng.below(256)))
    }

    expect Report.read(damaged) fails _
  }
}
