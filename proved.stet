// Rules that span several calls, stated on the calls that a user makes. This file is only here for
// its proofs. It has no `pub module` line, so the package's users can't import it.

import ./retrace {
  Budget, Divergence, Draws, Game, NoRoom, Options, Recorder, Recovery, Replayer, Report, Turn,
}
import ./src/journals { Journal }
import ./src/recorder as recording
import ./src/replay

// Whatever a recorder has been through, its report can be read. If the game is deterministic, then
// after any other seeks, a seek to any retained move gives exactly the state that was recorded.
pub fn seek_gives_the_exact_state<G: Game>(
  recorder: Recorder,
  since: Int,
  take game: G,
  earlier_seeks: [Int],
  move: Size,
) -> ProofOnly<Bool> {
  require recorder.first_move() <= move <= recorder.last_move(), since <= move + 1
  claim succeeds and result

  bytes = recorder.report(since)
  var replayer = Replayer.new(Report.read(bytes), game)
  for other in earlier_seeks {
    // Even a seek that fails leaves nothing wrong for a later one to build on.
    invariant replayer.is_true_to_position()

    replayer.seek(other) catch _ {}
  }

  spec play = replay.Play { turns: recorder.played }
  replayer.seek(move) catch _ {
    return proof_only(not replayer.has_been_deterministic(play.turns))
  }

  proof_only(
    not replayer.has_been_deterministic(play.turns)
      or replay.saved_by(replayer.game) == play.turns[move].state
  )
}

// Stepping through a report gives the game just the calls that `first_divergence` does, and stops
// at the same difference. This is the claim that `first_divergence` has.
pub fn stepping_is_a_full_rerun<G: Game>(edit replayer: Replayer<G>) -> Divergence? {
  spec report = old replayer.report

  require replayer.position is none
  claim succeeds and replayer.has_rerun_to(old replayer, report.last_move(), result)

  (first, last) = (replayer.report.first_move(), replayer.report.last_move())
  replayer.seek(first) catch Divergence(found) { return found }
  for here in first..last {
    invariant identical(replayer.report, report) and replayer.position == here
    invariant replayer.has_rerun_to(old replayer, here, none)

    replayer.seek(here + 1) catch Divergence(found) { return found }
  }

  none
}

// The arguments of one call of `record`.
pub data Call { input: List<u8>, draws: List<u64>, state: List<u8> }

// After any refusal, the play up to and including that call can be recorded again with the budget
// that it names, and any options. That only leaves out a number too large to be a Budget.
pub fn the_named_budget_takes_the_same_play(
  budget: Budget,
  options: Options,
  other_options: Options,
  start: [u8],
  calls: [Call],
) {
  claim succeeds

  var recorder = Recorder.new(budget, start, options) catch NoRoom(refusal) {
    named = Budget.of(refusal.needed) else return
    return record_all(named, other_options, start, [])
  }

  for at, call in calls {
    invariant recorder.played == turns_of(start, calls[..at])

    recorder.record(call.input, call.draws, call.state) catch NoRoom(refusal) {
      named = Budget.of(refusal.needed) else continue
      record_all(named, other_options, start, calls[..at + 1])
    }
  }
}

fn record_all(budget: Budget, options: Options, start: [u8], calls: [Call]) fails NoRoom {
  claim if recording.are_small(turns_of(start, calls), budget) { succeeds }

  var recorder = Recorder.new(budget, start, options)
  for at, call in calls {
    invariant recorder.budget == budget and recorder.played == turns_of(start, calls[..at])

    recorder.record(call.input, call.draws, call.state)
  }
}

spec fn turns_of(start: [u8], calls: [Call]) -> List<Turn> {
  [Turn { input: [], draws: [], state: start }] + calls.map(call => call.turn())
}

spec fn Call.turn(self) -> Turn { Turn { input: @input, draws: @draws, state: @state } }

// The bytes are a recorder's journal up to `count` entries, and then anything that doesn't check
// out as the next. What's recovered is just what those entries say, and that is what was played.
pub fn recovery_gives_what_was_played(
  recorder: Recorder,
  journal: ProofOnly<Journal>,
  count: Size,
  bytes: [u8],
) -> Recovery {
  spec account = journal.first(count).account()

  proved require recording.journal_of(recorder) == journal and count <= journal.entries.size
  proved require journal.first(count).is_the_good_part_of(bytes)
  claim succeeds
    and account.is_given_by(result.report)
    and result.report.is_true_to(recorder.played)
    and result.ignored_bytes == bytes.size - account.bytes.size

  claim if count == journal.entries.size {
    succeeds and result.report.last_move() == recorder.moves_played
  }

  proof journals.only_grows(journal, count)
  prove if count == journal.entries.size { journal.first(count) == journal }
  Recovery.read(bytes)
}

// The same goes for a file that's cut at any size, where `count` entries are left whole.
pub fn a_cut_journal_gives_its_whole_entries(
  recorder: Recorder,
  journal: ProofOnly<Journal>,
  file: [u8],
  size: Size,
  count: Size,
) -> Recovery {
  spec account = journal.first(count).account()

  proved require recording.journal_of(recorder) == journal and file == journal.account().bytes
  proved require count <= journal.entries.size and account.bytes.size <= size <= file.size
  proved require count == journal.entries.size
    or size < journal.first(count + 1).account().bytes.size
  claim succeeds
    and account.is_given_by(result.report)
    and result.report.is_true_to(recorder.played)
    and result.ignored_bytes == size - account.bytes.size

  proof journals.a_cut_keeps_whole_entries(journal, count, size)
  recovery_gives_what_was_played(recorder, journal, count, file[..size])
}

pub fn a_cut_start_is_refused(
  recorder: Recorder,
  journal: ProofOnly<Journal>,
  file: [u8],
  size: Size,
) {
  proved require recording.journal_of(recorder) == journal and file == journal.account().bytes
  proved require size < journal.first(0).account().bytes.size
  claim fails

  proof journals.a_cut_start_is_no_start(journal, size)
  _ = Recovery.read(file[..size])
}

// This game uses all that a replayer gives it, and can't panic or hang by itself.
data Dial { angle: u8 = 0 }

Dial is Game {
  fn save(self, edit out: List<u8>) { out.push(@angle) }

  fn load(edit self, state: [u8]) -> Bool {
    @angle = state.first() else return false
    true
  }

  fn replay(edit self, input: [u8], edit draws: Draws) {
    for limit in input { @angle = @angle +% u8.wrap(draws.below(limit)) }
  }
}

// Even a forged report can't crash or hang the package's own code.
pub fn any_bytes_are_safe_to_replay(bytes: [u8], moves: [Int]) {
  claim never panics
  claim terminates

  var replayer = Replayer.new(Report.read(bytes), Dial {})
  _ = replayer.first_divergence()
  for move in moves {
    replayer.seek(move) catch _ {}
    _ = replayer.report.move(move)?.draws()
  }
}

// Nor can a forged journal.
pub fn any_bytes_are_safe_to_recover(bytes: [u8], moves: [Int]) {
  claim never panics
  claim terminates

  var replayer = Replayer.new(Recovery.read(bytes).report, Dial {})
  _ = replayer.first_divergence()
  for move in moves {
    _ = replayer.run_unfinished() catch _ {}
    replayer.seek(move) catch _ {}
  }
}

// The replayer's own claims see the game through its list of calls. This one is about the real
// calls, which a claim can only name for a particular game.
pub fn the_game_gets_what_was_recorded(take report: Report, move: Int) {
  claim before Dial.load(_, state) { (old report).checkpoints.any(kept => kept.state == state) }
  claim before Dial.replay(_, input, draws) {
    any number: Int {
      (old report).move(number) is some(recorded)
        and input == recorded.input
        and draws.are_of(recorded)
    }
  }

  var replayer = Replayer.new(report, Dial {})
  _ = replayer.first_divergence()
  replayer.seek(move) catch _ {}
}
