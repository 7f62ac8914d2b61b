// Journals long random sessions, and checks what's recovered against a plain account of the play.

import random
import retrace { NoRoom, Options, Recorder, Recovery, Replayer, ReplayPercent }
import ./helpers { checkpoints_in, zeros }
import ./plain
import ./scrambler { Played, Scrambler, Shape, ShortInterval, offer, transcript }

data Announced { input: List<u8>, draws: List<u64> }

// What a journal of `size` bytes should give.
data Account { size: Size, checkpoints: List<Int>, last_move: Int, unfinished: Announced? = none }

// A journal, with an account for its start and for each of its entries.
data Journal { bytes: List<u8>, accounts: List<Account> }

fn Journal.now(self) -> Account { @accounts[@accounts.size - 1] }

// Notes what an entry that has just been appended should say.
fn Journal.note(edit self, account: Account) {
  expect @bytes.size > @now().size
  @accounts.push(Account { ..account, size: @bytes.size })
}

fn started(edit recorder: Recorder, model: plain.Recorder) -> Journal {
  bytes = recorder.start_journal()
  expect bytes.size < recorder.budget

  first = Account { size: bytes.size, checkpoints: model.checkpoints, last_move: model.last_move }
  Journal { bytes, accounts: [first] }
}

// Makes one of the calls that can come between two recorded moves.
fn announce_something(edit recorder: Recorder, edit journal: Journal, edit rng: random.Rng) {
  var account = journal.now()
  draw = rng.next() >> rng.below(64)
  match rng.below(4) {
    0 => {
      input = rng.bytes(rng.below(4))
      recorder.announce(input, edit journal.bytes)
      account.unfinished = Announced { input, draws: [] }
    }
    1 => {
      if account.unfinished is none {
        expect recorder.cancel(edit journal.bytes) fails _
        return
      }

      recorder.cancel(edit journal.bytes)
      account.unfinished = none
    }
    else => {
      edit announced = account.unfinished else {
        expect recorder.announce_draw(draw, edit journal.bytes) fails _
        return
      }

      recorder.announce_draw(draw, edit journal.bytes)
      announced.draws.push(draw)
    }
  }

  journal.note(account)
}

// Returns each journal of a session. A recorder with no journal plays along, and has to agree.
fn journals_of(played: [Played], shape: Shape, options: Options, seed: u64) -> List<Journal> {
  var recorder = Recorder.new(shape.budget, [], options)
  var without = Recorder.new(shape.budget, [], options)
  var model = plain.Recorder.new(shape.budget, options.checkpoint_every, options.replay_percent, 0)
  var rng = random.new(seed), replaced = List<Journal>()
  var journal = started(edit recorder, model)
  for number in 1..played.size {
    for _ in 0..rng.below(5) { announce_something(edit recorder, edit journal, edit rng) }

    can_start = journal.now().unfinished is none and model.last_move == number - 1
    is_due = can_start and journal.bytes.size - journal.accounts[0].size >= shape.budget
    expect recorder.is_fresh_journal_due() == is_due
    if not can_start {
      expect recorder.start_journal() fails _
    } else if rng.below(if is_due { 3 } else { 100 }) == 0 {
      replaced.push(replace(edit journal, started(edit recorder, model)))
    }

    move = played[number]
    var needed: Int? = none
    recorder.record_with_entry(
      move.input,
      move.draws,
      move.state,
      edit journal.bytes,
    ) catch NoRoom(refusal) {
      needed = refusal.needed
    }

    expect needed == offer(edit without, move)?.needed
    expect recorder.report() == without.report()

    _ = model.record(move.input, move.draws, move.state.size)
    var account = Account { ..journal.now(), last_move: number, unfinished: none }
    if model.checkpoints.has(number) { account.checkpoints.push(number) }
    journal.note(account)
  }

  replaced + [journal]
}

fn expect_recovers(bytes: [u8], account: Account, played: [Played]) {
  Recovery { report, ignored_bytes } = Recovery.read(bytes)
  expect ignored_bytes == bytes.size - account.size and report.last_move() == account.last_move
  expect checkpoints_in(report) == account.checkpoints
  expect report.checkpoints.all(kept => kept.state == played[kept.move].state)
  for number in report.first_move() + 1..=report.last_move() {
    move = report.move(number) else panic("a move is missing")
    expect move.input == played[number].input and move.draws() == played[number].draws
  }

  expect report.unfinished.map(move => Announced { input: move.input, draws: move.draws })
    == account.unfinished
  if report.unfinished is some(move) { expect move.number == account.last_move + 1 }
}

test "every journal of a session gives what was played, and replays exactly" (
  shape: Shape,
  checkpoint_every: ShortInterval,
  replay_percent: ReplayPercent,
  seed: u64,
) {
  played = transcript(shape, seed)
  for journal in journals_of(played, shape, Options { checkpoint_every, replay_percent }, seed) {
    expect_recovers(journal.bytes, journal.now(), played)

    game = Scrambler { largest_state: shape.largest_state }
    var replayer = Replayer.new(Recovery.read(journal.bytes).report, game)
    expect replayer.first_divergence() is none
    expect replayer.game.state == played[journal.now().last_move].state
  }
}

type Damage = cut | flip | zero_the_rest | lose_it | repeat_the_last | swap_two | other_journal

test "after any damage to an entry, recovery gives just what came before it" (
  shape: Shape,
  damage: Damage,
  seed: u64,
) {
  played = transcript(shape, seed)
  journals = journals_of(played, shape, Options { checkpoint_every: 5 }, seed)
  var rng = random.new(seed)
  for index, journal in journals {
    Journal { bytes, accounts } = journal
    if accounts.size < 4 { continue }

    // The entry that's damaged is at `from..to`.
    last_good = rng.between(1, accounts.size - 3)
    [earlier, from, to, later] =
      accounts[last_good - 1..last_good + 3].map(each => each.size) else panic("there are four")
    at = rng.between(from, to - 1)
    wrong = bytes[at] ^ u8(rng.between(1, 255))
    other = journals[max(index - 1, 0)]
    rest = match damage {
      :cut => copy bytes[from..at]
      :flip => concat([bytes[from..at], [wrong], bytes[at + 1..]])
      :zero_the_rest => concat([bytes[from..at], [wrong], zeros(500)])
      :lose_it => copy bytes[to..]
      :repeat_the_last => copy bytes[earlier..]
      :swap_two => concat([bytes[to..later], bytes[from..to], bytes[later..]])
      :other_journal => copy other.bytes[other.accounts[0].size..]
    }

    expect_recovers(concat([bytes[..from], rest]), accounts[last_good], played)
  }
}

type Call = start | announce | draw | cancel | record(Input) | record_with_entry(Input)

// The recorder refuses the last of these, and the one before soon makes a fresh journal due.
table Input | size: Size {
  tiny      | 1
  large     | 150
  too_large | 600
}

fn make(call: Call, edit recorder: Recorder, edit file: List<u8>) {
  match call {
    :start => file = recorder.start_journal()
    :announce => recorder.announce([7], edit file)
    :draw => recorder.announce_draw(3, edit file)
    :cancel => recorder.cancel(edit file)
    :record(input) => recorder.record(zeros(input.size), [], [0])
    :record_with_entry(input) => recorder.record_with_entry(zeros(input.size), [], [0], edit file)
  }
}

test "after any calls, a fresh journal is due if it can start and the file is behind or long" (
  calls: List<Call>,
) {
  var recorder = Recorder.new(515, [0]), file = List<u8>(), start_size = 0
  for call in calls {
    // A game may carry on after any refusal.
    {
      make(call, edit recorder, edit file)
      if call is :start { start_size = file.size }
    } catch _ {}

    var rehearsal = copy recorder, can_start = true
    _ = rehearsal.start_journal() catch _ { can_start = false }
    needs_replacing = not file.is_empty()
      and (Recovery.read(file).report.last_move() < recorder.moves_played
        or file.size - start_size >= 515)
    expect recorder.is_fresh_journal_due() == (can_start and needs_replacing)
  }
}
