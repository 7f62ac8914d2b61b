// What the game calls as it's played. It decides when to take a checkpoint, and what to refuse.

import ./checkpoints { Header }
import ./chunks
import ./exporting
import ./history { History }
import ./journals { Entry, Journal, TooManyDraws, Writer }
import ./moves { NewMove, Turn }
import ./reports { LimitTooSmall, NoUnfinishedMove, Report }
import ./thinning { ReplayPercent }

// A number of bytes. The upper limit lets chunks be numbered in 32 bits.
pub type Budget = Int where 0 <= it <= 1 << 38

pub type Interval = Int where it >= 1

pub data Options { checkpoint_every: Interval = 32, replay_percent: ReplayPercent = 50 }

// With a budget of `needed`, and any options, nothing in the play so far would have been refused.
// A smaller one may happen to do.
pub data NoRoom { needed: Int }

NoRoom is Shown {
  fn text(self) -> Text {
    "the recorder has no room: a budget of {@needed} bytes is enough for the play so far"
  }
}

// Why a journal can't be started now. Its start would lack that move.
pub type CannotStart = move_is_unfinished | move_was_refused

CannotStart is Shown {
  fn text(self) -> Text {
    match self {
      :move_is_unfinished => "a journal can't be started while a move is unfinished"
      :move_was_refused => "a journal can't be started while the latest move stands refused"
    }
  }
}

// No journal has been started, or a move has been recorded since without taking its entry.
pub data NoJournal {}

NoJournal is Shown {
  fn text(self) -> Text { "the recorder has no journal: one has to be started" }
}

// A journal is open from its start until a move is recorded without an entry.
type JournalState = never_started | open(Writer) | ended

// Ends the journal if it's open, and returns its writer.
fn JournalState.end(edit self) -> Writer? {
  :open(writer) = self else return none
  self = :ended
  writer
}

pub type Recorder {
  history: History,
  pub readonly budget: Budget,
  checkpoint_every: Interval,
  pub readonly moves_played: Size,

  // The size of the largest state or encoded move that it has been given, even if that wasn't kept.
  largest_size: Size,

  journal: JournalState = :never_started,

  // Every move that `record` was given, even if it was refused, after one for the starting state.
  pub readonly played: ProofOnly<List<Turn>>,
}
  claim @history.last_move <= @moves_played
  claim @played.size == @moves_played + 1 and @history.played.is_prefix_of(@played)
  claim @history.capacity() == @budget / chunks.chunk_cost
  claim max(@moves_played, @history.bytes_logged()) <= moves.turns_bytes(@played).size
  claim is_sure_budget(sure_budget(@largest_size), @played)

  // There's room for two checkpoints of the starting state's size, and a move between them.
  claim with_overhead(2 * @played[0].state.size + 64) <= @budget

  // In a small or steady play, half of the pool can be cleared for the next move and its state.
  claim if are_sure_to_fit(@played, @budget) {
    @history.last_move == @moves_played and 2 * @history.pinned_with(0) <= @history.capacity()
  }

  // So no checkpoint is late.
  claim if are_sure_to_fit(@played, @budget) {
    @history.longest_wait <= @checkpoint_every
      and @moves_played - @history.newest_checkpoint() < @checkpoint_every
  }

  // An open journal has every move that was played, up to the latest.
  claim if @journal is :open(writer) {
    writer.remembers_truly()
      and writer.budget == @budget
      and writer.written.account().excerpt.played == @played
  }

  // Only a start says that the game keeps a journal, and no other call forgets that.
  claim every pub method except [start_journal] {
    (@journal is :never_started) == (old @journal is :never_started)
  }

  // However long a move goes on, it can't fill the disk with its draws.
  claim if @journal is :open(writer) and writer.written.account().unfinished is some(move) {
    move.draws.size <= @budget
  }

// Allocates the whole budget, and takes `state` as the checkpoint of move 0.
//
// It fails if the budget is less than 512 bytes plus two and a quarter times the state's size.
pub fn Recorder.new(budget: Budget, state: [u8], options: Options = Options {}) -> Recorder
    fails NoRoom {
  claim never panics
  claim terminates
  claim if succeeds { result.moves_played == 0 and result.last_move() == 0 }
  claim if succeeds {
    result.played == [Turn { input: [], draws: [], state }]
      and result.budget == budget
      and result.options() == options
      and result.journal is :never_started
  }

  claim if are_small([Turn { input: [], draws: [], state }], budget) { succeeds }
  claim fails == (4 * (budget - 512) < 9 * state.size)
  claim if fails NoRoom(refusal) {
    budget < refusal.needed
      and is_sure_budget(refusal.needed, [Turn { input: [], draws: [], state }])
  }

  if budget < least_budget(state.size) { fail NoRoom { needed: sure_budget(state.size) } }

  capacity = budget / chunks.chunk_cost
  Recorder {
    history: History.new(u32(capacity), options.replay_percent, state),
    budget,
    checkpoint_every: options.checkpoint_every,
    moves_played: 0,
    largest_size: state.size,
    played: proof_only([Turn { input: [], draws: [], state }]),
  }
}

// Records a move: the player's input, the random numbers that it drew, and the state after it.
//
// It fails if the move doesn't fit beside the newest checkpoint and the moves since. The history is
// then as it was, and can still be exported. It can't be continued without a hole, so the next move
// starts a new one.
//
// It ends any journal, which would have a hole too. `record_with_entry` carries one on.
pub fn Recorder.record(edit self, input: [u8], draws: [u64], state: [u8]) fails NoRoom {
  spec continues = (old self).last_move() == old @moves_played
  spec newest = (old @history).newest_checkpoint()

  // What can't be given up for this move: the newest checkpoint and the moves since, or else the
  // state that a new history starts with.
  spec pinned_bytes = if continues {
    (old @history).pinned_bytes() + Turn { input, draws, state }.bytes().size
  } else {
    state.size
  }

  claim never allocates
  claim never frees
  claim terminates
  claim never panics except [counters_are_full]
  claim before counters_are_full() {
    moves.turns_bytes(old @played + [Turn { input, draws, state }]).size > Size.largest()
  }

  claim @played == old @played + [Turn { input, draws, state }]
  claim @budget == old @budget and @options() == (old self).options()
  claim if are_sure_to_fit(@played, @budget) { succeeds }
  claim @moves_played == old @moves_played + 1 and journal_of(self) is none
  claim if succeeds { @last_move() == @moves_played } else { identical(@history, old @history) }

  // No history reaches back over a move that was refused.
  claim if succeeds and not continues { @first_move() == @moves_played }

  // Unless a new history starts, the newest checkpoint outlasts the call, even if it takes another.
  claim if continues { @history.kept_moves().has(newest) }

  // However large the moves are, or have been, one is only refused for lack of room.
  claim if fails { @budget < with_overhead(pinned_bytes) }

  // The budget that a refusal names is for the whole play, and not just for this call.
  claim if fails NoRoom(refusal) {
    @budget < refusal.needed and is_sure_budget(refusal.needed, @played)
  }

  // A checkpoint is only late for lack of room, and only early once the budget is half full.
  claim if succeeds and @moves_played - @history.newest_checkpoint() >= @checkpoint_every {
    with_overhead(pinned_bytes + state.size) > @budget
  }

  claim if continues and newest < @history.newest_checkpoint() < newest + @checkpoint_every {
    2 * with_overhead(pinned_bytes) > @budget
  }

  size = moves.encoded_size(input, draws)
  has_missed_a_move = @last_move() < @moves_played
  @moves_played = Size.of(@moves_played + 1) else counters_are_full()
  @largest_size = max(@largest_size, max(size, state.size))
  @played = proof_only(@played + [Turn { input, draws, state }])
  _ = @journal.end()
  if has_missed_a_move {
    check_room(history.chunks_to_start(state.size), @history.capacity(), @largest_size)
    @history.restart(@moves_played, state, @played)
    return
  }

  pinned = @history.pinned_with(size)
  check_room(pinned, @history.capacity(), @largest_size)
  if @history.bytes_logged() + size > Size.largest() { counters_are_full() }
  move = NewMove { input, draws, fingerprint: moves.fingerprint_of(state) }
  @history.add_move(move, proof_only(Turn { input, draws, state }))

  // A checkpoint that doesn't fit stays due, in case a later state is smaller.
  if is_checkpoint_due(@history, @checkpoint_every, pinned)
      and @history.can_add_checkpoint(state.size) {
    @history.add_checkpoint(state)
  }
}

// The earliest move whose state can still be reached.
pub fn Recorder.first_move(self) -> Size { @history.first_move() }

// The latest one, which is `moves_played` unless that move was refused.
pub fn Recorder.last_move(self) -> Size { @history.last_move }

// Returns the history as bytes for `Report.read`, which are always fewer than the budget. For a
// smaller report, `since` leaves out whatever isn't needed to rerun that move and the later ones.
pub fn Recorder.report(self, since: Int = 0) -> List<u8> {
  spec start = @history.start_for(since)
  spec report = Report.read(result)

  claim never panics
  claim terminates
  claim result.size < @budget
  claim result == exporting.report_from(@history, start)

  // It can be read, and each state, input and draw in it is the one that was played.
  claim report.is_true_to(@played)

  // It has every move from `since` on that the recorder still has, and each checkpoint among them.
  claim @first_move() <= report.first_move() <= max(since - 1, @first_move())
  claim report.last_move() == @last_move()
  claim report.checkpoints.map(kept => Int(kept.move)) == @history.kept_moves_from(start)

  // So each of those moves can be rerun, if the recorder still has its input.
  claim every move in @first_move() + 1..=@last_move() {
    if move >= since { report.move(move) is not none }
  }

  // A seek replays less than one interval, or else no more than its share of the move's age.
  claim if are_small(@played, @budget) { seeks_quickly(report, @options()) }

  spec excerpt = exporting.excerpt(@history, start)
  prove every read: Report {
    if read.holds(excerpt) and are_small(@played, @budget) { seeks_quickly(read, @options()) }
  } by {
    short_gaps_make_seeks_quick(read, @options())
  }

  exporting.report(@history, @history.starting_checkpoint(since))
}

// Returns what `report` would, less as few of its oldest stretches as it takes to fit in `limit`
// bytes. It fails if even the newest checkpoint and the moves since don't fit.
pub fn Recorder.report_within(self, limit: Int, since: Int = 0) -> List<u8> fails LimitTooSmall {
  spec earliest = @history.start_for(since)
  spec longest = exporting.report_from(@history, earliest)
  spec shortest = exporting.report_from(@history, @history.newest)

  claim never panics
  claim terminates
  claim if succeeds { result.size <= limit }
  claim if longest.size <= limit { succeeds and result == longest }

  // It's an ordinary report, so only the oldest play can be missing from it.
  claim if succeeds {
    report = Report.read(result)
    report.last_move() == @last_move() and report.is_true_to(@played) and any start: Header {
      exporting.can_start_at(@history, start, earliest, limit)
        and result == exporting.report_from(@history, start)
        and report.first_move() == start.move
    }
  }

  // No move is left out that a report within the limit could have had.
  claim every start: Header {
    if exporting.can_start_at(@history, start, earliest, limit) {
      succeeds and Report.read(result).first_move() <= start.move
    }
  }

  // A refusal names the least limit that would do.
  claim fails == (limit < shortest.size)
  claim if fails LimitTooSmall(refusal) { refusal.needed == shortest.size }

  start = exporting.start_within(@history, limit, @history.starting_checkpoint(since))
  exporting.report(@history, start)
}

// Starts a journal, and returns its start, which holds the whole history in fewer bytes than the
// budget. It replaces any journal before it.
pub fn Recorder.start_journal(edit self) -> List<u8> fails CannotStart {
  claim never panics
  claim terminates
  claim identical(@without_journal(), (old self).without_journal())
  claim succeeds == (old self).can_start_journal()
  claim if fails { identical(self, old self) }
  claim if succeeds {
    journal_of(self) == Journal { start: exporting.excerpt(@history, @history.oldest), entries: [] }
      and result == journal_of(self)?.account().bytes
      and result.size < @budget
  }

  if @why_no_start() is some(reason) { fail reason }

  spec excerpt = exporting.excerpt(@history, @history.oldest)
  report = exporting.report(@history, @history.oldest)
  (writer, start) = Writer.start(report, @budget, proof_only(excerpt))
  @journal = :open(writer)
  start
}

// Whether a fresh journal could be started, and the last one has either been ended, or has entries
// that total the budget or more.
pub fn Recorder.is_fresh_journal_due(self) -> Bool {
  claim result
    == (@can_start_journal()
      and @journal is not :never_started
      and if journal_of(self) is some(journal) { journal.entries_size() >= @budget } else { true })

  is_wanted = match @journal {
    :never_started => false
    :open(writer) => writer.budget_left == 0
    :ended => true
  }

  is_wanted and @why_no_start() is none
}

// Appends to `out` the entry for a move that's about to be made. That move is unfinished until it's
// recorded or canceled, or another is announced.
pub fn Recorder.announce(edit self, input: [u8], edit out: List<u8>) fails NoJournal {
  claim never panics
  claim terminates
  claim identical(@without_journal(), (old self).without_journal())
  claim succeeds == (journal_of(old self) is not none)
  claim if succeeds { @has_journaled(old self, old out, out, :announced(input)) }
  claim if fails { identical(self, old self) and out == old out }

  :open(writer) = edit @journal else fail NoJournal {}
  writer.announce(input, edit out)
}

// Appends the entry for a random number that the unfinished move has drawn. That move may have as
// many as the budget has bytes, and any more are refused.
pub fn Recorder.announce_draw(edit self, draw: u64, edit out: List<u8>)
    fails NoUnfinishedMove | TooManyDraws {
  spec unfinished = journal_of(old self)?.account().unfinished

  claim never panics
  claim terminates
  claim identical(@without_journal(), (old self).without_journal())
  claim (fails NoUnfinishedMove) == (not (old self).has_unfinished_move())
  claim (fails TooManyDraws) == (unfinished is some(move) and move.draws.size == @budget)
  claim if succeeds { @has_journaled(old self, old out, out, :drew(draw)) }
  claim if fails { identical(self, old self) and out == old out }

  :open(writer) = edit @journal else fail NoUnfinishedMove {}
  writer.draw(draw, edit out)
}

// Appends the entry that takes back the unfinished move.
pub fn Recorder.cancel(edit self, edit out: List<u8>) fails NoUnfinishedMove {
  claim never panics
  claim terminates
  claim identical(@without_journal(), (old self).without_journal())
  claim succeeds == (old self).has_unfinished_move()
  claim if succeeds { @has_journaled(old self, old out, out, :canceled) }
  claim if fails { identical(self, old self) and out == old out }

  :open(writer) = edit @journal else fail NoUnfinishedMove {}
  writer.cancel(edit out)
}

// Records a move just as `record` does, and appends its entry to `out`, even if it's refused. With
// no journal, the move is still recorded.
pub fn Recorder.record_with_entry(
  edit self,
  input: [u8],
  draws: [u64],
  state: [u8],
  edit out: List<u8>,
) fails NoRoom | NoJournal {
  spec plain = (old self).without_journal().after_recording(input, draws, state)

  claim terminates
  claim never panics except [counters_are_full]

  // It keeps and refuses just what a recorder with no journal would.
  claim identical(@without_journal(), plain.0)
  claim (fails NoRoom) == (plain.1 is not none)
  claim if fails NoRoom(refusal) { plain.1 == refusal }

  claim (fails NoJournal) == (journal_of(old self) is none and plain.1 is none)
  claim if journal_of(old self) is none {
    journal_of(self) is none and out == old out
  } else {
    is_checkpoint = @history.kept_moves().has(@moves_played)
    @has_journaled(old self, old out, out, :recorded(Turn { input, draws, state }, is_checkpoint))
  }

  // An open journal has to have every move, but this one's entry can't be written until `record`
  // has decided on a checkpoint. So the journal is ended for that call, as it is for any plain
  // `record`, and opened again once it has the entry.
  var writer = @journal.end() else {
    @record(input, draws, state)
    fail NoJournal {}
  }

  var refusal: NoRoom? = none
  @record(input, draws, state) catch no_room { refusal = no_room }

  is_checkpoint = @history.newest_checkpoint() == @moves_played
  writer.record(input, draws, state, is_checkpoint, edit out)
  @journal = :open(writer)
  if refusal is some(no_room) { fail no_room }
}

fn Recorder.why_no_start(self) -> CannotStart? {
  if @journal is :open(writer) and writer.is_move_unfinished() { return :move_is_unfinished }
  if @last_move() < @moves_played { :move_was_refused } else { none }
}

// Large moves bring a checkpoint forward, to be taken while there's still room for it.
fn is_checkpoint_due(kept: History, interval: Interval, pinned: Size) -> Bool {
  kept.last_move - kept.newest_checkpoint() >= interval or 2 * pinned > kept.capacity()
}

fn check_room(needed_chunks: Size, capacity: Size, largest_size: Size) fails NoRoom {
  if needed_chunks > capacity { fail NoRoom { needed: sure_budget(largest_size) } }
}

// The newest checkpoint stays until the next is complete, so play only goes on with room for both.
fn least_budget(state_size: Size) -> Int { 512 + 2 * state_size + state_size.ceil_div(4) }

// A budget that refuses nothing, so long as no state or encoded move is larger than this.
fn sure_budget(largest_size: Size) -> Int { max(5 * largest_size, 2048) }

// Moves and their bytes are counted from the start of play, and this is where those counts end.
fn counters_are_full() -> never {
  panic("the recorder has been given over 2^56 bytes of moves")
}

pub spec fn Recorder.options(self) -> Options {
  Options { checkpoint_every: @checkpoint_every, replay_percent: @history.replay_percent }
}

// All that the journal has been given, if it's open.
pub spec fn journal_of(recorder: Recorder) -> Journal? {
  if recorder.journal is :open(writer) { writer.written } else { none }
}

spec fn Recorder.has_unfinished_move(self) -> Bool {
  journal_of(self) is some(journal) and journal.account().unfinished is not none
}

spec fn Recorder.can_start_journal(self) -> Bool {
  not @has_unfinished_move() and @last_move() == @moves_played
}

// The journal has gained this entry, and a buffer has gained just the same bytes as it has.
spec fn Recorder.has_journaled(self, before: Recorder, was: [u8], now: [u8], entry: Entry) -> Bool {
  journal_of(before) is some(journal)
    and journal_of(self) == journal.plus(entry)
    and was.is_prefix_of(now)
    and journal.plus(entry).account().bytes == journal.account().bytes + now[was.size..]
}

spec fn Recorder.without_journal(self) -> Recorder { Recorder { ..self, journal: :never_started } }

// The recorder as `record` would leave it, and any refusal.
spec fn Recorder.after_recording(
  self,
  input: [u8],
  draws: [u64],
  state: [u8],
) -> (Recorder, NoRoom?) {
  var after = self
  after.record(input, draws, state) catch refusal { return (after, refusal) }
  (after, none)
}

// The most that it takes to store this many bytes of moves and of up to two states, counting links,
// headers and chunks that are partly filled.
spec fn with_overhead(bytes: Int) -> Int { bytes + bytes / 16 + 350 }

spec fn seeks_quickly(report: Report, options: Options) -> Bool {
  every move in report.first_move()..=report.last_move() {
    report.checkpoint_for(move) is some(start)
      and (move - start.move < options.checkpoint_every
        or (move - start.move) * 100 <= (report.last_move() - move) * options.replay_percent)
  }
}

// Whether the budget is at least 2 KiB, and no move or state takes over a fifth of it.
pub spec fn are_small(played: [Turn], budget: Int) -> Bool {
  budget >= 2048 and every turn in played {
    turn.bytes().size <= budget / 5 and turn.state.size <= budget / 5
  }
}

// Whether no state is larger than the starting one, and no move takes over 64 bytes.
spec fn are_steady(played: [Turn]) -> Bool {
  every turn in played {
    turn.bytes().size <= 64 and turn.state.size <= played[0].state.size
  }
}

// The plays in which a recorder that has started refuses nothing.
spec fn are_sure_to_fit(played: [Turn], budget: Int) -> Bool {
  are_small(played, budget) or are_steady(played)
}

// Whether this is the least budget in which the play is small.
spec fn is_sure_budget(budget: Int, played: [Turn]) -> Bool {
  are_small(played, budget) and not are_small(played, budget - 1)
}

spec fn has_short_gaps(report: Report, options: Options) -> Bool {
  report.last_move() - report.checkpoints[report.checkpoints.size - 1].move
      < options.checkpoint_every
    and every at in 1..report.checkpoints.size {
      (start, end) = (report.checkpoints[at - 1].move, report.checkpoints[at].move)
      end - start <= options.checkpoint_every
        or (end - start) * 100 <= (report.last_move() - end) * options.replay_percent
    }
}

proof fn short_gaps_make_seeks_quick(report: Report, options: Options) {
  require has_short_gaps(report, options)
  claim seeks_quickly(report, options)
}
