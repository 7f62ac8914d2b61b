// Counts each byte that a recorder asks the heap for. This sees an excess that's too small for
// test/peak_memory.stet, which measures a whole program.

import retrace { Options, Recorder }
import sim
import ./dial { after_plain_moves }
import ./helpers { extent_of, zeros }

fn allocated_by_new(budget: Size, state_size: Size, options: Options) -> Int {
  state = zeros(state_size)
  sim.bytes_allocated(() => { _ = Recorder.new(budget, state, options) })
}

// `record` is proved to allocate nothing, so this is all that a recorder ever takes.
test "a new recorder allocates its budget, to within a chunk, and no more" (
  state_size: u16,
  spare: u16,
  options: Options,
) {
  budget = 512 + 3 * Int(state_size) + spare
  expect budget - 68 < allocated_by_new(budget, state_size, options) <= budget
}

test "the least budget for a state isn't exceeded, and nor is a large one" {
  (budget, state_size) = each((512, 0), (5012, 2000), (4096, 100), (64 << 20, 100))
  expect budget - 68 < allocated_by_new(budget, state_size, Options {}) <= budget
}

// This has every kind of entry: the second move takes a checkpoint, and the third is refused.
fn journal_three_moves(edit recorder: Recorder, large: [u8], edit out: List<u8>) {
  recorder.announce(large, edit out)
  recorder.announce_draw(u64.max_value(), edit out)
  recorder.cancel(edit out)
  recorder.record_with_entry([7], [3, 300], [21], edit out)
  recorder.record_with_entry([7], [3], [42], edit out)
  recorder.record_with_entry(large, [3], [63], edit out) catch _ {}
}

test "an entry allocates nothing if the buffer has just enough room" {
  var recorder = Recorder.new(4096, [0], Options { checkpoint_every: 2 })
  _ = recorder.start_journal()
  large = zeros(5000)

  var rehearsal = copy recorder, entries = List<u8>()
  journal_three_moves(edit rehearsal, large, edit entries)

  var out = List<u8>()
  out.reserve_exact(entries.size)
  expect sim.bytes_allocated(() => journal_three_moves(edit recorder, large, edit out)) == 0
  expect out == entries and recorder.last_move() == 2 and recorder.moves_played == 3
}

test "a small report from a large recorder takes memory by its own size" {
  set_time_limit(120s)
  recorder = after_plain_moves(5_000_000, budget: 64 << 20)
  var bytes = List<u8>()
  expect sim.bytes_allocated(() => { bytes = recorder.report_within(65_016) }) < 1 << 20
  expect extent_of(bytes) == (65_016, 4_992_000, 5_000_000)

  // Nor does it go by the limit, which may be far larger than the report.
  for (limit, since) in [(300, 0), (32 << 20, 4_999_969), (32 << 20, 4_992_001)] {
    allocated = sim.bytes_allocated(() => { bytes = recorder.report_within(limit, since) })
    expect allocated <= 5 * bytes.size
  }
}
