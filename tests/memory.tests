// Counts each byte that a recorder asks the heap for. This sees an excess that's too small for
// test/peak_memory.stet, which measures a whole program.

import retrace { Options, Recorder }
import sim

fn allocated_by_new(budget: Size, state_size: Size, options: Options) -> Int {
  state = List.filled(state_size, u8(0))
  sim.bytes_allocated(() => { _ = Recorder.new(budget, state, options) })
}

// `record` is proved to allocate nothing, so this is all that a recorder ever takes.
test "a new recorder allocates its budget, to within a chunk, and no more" (
  state_size: u16,
  spare: u16,
  options: Options,
) {
  budget = 512 + 3 * Int(state_size) + spare
  expect budget - 68 < allocated_by_new(budget, state_size, options) <= budget
}

test "the least budget for a state isn't exceeded, and nor is a large one" {
  (budget, state_size) = each((512, 0), (5012, 2000), (4096, 100), (64 << 20, 100))
  expect budget - 68 < allocated_by_new(budget, state_size, Options {}) <= budget
}
