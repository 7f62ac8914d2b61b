// A slow, obvious recorder, which shares no code with the real one. It only tracks sizes, and works
// out which checkpoints a budget should hold.

pub type Recorder {
  chunks: Int,
  checkpoint_every: Int,
  replay_percent: Int,

  // These have an item for every move ever played, starting with move 0.
  state_sizes: List<Int>,
  move_sizes: List<Int> = [0],
  log_sizes: List<Int> = [0],

  pub readonly checkpoints: List<Int> = [0],
  pub readonly last_move: Int = 0,
}

pub fn Recorder.new(
  budget: Int,
  checkpoint_every: Int,
  replay_percent: Int,
  state_size: Int,
) -> Recorder {
  Recorder { chunks: budget / 68, checkpoint_every, replay_percent, state_sizes: [state_size] }
}

// Returns false if the move is refused.
pub fn Recorder.record(edit self, input: [u8], draws: [u64], state_size: Int) -> Bool {
  move = @state_sizes.size
  @state_sizes.push(state_size)
  @move_sizes.push(move_size(input, draws))
  @log_sizes.push(@log_sizes[move - 1])
  if @last_move < move - 1 {
    if not @fits([move]) { return false }
    @checkpoints = [move]
    @last_move = move
    return true
  }

  newest = @checkpoints[@checkpoints.size - 1]
  @log_sizes[move] += @move_sizes[move]
  if not @fits([newest]) {
    @log_sizes[move] = @log_sizes[move - 1]
    return false
  }

  while not @fits(@checkpoints) { @give_one_up() }
  @last_move = move

  is_due = move - newest >= @checkpoint_every or 2 * @chunks_for([newest]) > @chunks
  if is_due and @fits([newest, move]) {
    while not @fits(@checkpoints + [move]) { @give_one_up() }
    @checkpoints.push(move)
  }

  true
}

// The budget that a refusal names.
pub fn Recorder.needed(self) -> Int {
  var needed = 2048
  for size in @state_sizes + @move_sizes { needed = max(needed, 5 * size) }
  needed
}

// The size of a report that starts at this checkpoint. Its header and checksum take 9 bytes.
pub fn Recorder.report_size(self, first_move: Int) -> Int {
  starts = @checkpoints.filter(move => move >= first_move)
  var size = 9 + digits(u64(first_move))
  for i, start in starts {
    end = starts.get(i + 1) else @last_move
    for part in [@state_sizes[start], @move_sizes[start + 1..end + 1].sum()] {
      size += digits(u64(part)) + part
    }
  }

  size
}

// The move that a report with a limit starts at, or none if no report fits.
pub fn Recorder.first_move_within(self, limit: Int, since: Int) -> Int? {
  earliest = @checkpoints.last_where(move => move < since) else @checkpoints[0]
  @checkpoints.first_where(move => move >= earliest and @report_size(move) <= limit)
}

fn Recorder.give_one_up(edit self) {
  for i in 1..@checkpoints.size - 1 {
    gap = @checkpoints[i + 1] - @checkpoints[i - 1]
    age = @last_move - @checkpoints[i + 1]
    if gap <= age * @replay_percent / 100 {
      @checkpoints.remove(i)
      return
    }
  }

  @checkpoints.remove(0)
}

fn Recorder.fits(self, checkpoints: [Int]) -> Bool { @chunks_for(checkpoints) <= @chunks }

// The chunks for these checkpoints, and for every move after the first of them.
fn Recorder.chunks_for(self, checkpoints: [Int]) -> Int {
  log = @log_sizes[@log_sizes.size - 1] / 64 - @log_sizes[checkpoints[0]] / 64 + 1
  log + checkpoints.sum(move => (36 + @state_sizes[move]) / 64 + 1)
}

fn move_size(input: [u8], draws: [u64]) -> Int {
  digits(u64(input.size)) + input.size + digits(u64(draws.size)) + draws.sum(digits) + 4
}

// The digits of a number in base 128.
fn digits(number: u64) -> Int {
  if number < 128 { 1 } else { 1 + digits(number / 128) }
}
