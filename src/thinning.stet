// The rule that says which checkpoints the recorder can do without.

// How many moves a seek may have to replay, for each hundred that it goes back. Above 100, one
// stretch could grow to nearly the whole history, which would then be dropped all at once.
pub type ReplayPercent = Int where 1 <= it <= 100

// Whether the checkpoint between those at the moves `before` and `after` may go, when the last move
// is `now`. It may if the stretch that this leaves is short for its age.
pub fn may_thin(before: Size, after: Size, now: Size, percent: ReplayPercent) -> Bool {
  require before < after <= now

  claim result == ((after - before) * 100 <= (now - after) * percent)

  // No move of the stretch becomes slower to reach than its age allows.
  claim if result {
    every move in before..after { (move - before) * 100 <= (now - move) * percent }
  }

  // If the stretch is dropped next, at least half of the history is left.
  claim if result { 2 * (now - after) >= now - before }

  (after - before) * 100 <= (now - after) * percent
}

test may_thin {
  0, 20, 60, 50           => true
  0, 20, 59, 50           => false
  0, 20, 40, 100          => true
  0, 20, 20, 100          => false
  0, 2, Size.largest(), 1 => true
}
