// A small puzzle. Tapping a gem clears the group of its kind that it touches. The gems above fall,
// and random ones drop in at the top.

import retrace { Draws, Game }

pub const side = 6
pub const cells = side * side

const kinds = "o+#~"
const hole: u8 = '.'

// The build that players have only clears this many gems of a group, which is the demo's bug.
const shipped_group_limit = 16

pub type Cell = Int where 0 <= it < cells

// A row or a column.
pub type Line = Int where 0 <= it < side

pub type Build = shipped | mended

pub type Board { gems: [u8; cells], score: u64 = 0, build: Build }

pub fn Board.new(build: Build) -> Board {
  var gems = [hole; cells]
  for cell in 0..cells { gems[cell] = kinds[cell % kinds.size] }
  Board { gems, build }
}

// `roll(n)` gives a random number below n. Taking it as a parameter is what lets live play and a
// replay run the same code.
pub fn Board.tap<E>(edit self, cell: Cell, roll: fn(Int) -> Int fails E) fails E {
  var group = @group_at(cell)
  if @build == :shipped { group.truncate(shipped_group_limit) }
  for member in group { @gems[member] = hole }

  // The score stops at its limit, since a checkpoint may hold any.
  @score = @score.saturating_add(u64(group.size * group.size))

  for column in 0..side { @settle(column) }
  for edit gem in @gems {
    if gem == hole { gem = kinds[roll(kinds.size)] }
  }
}

// Returns none for an input that isn't a tap on the board.
pub fn tapped_cell(input: [u8]) -> Cell? {
  [cell] = input else return none
  Cell.of(cell)
}

pub fn Board.row_text(self, row: Line) -> Text {
  @gems[row * side..(row + 1) * side].map(gem => "{Char(gem)}").join(" ")
}

pub Board is Game {
  fn save(self, edit out: List<u8>) {
    out.extend(@gems)
    out.put_le64(@score)
  }

  fn load(edit self, state: [u8]) -> Bool {
    if state.size != cells + 8 { return false }
    @gems.copy_from(state[..cells])
    @score = state.load_le64(cells)
    true
  }

  fn replay(edit self, input: [u8], edit draws: Draws) {
    if tapped_cell(input) is some(cell) { @tap(cell, limit => draws.below(limit)) }
  }
}

fn Board.group_at(self, cell: Cell) -> List<Cell> {
  claim result.size <= cells

  var group: List<Cell> = [cell], searched = 0
  while group.get(searched) is some(member) {
    decreases cells - searched

    for other in 0..cells {
      if are_neighbors(member, other) and @gems[other] == @gems[cell] { group.push_unique(other) }
    }

    proof pigeonhole_in_range(group, found => found, 0, cells)
    searched += 1
  }

  group
}

fn are_neighbors(a: Int, b: Int) -> Bool {
  (a / side - b / side).abs() + (a % side - b % side).abs() == 1
}

// Lets a column's gems fall, which leaves its holes at the top.
fn Board.settle(edit self, column: Line) {
  var floor = side - 1
  for row in reverse 0..side {
    if @gems[row * side + column] == hole { continue }
    @gems.swap(row * side + column, floor * side + column)
    floor -= 1
  }
}
