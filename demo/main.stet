// A player's board goes wrong after thousands of moves, and the developer finds out where from a
// report of a few kilobytes.

import random
import retrace { Game, NoRoom, Recorder, Replayer, Report }
import ./gems { Board }

const budget = 8192

fn saved(board: Board) -> List<u8> {
  var state = List<u8>()
  board.save(edit state)
  state
}

// The player's side: record each move, and export a report when asked.
fn play_and_report(taps: Int) -> List<u8> {
  var board = Board.new(:shipped), rng = random.new(2)
  var recorder = Recorder.new(budget, saved(board))
  for _ in 0..taps {
    cell = rng.below(gems.cells)
    var draws = List<u64>()
    board.tap(cell, limit => {
      draw = rng.below(limit)
      draws.push(u64(draw))
      draw
    })

    // The game should go on even if a move can't be kept.
    recorder.record([u8(cell)], draws, saved(board)) catch NoRoom(e) { Log.line("{e}") }
  }

  recorder.report()
}

// The developer's side: rerun the report on another build, and look at where the two part ways.
fn investigate(bytes: [u8]) {
  // A report comes from a player, so it may hold anything.
  claim never panics

  report = Report.read(bytes)
  ages = report.checkpoints.map(checkpoint => "{report.last_move() - checkpoint.move}")
  Console.print("{bytes.size} bytes hold moves {report.first_move()} to {report.last_move()}.")
  Console.print("Checkpoints, in moves ago: {ages.join(" ")}")

  var mended = Replayer.new(report, Board.new(:mended))
  divergence = mended.first_divergence() else {
    Console.print("The mended build plays just the same.")
    return
  }

  Console.print("On the mended build, {divergence}.")

  // The later move comes first, since a step would rerun it even if the report has the very board
  // that the player saw.
  var shipped = Replayer.new(report, Board.new(:shipped))
  shipped.seek(divergence.move)
  seen = shipped.game
  shipped.seek(divergence.move - 1)

  move = report.move(divergence.move) else panic("the move was just replayed")
  if gems.tapped_cell(move.input) is some(cell) {
    Console.print("The player tapped row {cell / gems.side + 1}, column {cell % gems.side + 1}.\n")
  } else {
    Console.print("The move's input isn't a tap.\n")
  }

  Console.print(
    "before         player saw     mended rerun (a dot is a hole that it had no draw for)"
  )
  for row in 0..gems.side {
    Console.print([shipped.game, seen, mended.game].map(board => board.row_text(row)).join("    "))
  }
}

fn main() { investigate(play_and_report(5000)) }
