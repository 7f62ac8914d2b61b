// Keeps a puzzle game's recent play reproducible, in a fixed amount of memory.

pub module

import ./src/journals
import ./src/moves
import ./src/recorder
import ./src/replay
import ./src/reports
import ./src/thinning

// In the player's game.
pub type Recorder = recorder.Recorder
pub type Budget = recorder.Budget
pub type Options = recorder.Options
pub type Interval = recorder.Interval
pub type ReplayPercent = thinning.ReplayPercent
pub type NoRoom = recorder.NoRoom
pub type LimitTooSmall = reports.LimitTooSmall
pub type CannotStart = recorder.CannotStart
pub type NoJournal = recorder.NoJournal
pub type NoUnfinishedMove = reports.NoUnfinishedMove
pub type TooManyDraws = journals.TooManyDraws

// On the developer's machine.
pub type Report = reports.Report
pub type BadReport = reports.BadReport
pub type Recovery = journals.Recovery
pub type BadJournal = journals.BadJournal
pub type UnfinishedMove = reports.UnfinishedMove
pub type Checkpoint = reports.Checkpoint
pub type Move = moves.Move
pub trait Game = replay.Game
pub type Replayer<G: Game> = replay.Replayer<G>
pub type Draws = replay.Draws
pub type Difference = replay.Difference
pub type Divergence = replay.Divergence
pub type NotRetained = replay.NotRetained

// For claims and proofs.
pub type Turn = moves.Turn
