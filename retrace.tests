test "each failure explains itself" {
  expect "{NoRoom { needed: 2048 }}"
    == "the recorder has no room: a budget of 2048 bytes is enough for the play so far"
  expect "{LimitTooSmall { needed: 45 }}" == "no report fits the limit: the shortest has 45 bytes"
  expect "{NotRetained { move: 3 }}" == "move 3 isn't in the report"
  expect "{BadReport.not_a_report}" == "this isn't a report"
  expect "{BadReport.unknown_version(2)}" == "the report has version 2, and only 1 can be read"
  expect "{BadReport.damaged}" == "the report is damaged or incomplete"
  expect "{CannotStart.move_was_refused}"
    == "a journal can't be started while the latest move stands refused"
  expect "{CannotStart.move_is_unfinished}"
    == "a journal can't be started while a move is unfinished"
  expect "{NoUnfinishedMove {}}" == "no move is unfinished"
  expect "{TooManyDraws {}}"
    == "the unfinished move already has as many draws as the budget has bytes"
  expect "{NoJournal {}}" == "the recorder has no journal: one has to be started"
  expect "{BadJournal.not_a_journal}" == "this isn't a journal"
  expect "{BadJournal.unknown_version(2)}" == "the journal has version 2, and only 1 can be read"
  expect "{BadJournal.damaged_start}" == "the journal's start is damaged or incomplete"
}
