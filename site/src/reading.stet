// Read on, which looks up tile after tile in the chart. It's given the puzzle and not the level, so
// the answer is out of its reach.
import ./attempt { Attempt, Slot }
import ./color { Color, tinted }
import ./deduce { chart_step }
import ./puzzle { Board, Puzzle }

// Paints the blanks that the chart can tell from the wall, until there's a cross or none are left.
pub fn read_on(puzzle: Puzzle, take attempt: Attempt) -> Attempt {
  var board = attempt.board(puzzle)
  while not shows_a_cross(puzzle, board, attempt.notes)
      and chart_step(puzzle, board) is some(:read_chart(reading)) {
    attempt.paint[reading.spot] = reading.color
    board.tiles[reading.spot] = reading.color
  }

  attempt
}

// Notes are never read from, but they can give a card its cross.
fn shows_a_cross(puzzle: Puzzle, board: Board, notes: Map<Slot, Color>) -> Bool {
  for number in 1..puzzle.glances.size {
    for cell, seen in puzzle.glances[number].seen {
      before = shown_in(board, notes, Slot { number: number - 1, cell }) else continue
      now = shown_in(board, notes, Slot { number, cell }) else continue
      if tinted(before, now) != seen { return true }
    }
  }

  false
}

fn shown_in(board: Board, notes: Map<Slot, Color>, slot: Slot) -> Color? {
  if board.places.get(slot.number) is some(place)
      and board.tiles.get(place.plus(slot.cell)) is some(color) {
    return color
  }

  notes.get(slot)
}
