// Read on, which looks up tile after tile in the chart. It's given the puzzle and not the level, so
// the answer is out of its reach.
import ./attempt { Attempt, Slot }
import ./color { Color, tinted }
import ./deduce { chart_step, is_read_out }
import ./puzzle { Board, Puzzle, fits_clues }
import ./work { Work }

// What one press of Read on did. `crossed` has the glances whose crosses stopped it.
pub data Report { tiles_painted: Int, crossed: List<Int> }

// Paints the blanks that the chart can tell from the wall, until there's a cross or none are left.
pub fn read_on(puzzle: Puzzle, take attempt: Attempt) -> Attempt {
  spec shown = (old attempt).board(puzzle)

  // It only paints blanks. The notes, the places, the trial and the marks are left alone.
  claim identical(result, Attempt { ..old attempt, paint: result.paint })
  claim every spot, _ in shown.tiles { result.paint.get(spot) == (old attempt).paint.get(spot) }
  claim if (old attempt).is_in_bounds(puzzle) { result.is_in_bounds(puzzle) }

  // Each color is forced by the wall on show, even if that's wrong: any other would make a clash.
  claim every wall: Board {
    if result.gives(puzzle, wall) { is_forced_by(puzzle, shown, wall) }
  }

  // If the wall on show is right, so is all that it paints.
  claim every answer: Board {
    if fits_clues(puzzle, answer) and answer.includes(shown) {
      every spot, color in result.paint { shown.tiles.has(spot) or answer.tiles.get(spot) == color }
    }
  }

  // It doesn't start if there's a cross, and doesn't stop until there is one or nothing's left.
  claim if shows_a_cross(puzzle, shown, (old attempt).notes) { identical(result, old attempt) }
  claim any wall: Board {
    result.gives(puzzle, wall)
      and (shows_a_cross(puzzle, wall, result.notes)
        or (every number in 1..puzzle.glances.size { is_read_out(puzzle, wall, number) }))
  }

  var board = attempt.board(puzzle)
  while not shows_a_cross(puzzle, board, attempt.notes)
      and chart_step(puzzle, board) is some(:read_chart(reading)) {
    invariant identical(attempt, Attempt { ..old attempt, paint: attempt.paint })
    invariant attempt.gives(puzzle, board) and identical(board.places, shown.places)
    invariant board.includes(shown) and is_forced_by(puzzle, shown, board)
    invariant every answer: Board {
      if fits_clues(puzzle, answer) and answer.includes(shown) { answer.includes(board) }
    }

    attempt.paint[reading.spot] = reading.color
    board.tiles[reading.spot] = reading.color
  }

  prove every wall: Board {
    if attempt.gives(puzzle, wall) { board.includes(wall) }
  }

  attempt
}

// Every way to color the same tiles, on top of `shown` and with no clash, colors them as `fuller`
// does.
spec fn is_forced_by(puzzle: Puzzle, shown: Board, fuller: Board) -> Bool {
  every other: Board {
    if other.includes(shown)
        and not puzzle.has_clash(other)
        and (every spot, _ in fuller.tiles { other.tiles.has(spot) }) {
      other.includes(fuller)
    }
  }
}

// The crosses that stop it are the ones on the cards.
pub proof fn it_sees_the_cards_crosses(work: Work) {
  claim shows_a_cross(work.level.puzzle, work.board, work.attempt.notes)
    == any number in 1..work.level.puzzle.glances.size { work.has_cross(number) }
}

// Notes are never read from, but they can give a card its cross.
fn shows_a_cross(puzzle: Puzzle, board: Board, notes: Map<Slot, Color>) -> Bool {
  for number in 1..puzzle.glances.size {
    for cell, seen in puzzle.glances[number].seen {
      before = shown_in(board, notes, Slot { number: number - 1, cell }) else continue
      now = shown_in(board, notes, Slot { number, cell }) else continue
      if tinted(before, now) != seen { return true }
    }
  }

  false
}

fn shown_in(board: Board, notes: Map<Slot, Color>, slot: Slot) -> Color? {
  if board.places.get(slot.number) is some(place)
      and board.tiles.get(place.plus(slot.cell)) is some(color) {
    return color
  }

  notes.get(slot)
}
