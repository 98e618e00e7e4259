// A pointer that's down on the wall. It may be carrying a glance.
import ./attempt { Attempt, has_room_for_run, leader, offset_in_run }
import ./focus { cell_at }
import ./grid { Spot }
import ./puzzle { Puzzle }
import ./work { Work }

// `grip` is the cell of the glance that's held under the pointer, which is over `spot`. The attempt
// isn't changed until the pointer lifts, so a drag that's interrupted leaves nothing behind.
pub data Drag { pointer: Int, number: Int, grip: Spot?, spot: Spot }

// A glance that has no place is held by its middle. One that has a place is held where it's
// pressed.
pub fn Drag.begin(work: Work, number: Int, pointer: Int, spot: Spot) -> Drag {
  view = work.puzzle().view
  grip = if not work.attempt.can_move(work.puzzle(), number) {
    none
  } else if work.board.places.has(number) {
    cell_at(work, number, spot)
  } else {
    some(Spot { x: (view.width - 1) / 2, y: (view.height - 1) / 2 })
  }

  Drag { pointer, number, grip, spot }
}

// The attempt as it would be if the pointer lifted now.
pub fn Drag.dropped(self, puzzle: Puzzle, take attempt: Attempt) -> Attempt {
  claim if (old attempt).is_in_bounds(puzzle) { result.is_in_bounds(puzzle) }
  claim result.differs_only_in(old attempt, leader(puzzle, @number))
  claim if (old attempt).is_on_trial(puzzle, @number) { identical(result, old attempt) }

  // The cell that's held lands on the tile under the pointer, if there's room for that.
  claim every anchor: Spot {
    first = leader(puzzle, @number)
    away = offset_in_run(puzzle, @number)
    if first > 0
        and not (old attempt).is_on_trial(puzzle, @number)
        and @grip is some(grip)
        and anchor.x + away.x + grip.x == @spot.x
        and anchor.y + away.y + grip.y == @spot.y
        and has_room_for_run(puzzle, first, anchor) {
      result.landings.get(first) == anchor
    }
  }

  if @grip is some(grip) { attempt.land(puzzle, @number, @spot.minus(grip)) }
  attempt
}
