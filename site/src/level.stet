// A puzzle that's fit to be played. The page takes no other kind.
import ./color { Color, mix }
import ./deduce { Depth, deduce }
import ./grid { Spot }
import ./puzzle { Board, Puzzle, solves }

pub type Level { pub readonly puzzle: Puzzle, pub readonly answer: Board }
  claim solves(@puzzle, @answer)
  // No other colors and no other path would do.
  claim every other: Board {
    if solves(@puzzle, other) { other.includes(@answer) }
  }
  // Every tile to be solved appears in a glance. The opening stare doesn't count.
  claim every spot: Spot {
    if @puzzle.wall.has(spot) and not @puzzle.given.has(spot) {
      any number in 1..@puzzle.glances.size {
        @answer.places.get(number) is some(place)
          and place.x <= spot.x < place.x + @puzzle.view.width
          and place.y <= spot.y < place.y + @puzzle.view.height
      }
    }
  }

// Accepts a puzzle only if deduction alone solves it.
pub fn Level.of(puzzle: Puzzle, depth: Depth) -> Level? {
  claim if result is some(level) { level.puzzle == puzzle }

  answer = deduce(puzzle, depth)
  if not puzzle.is_solved_by(answer) { return none }
  is_all_seen =
    puzzle.wall.spots().all(spot => puzzle.given.has(spot) or is_seen(puzzle, answer, spot))
  if is_all_seen { Level { puzzle, answer } } else { none }
}

fn is_seen(puzzle: Puzzle, answer: Board, spot: Spot) -> Bool {
  answer.places.any(
    (number, place) => 1 <= number < puzzle.glances.size and puzzle.view.has(spot.minus(place))
  )
}

// No solution has the wall's colors shifted, wherever its glances land.
pub proof fn no_wholesale_shift(level: Level, other: Board, shift: Color) {
  require shift != :gray
  require every spot, color in level.answer.tiles { other.tiles.get(spot) == mix(color, shift) }
  claim not solves(level.puzzle, other)
}
