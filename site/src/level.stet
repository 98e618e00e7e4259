// A puzzle that's fit to be played. The page takes no other kind.
import ./color { Color, mix, opposite }
import ./deduce { Depth, deduce }
import ./grid { Spot }
import ./puzzle { Board, Puzzle, fits_clues, solves }

pub type Level { pub readonly puzzle: Puzzle, pub readonly answer: Board }
  claim solves(@puzzle, @answer)
  // No other colors and no other path would do, even with some tiles left blank.
  claim every other: Board {
    if fits_clues(@puzzle, other) { other.includes(@answer) }
  }
  // Every glance is wholly on the wall.
  claim every number in 0..@puzzle.glances.size {
    @answer.places.get(number) is some(place)
      and 0 <= place.x <= @puzzle.wall.width - @puzzle.view.width
      and 0 <= place.y <= @puzzle.wall.height - @puzzle.view.height
  }
  // A glance shows a color in every cell of its frame.
  claim every number in 1..@puzzle.glances.size {
    every cell: Spot {
      @puzzle.glances[number].seen.has(cell) == @puzzle.view.has(cell)
    }
  }
  // Every tile to be solved is in a glance's frame. The opening stare doesn't count.
  claim every spot: Spot {
    if @puzzle.wall.has(spot) and not @puzzle.given.has(spot) {
      any number in 1..@puzzle.glances.size {
        @answer.places.get(number) is some(place)
          and place.x <= spot.x < place.x + @puzzle.view.width
          and place.y <= spot.y < place.y + @puzzle.view.height
      }
    }
  }

// Accepts a puzzle only if deduction alone solves it.
pub fn Level.of(puzzle: Puzzle, depth: Depth) -> Level? {
  claim if result is some(level) { level.puzzle == puzzle }

  if not shows_every_cell(puzzle) { return none }
  answer = deduce(puzzle, depth)
  if not puzzle.is_solved_by(answer) { return none }
  is_all_seen =
    puzzle.wall.spots().all(spot => puzzle.given.has(spot) or is_seen(puzzle, answer, spot))
  if is_all_seen { Level { puzzle, answer } } else { none }
}

fn shows_every_cell(puzzle: Puzzle) -> Bool {
  cells = puzzle.view.spots()
  puzzle.glances[1..].all(glance => cells.all(cell => glance.seen.has(cell)))
}

fn is_seen(puzzle: Puzzle, answer: Board, spot: Spot) -> Bool {
  answer.places.any(
    (number, place) => 1 <= number < puzzle.glances.size and puzzle.view.has(spot.minus(place))
  )
}

// Every tile to be solved is behind a color that the player is shown, tinted as the chart says.
pub proof fn every_tile_is_shown(level: Level, spot: Spot) {
  require level.puzzle.wall.has(spot) and not level.puzzle.given.has(spot)
  claim any number in 1..level.puzzle.glances.size { shows(level, number, spot) }
}

spec fn shows(level: Level, number: Int, spot: Spot) -> Bool {
  (puzzle, answer) = (level.puzzle, level.answer)
  glance = puzzle.glances.get(number) else return false
  place = answer.places.get(number) else return false
  previous = answer.places.get(number - 1) else return false
  cell = spot.minus(place)
  answer.tiles.get(previous.plus(cell)) is some(before)
    and answer.tiles.get(spot) is some(now)
    and glance.seen.get(cell) == mix(now, opposite(before))
}

// No solution has the wall's colors shifted, wherever its glances land.
pub proof fn no_wholesale_shift(level: Level, other: Board, shift: Color) {
  require shift != :gray
  require every spot, color in level.answer.tiles { other.tiles.get(spot) == mix(color, shift) }
  claim not solves(level.puzzle, other)
}
