// What a puzzle tells the player, and what it takes to solve one.
import ./color { Color, mix, opposite, tinted }
import ./grid { Extent, Spot }

// `jump` is how far the eye moved to get here, if that's given. `seen` has the tinted color of
// each cell of the view.
pub data Glance { jump: Spot?, seen: Map<Spot, Color> }

// The eye begins at `start`. That opening stare is `glances[0]`, and nothing of it is remembered
// but its ghost, so every view that the player gets is a tinted one.
pub data Puzzle {
  wall: Extent,
  view: Extent,
  start: Spot,
  glances: List<Glance>,
  given: Map<Spot, Color>,
}
  where wall.holds(view)
    and glances.size > 0
    and glances.all(glance => glance.seen.all((cell, _) => view.has(cell)))

// An answer, or part of one: the colors of tiles, and each glance's top left corner by its number.
pub data Board { tiles: Map<Spot, Color> = Map(), places: Map<Int, Spot> = Map() }

// The places where a glance is wholly on the wall.
pub fn Puzzle.room(self) -> Extent { @wall.room_for(@view) }

// The numbers of the glances that the player is shown, which is all but the opening stare.
pub fn Puzzle.seen_glances(self) -> List<Int> {
  claim every number: Int { result.has(number) == (1 <= number < @glances.size) }

  List.filled_by(@glances.size - 1, i => i + 1)
}

// What's known before any thinking.
pub fn Puzzle.opening(self) -> Board {
  var board = Board { tiles: @given }
  board.places[0] = @start
  board
}

// Whether this board has everything that `part` has.
pub fn Board.includes(self, part: Board) -> Bool {
  claim result
    == ((every spot, color in part.tiles { @tiles.get(spot) == color })
      and (every number, place in part.places { @places.get(number) == place }))

  part.tiles.all((spot, color) => @tiles.get(spot) == color)
    and part.places.all((number, place) => @places.get(number) == place)
}

// Whether something on the board breaks a rule, whatever its blanks turn out to be.
pub fn Puzzle.has_clash(self, board: Board) -> Bool {
  claim result == any number in 0..@glances.size { @clashes_at(board, number) }
  claim every answer: Board {
    if result and fits_clues(self, answer) { not answer.includes(board) }
  }

  for number in 0..@glances.size {
    if @clashes_at(board, number) { return true }
  }

  false
}

fn Puzzle.clashes_at(self, board: Board, number: Int) -> Bool {
  require 0 <= number < @glances.size

  place = board.places.get(number) else return false
  if not @room().has(place) { return true }
  if number == 0 { return false }
  previous = board.places.get(number - 1) else return false
  if not @room().has(previous) { return true }
  glance = @glances[number]
  if glance.jump is some(jump) and place.minus(previous) != jump { return true }

  glance.seen.any((cell, seen) => {
    before = board.tiles.get(previous.plus(cell)) else return false
    now = board.tiles.get(place.plus(cell)) else return false
    tinted(before, now) != seen
  })
}

pub fn Puzzle.is_filled(self, board: Board) -> Bool {
  claim result
    == ((every number in 0..@glances.size { board.places.has(number) })
      and (every spot: Spot {
        if @wall.has(spot) { board.tiles.has(spot) }
      }))

  for number in 0..@glances.size {
    if not board.places.has(number) { return false }
  }

  @wall.spots().all(spot => board.tiles.has(spot))
}

pub fn Puzzle.is_solved_by(self, board: Board) -> Bool {
  claim result == solves(self, board)

  if not board.includes(@opening()) or not @is_filled(board) { return false }
  prove every number in 0..@glances.size {
    explains(self, board, number) == not @clashes_at(board, number)
  } by {
    a_full_board_explains_or_clashes(self, board, number)
  }

  not @has_clash(board)
}

// The rules, as the proofs state them. Every tile has a color, and the board fits the clues.
pub spec fn solves(puzzle: Puzzle, answer: Board) -> Bool {
  (every spot: Spot {
    if puzzle.wall.has(spot) { answer.tiles.has(spot) }
  }) and fits_clues(puzzle, answer)
}

// The start and the true tiles are kept, and every glance is explained.
pub spec fn fits_clues(puzzle: Puzzle, answer: Board) -> Bool {
  (every spot, color in puzzle.given { answer.tiles.get(spot) == color })
    and answer.places.get(0) == puzzle.start
    and (every number in 0..puzzle.glances.size { explains(puzzle, answer, number) })
}

// The glance is on the wall, follows its jump if that's given, and shows what the chart says.
pub spec fn explains(puzzle: Puzzle, answer: Board, number: Int) -> Bool {
  glance = puzzle.glances.get(number) else return false
  place = answer.places.get(number) else return false
  if number == 0 { return puzzle.room().has(place) }
  previous = answer.places.get(number - 1) else return false

  puzzle.room().has(previous)
    and puzzle.room().has(place)
    and (if glance.jump is some(jump) { place.minus(previous) == jump } else { true })
    and (every cell, seen in glance.seen {
      answer.tiles.get(previous.plus(cell)) is some(before)
        and answer.tiles.get(place.plus(cell)) is some(now)
        and seen == mix(now, opposite(before))
    })
}

// The two ends of a given jump are that far apart, or else neither is on the wall.
pub spec fn keeps_jump(puzzle: Puzzle, places: Map<Int, Spot>, number: Int) -> Bool {
  glance = puzzle.glances.get(number) else return true
  jump = glance.jump else return true
  match (places.get(number - 1), places.get(number)) {
    (some(from), some(to)) => to.x - from.x == jump.x and to.y - from.y == jump.y
    (none, none) => true
    else => false
  }
}

pub spec fn keeps_jumps(puzzle: Puzzle, board: Board) -> Bool {
  every number in 1..puzzle.glances.size { keeps_jump(puzzle, board.places, number) }
}

// Filling in blanks never mends a clash.
pub proof fn a_clash_stays(puzzle: Puzzle, board: Board, fuller: Board) {
  require puzzle.has_clash(board) and fuller.includes(board)
  claim puzzle.has_clash(fuller)
}

proof fn a_full_board_explains_or_clashes(puzzle: Puzzle, board: Board, number: Int) {
  require puzzle.is_filled(board) and 0 <= number < puzzle.glances.size
  claim explains(puzzle, board, number) == not puzzle.clashes_at(board, number)
}
