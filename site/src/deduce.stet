// Solves a puzzle one forced step at a time, as a person would who takes no notes. The setter uses
// it to make sure of a single answer. Hints draw on its steps, and on noting.stet for the rest.
import ./color { Color, tile_before, tile_now, tinted }
import ./grid { Spot }
import ./puzzle { Board, Puzzle, a_clash_stays, explains, fits_clues, keeps_jumps }

// What it may take to rule out a landing place. At a `glance`, tiles that are already known clash
// with it. With `lookahead`, the clash may only turn up after reading the chart from there.
pub type Depth = glance | lookahead

// One of the two tiles in a mixture: the one that left the ghost, or the one that's seen through
// it.
pub type Role = before | now

pub data Reading { number: Int, cell: Spot, role: Role, spot: Spot, color: Color }

pub type Step =
  | read_chart(Reading)
  | follow_jump(number: Int, place: Spot)
  | only_fit(number: Int, place: Spot)

spec fn completes(puzzle: Puzzle, board: Board, answer: Board) -> Bool {
  fits_clues(puzzle, answer) and answer.includes(board)
}

spec fn is_true_of(step: Step, answer: Board) -> Bool {
  match step {
    :read_chart(reading) => answer.tiles.get(reading.spot) == reading.color
    :follow_jump(number, place) | :only_fit(number, place) => answer.places.get(number) == place
  }
}

// A step is forced if it's true of every way to fit the clues that agrees with the board. Every
// solution is one of those.
spec fn is_forced(puzzle: Puzzle, board: Board, step: Step) -> Bool {
  every answer: Board {
    if completes(puzzle, board, answer) { is_true_of(step, answer) }
  }
}

// A step fills a blank, and never goes over what the board already has.
spec fn is_new(board: Board, step: Step) -> Bool {
  match step {
    :read_chart(reading) => not board.tiles.has(reading.spot)
    :follow_jump(number, _) | :only_fit(number, _) => not board.places.has(number)
  }
}

// The reading's glance has the tile in that cell and role, and the mixture's other tile is known.
pub spec fn is_readable(puzzle: Puzzle, board: Board, reading: Reading) -> Bool {
  glance = puzzle.glances.get(reading.number) else return false
  previous = board.places.get(reading.number - 1) else return false
  place = board.places.get(reading.number) else return false
  (own, other) = if reading.role == :now { (place, previous) } else { (previous, place) }
  glance.seen.has(reading.cell)
    and reading.spot == own.plus(reading.cell)
    and board.tiles.has(other.plus(reading.cell))
}

// With the reading's color on its tile, its mixture looks as it was seen.
pub spec fn follows_chart(puzzle: Puzzle, board: Board, reading: Reading) -> Bool {
  seen = puzzle.glances.get(reading.number)?.seen.get(reading.cell) else return false
  other = if reading.role == :now { reading.number - 1 } else { reading.number }
  place = board.places.get(other) else return false
  known = board.tiles.get(place.plus(reading.cell)) else return false
  seen
    == (if reading.role == :now {
      tinted(known, reading.color)
    } else {
      tinted(reading.color, known)
    })
}

// No mixture of this glance has just one of its tiles on the wall.
pub spec fn is_read_out(puzzle: Puzzle, board: Board, number: Int) -> Bool {
  glance = puzzle.glances.get(number) else return true
  previous = board.places.get(number - 1) else return true
  place = board.places.get(number) else return true
  every cell, _ in glance.seen {
    board.tiles.has(previous.plus(cell)) == board.tiles.has(place.plus(cell))
  }
}

// With the glance at `place`, and its run where the jumps say, what the board already has clashes.
spec fn clashes_at_once(puzzle: Puzzle, board: Board, number: Int, place: Spot) -> Bool {
  every moved: Board {
    if moved.includes(board) and keeps_jumps(puzzle, moved) and moved.places.get(number) == place {
      puzzle.has_clash(moved)
    }
  }
}

pub spec fn clashes_elsewhere(puzzle: Puzzle, board: Board, number: Int, place: Spot) -> Bool {
  every other: Spot {
    if puzzle.room().has(other) and other != place { clashes_at_once(puzzle, board, number, other) }
  }
}

// Takes steps until there are none left.
pub fn deduce(puzzle: Puzzle, depth: Depth) -> Board {
  claim every answer: Board {
    if fits_clues(puzzle, answer) { answer.includes(result) }
  }

  var board = puzzle.opening()
  while next_step(puzzle, board, depth) is some(step) {
    // No step has been a guess, so every solution still agrees with the board.
    invariant every answer: Board {
      if fits_clues(puzzle, answer) { answer.includes(board) }
    }

    apply(edit board, step)
  }

  board
}

// The easiest step that there is.
pub fn next_step(puzzle: Puzzle, board: Board, depth: Depth) -> Step? {
  claim if result is some(step) { is_forced(puzzle, board, step) and is_new(board, step) }
  claim if result is some(:read_chart(reading)) { is_readable(puzzle, board, reading) }
  claim if result is some(:follow_jump(_, _)) { not keeps_jumps(puzzle, board) }
  claim if depth == :glance and result is some(:only_fit(number, place)) {
    clashes_elsewhere(puzzle, board, number, place)
  }

  if jump_step(puzzle, board) is some(step) { return step }
  if chart_step(puzzle, board) is some(step) { return step }
  if fit_step(puzzle, board, :glance) is some(step) { return step }
  if depth == :lookahead { fit_step(puzzle, board, :lookahead) } else { none }
}

pub fn apply(edit board: Board, step: Step) {
  claim every answer: Board {
    if answer.includes(old board) and is_true_of(step, answer) { answer.includes(board) }
  }

  match step {
    :read_chart(reading) => board.tiles[reading.spot] = reading.color
    :follow_jump(number, place) | :only_fit(number, place) => board.places[number] = place
  }
}

// Where one end of a given jump is known, so is the other.
fn jump_step(puzzle: Puzzle, board: Board) -> Step? {
  claim if result is some(step) { is_forced(puzzle, board, step) and is_new(board, step) }
  claim if result is some(step) {
    step is :follow_jump(_, _) and not keeps_jumps(puzzle, board)
  }

  claim every fuller: Board {
    if result is some(step) and fuller.includes(board) and keeps_jumps(puzzle, fuller) {
      is_true_of(step, fuller)
    }
  }

  for number in 1..puzzle.glances.size {
    jump = puzzle.glances[number].jump else continue
    match (board.places.get(number - 1), board.places.get(number)) {
      (some(previous), none) => return :follow_jump(number, previous.plus(jump))
      (none, some(place)) => return :follow_jump(number - 1, place.minus(jump))
      else => continue
    }
  }

  none
}

// The first tile that the chart can tell, in the earliest glance that has one.
pub fn chart_step(puzzle: Puzzle, board: Board) -> Step? {
  claim if result is some(step) { is_forced(puzzle, board, step) and is_new(board, step) }
  claim if result is some(step) {
    step is :read_chart(reading) and is_readable(puzzle, board, reading)
  }

  claim if result is some(:read_chart(reading)) {
    reading.number > 0 and follows_chart(puzzle, board, reading)
  }

  claim if result is none {
    every number in 1..puzzle.glances.size { is_read_out(puzzle, board, number) }
  }

  for number in 1..puzzle.glances.size {
    if read_glance(puzzle, board, number) is some(step) { return step }
  }

  none
}

fn read_glance(puzzle: Puzzle, board: Board, number: Int) -> Step? {
  require 1 <= number < puzzle.glances.size
  claim if result is some(step) { is_forced(puzzle, board, step) and is_new(board, step) }
  claim if result is some(step) {
    step is :read_chart(reading) and is_readable(puzzle, board, reading)
  }

  claim if result is some(:read_chart(reading)) {
    reading.number == number and follows_chart(puzzle, board, reading)
  }

  claim if result is none { is_read_out(puzzle, board, number) }

  previous = try board.places.get(number - 1)
  place = try board.places.get(number)
  for cell, seen in puzzle.glances[number].seen {
    (left, reached) = (previous.plus(cell), place.plus(cell))
    (role, color) = look_up(board.tiles.get(left), board.tiles.get(reached), seen) else continue
    spot = if role == :now { reached } else { left }
    return :read_chart(Reading { number, cell, role, spot, color })
  }

  none
}

// Where just one tile of a mixture is known, the chart gives the other.
pub fn look_up(before: Color?, now: Color?, seen: Color) -> (Role, Color)? {
  match (before, now) {
    (some(known), none) => (:now, tile_now(known, seen))
    (none, some(known)) => (:before, tile_before(known, seen))
    else => none
  }
}

fn fit_step(puzzle: Puzzle, board: Board, depth: Depth) -> Step? {
  claim if result is some(step) { is_forced(puzzle, board, step) and is_new(board, step) }
  claim if result is some(step) {
    step is :only_fit(number, place)
      and (depth != :glance or clashes_elsewhere(puzzle, board, number, place))
  }

  for number in 1..puzzle.glances.size {
    if board.places.has(number) { continue }
    if only_place(puzzle, board, number, depth) is some(place) { return :only_fit(number, place) }
  }

  none
}

// Where the glance landed, if every other place leads to a clash.
fn only_place(puzzle: Puzzle, board: Board, number: Int, depth: Depth) -> Spot? {
  require 0 <= number < puzzle.glances.size
  claim if result is some(place) { is_forced(puzzle, board, :only_fit(number, place)) }
  claim if depth == :glance and result is some(place) {
    clashes_elsewhere(puzzle, board, number, place)
  }

  places = puzzle.room().spots()
  var found: Spot? = none
  for tried, place in places {
    invariant every answer: Board {
      if completes(puzzle, board, answer) and answer.places.get(number) is some(truth) {
        found == truth or not places[..tried].has(truth)
      }
    }

    invariant every other in places[..tried] {
      depth != :glance or found == other or clashes_at_once(puzzle, board, number, other)
    }

    if leads_to_clash(puzzle, board, number, place, depth) { continue }
    if found is not none { return none }
    found = place
  }

  found
}

fn leads_to_clash(puzzle: Puzzle, board: Board, number: Int, place: Spot, depth: Depth) -> Bool {
  claim every answer: Board {
    if result and completes(puzzle, board, answer) { answer.places.get(number) != place }
  }

  claim if result and depth == :glance { clashes_at_once(puzzle, board, number, place) }

  var imagined = copy board
  imagined.places[number] = place
  while consequence(puzzle, imagined, depth) is some(step) {
    invariant every answer: Board {
      if completes(puzzle, board, answer) and answer.places.get(number) == place {
        answer.includes(imagined)
      }
    }

    invariant every moved: Board {
      if depth == :glance
          and moved.includes(board)
          and keeps_jumps(puzzle, moved)
          and moved.places.get(number) == place {
        moved.includes(imagined)
      }
    }

    apply(edit imagined, step)
  }

  prove every moved: Board {
    if puzzle.has_clash(imagined) and moved.includes(imagined) { puzzle.has_clash(moved) }
  } by {
    a_clash_stays(puzzle, imagined, moved)
  }

  puzzle.has_clash(imagined)
}

// The next thing that follows on an imagined board. One that has already clashed needs no more.
fn consequence(puzzle: Puzzle, imagined: Board, depth: Depth) -> Step? {
  claim if result is some(step) { is_forced(puzzle, imagined, step) }
  claim every moved: Board {
    if depth == :glance
        and result is some(step)
        and moved.includes(imagined)
        and keeps_jumps(puzzle, moved) {
      is_true_of(step, moved)
    }
  }

  if jump_step(puzzle, imagined) is some(step) { return step }
  if depth == :glance or puzzle.has_clash(imagined) { none } else { chart_step(puzzle, imagined) }
}
