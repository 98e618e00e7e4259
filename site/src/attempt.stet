// The player's work on one wall.
import json { Json }
import ./color { Color }
import ./grid { Spot }
import ./puzzle { Board, Puzzle }

// One cell of one glance, wherever that glance turns out to be.
pub data Slot { number: Int, cell: Spot }

// Glances that are joined by given jumps make a run, which moves as one piece. So `landings` only
// has places for the glances that follow an unknown jump, and the rest are worked out. `notes` has
// colors that were found for a glance before it had a place.
pub data Attempt {
  paint: Map<Spot, Color> = Map(),
  landings: Map<Int, Spot> = Map(),
  notes: Map<Slot, Color> = Map(),
}

pub Slot is Json
pub Attempt is Json

// The puzzle's clues, with the player's work added.
pub fn Attempt.board(self, puzzle: Puzzle) -> Board {
  claim every spot: Spot {
    result.tiles.get(spot)
      == (if puzzle.given.has(spot) { puzzle.given.get(spot) } else { @paint.get(spot) })
  }

  claim result.places.get(0) == puzzle.start
  claim every number in 1..puzzle.glances.size { keeps_jump(puzzle, result.places, number) }

  var tiles = copy @paint
  for spot, color in puzzle.given { tiles[spot] = color }
  Board { tiles, places: @path(puzzle) }
}

fn Attempt.path(self, puzzle: Puzzle) -> Map<Int, Spot> {
  claim result.get(0) == puzzle.start
  claim every number in 1..puzzle.glances.size { keeps_jump(puzzle, result, number) }

  var places = Map<Int, Spot>()
  places[0] = puzzle.start
  for number in 1..puzzle.glances.size {
    invariant every later: Int { later < number or not places.has(later) }
    invariant every earlier in 1..number { keeps_jump(puzzle, places, earlier) }

    if puzzle.glances[number].jump is some(jump) {
      if places.get(number - 1) is some(previous) { places[number] = previous.plus(jump) }
    } else if @landings.get(number) is some(place) {
      places[number] = place
    }
  }

  places
}

// The two ends of a given jump are that far apart, or else neither is on the wall.
spec fn keeps_jump(puzzle: Puzzle, places: Map<Int, Spot>, number: Int) -> Bool {
  glance = puzzle.glances.get(number) else return true
  jump = glance.jump else return true
  match (places.get(number - 1), places.get(number)) {
    (some(from), some(to)) => to.x - from.x == jump.x and to.y - from.y == jump.y
    (none, none) => true
    else => false
  }
}

// Puts a glance as near to `place` as its whole run can go. The first run can't be moved.
pub fn Attempt.land(edit self, puzzle: Puzzle, number: Int, place: Spot) {
  run = run_of(puzzle, number)
  if run.is_fixed() { return }
  room = puzzle.room()
  wanted = place.minus(run.offsets[number])
  offsets = run.offsets.values()
  @landings[run.first] = Spot {
    x: nearest_fit(wanted.x, offsets.map(offset => offset.x), room.width),
    y: nearest_fit(wanted.y, offsets.map(offset => offset.y), room.height),
  }
}

fn nearest_fit(wanted: Int, offsets: [Int], room: Int) -> Int {
  (some(lowest), some(highest)) = (offsets.min(), offsets.max()) else panic("a run is never empty")
  wanted.clamp(-lowest, room - 1 - highest)
}

pub fn Attempt.lift(edit self, puzzle: Puzzle, number: Int) {
  @landings.swap_remove(run_of(puzzle, number).first)
}

// Whether this could be work on the puzzle. What's saved may have come from anywhere.
pub fn Attempt.suits(self, puzzle: Puzzle) -> Bool {
  @paint.all((spot, _) => puzzle.wall.has(spot))
    and @notes.all(
      (slot, _) => 0 < slot.number < puzzle.glances.size and puzzle.view.has(slot.cell)
    )
    and @landings.all((_, place) => puzzle.room().has(place))
    and @path(puzzle).all((_, place) => puzzle.room().has(place))
}

// `offsets` has how far each of the run's glances is from its first.
pub data Run { first: Int, offsets: Map<Int, Spot> }

pub fn Run.is_fixed(self) -> Bool { @first == 0 }

pub fn run_of(puzzle: Puzzle, number: Int) -> Run {
  var first = number
  while first > 0 and puzzle.glances[first].jump is not none { first -= 1 }

  var offset = Spot { x: 0, y: 0 }, offsets = Map.of_pairs([(first, offset)])
  for next in first + 1..puzzle.glances.size {
    offset = offset.plus(puzzle.glances[next].jump else break)
    offsets[next] = offset
  }

  Run { first, offsets }
}
