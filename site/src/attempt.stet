// The player's work on one wall.
import json { Json }
import ./color { Color }
import ./grid { Spot }
import ./puzzle { Board, Puzzle, fits_clues, keeps_jump }

// One cell of one glance, wherever that glance turns out to be.
pub data Slot { number: Int, cell: Spot }

// Glances that are joined by given jumps make a run, which moves as one piece. So `landings` only
// has places for the glances that follow an unknown jump, and the rest are worked out. `notes` has
// colors that were found for a glance before it had a place.
pub data Attempt {
  paint: Map<Spot, Color> = Map(),
  landings: Map<Int, Spot> = Map(),
  notes: Map<Slot, Color> = Map(),
  trial: Trial? = none,
  marks: List<Mark> = [],
}

// A place that the player has ruled out for a run, given as that of its first glance.
pub data Mark { first: Int, place: Spot }

// A trial of the place of glance `number`. The rest is the work as it was at Suppose. The marks are
// only recorded when the trial first changes them, so none means that they're as they were.
pub data Trial {
  number: Int,
  paint: Map<Spot, Color>,
  landings: Map<Int, Spot>,
  notes: Map<Slot, Color>,
  marks: List<Mark>? = none,
}

pub Slot is Json
pub Trial is Json
pub Mark is Json
pub Attempt is Json

// The puzzle's clues, with the player's work added.
pub fn Attempt.board(self, puzzle: Puzzle) -> Board {
  claim @gives(puzzle, result)
  claim result.places.get(0) == puzzle.start
  claim every number in 1..puzzle.glances.size { keeps_jump(puzzle, result.places, number) }

  var tiles = copy @paint
  for spot, color in puzzle.given { tiles[spot] = color }
  Board { tiles, places: @path(puzzle) }
}

fn Attempt.path(self, puzzle: Puzzle) -> Map<Int, Spot> {
  claim result.get(0) == puzzle.start
  claim every number in 1..puzzle.glances.size { keeps_jump(puzzle, result, number) }
  claim @traces(puzzle, result)

  var places = Map<Int, Spot>()
  places[0] = puzzle.start
  for number in 1..puzzle.glances.size {
    invariant every other: Int { 0 <= other < number or not places.has(other) }
    invariant every earlier in 0..number { @puts(puzzle, earlier, places.get(earlier)) }
    invariant every earlier in 1..number { keeps_jump(puzzle, places, earlier) }

    if puzzle.glances[number].jump is some(jump) {
      if places.get(number - 1) is some(previous) { places[number] = previous.plus(jump) }
    } else if @landings.get(number) is some(place) {
      places[number] = place
    }
  }

  places
}

// The first run can't be moved, and nor can one that's on trial.
pub fn Attempt.can_move(self, puzzle: Puzzle, number: Int) -> Bool {
  require 0 <= number < puzzle.glances.size
  claim result == (leader(puzzle, number) > 0 and not @is_on_trial(puzzle, number))

  not run_of(puzzle, number).is_fixed() and not @is_in_supposed_run(puzzle, number)
}

fn Attempt.is_in_supposed_run(self, puzzle: Puzzle, number: Int) -> Bool {
  require 0 <= number < puzzle.glances.size
  claim result == @is_on_trial(puzzle, number)

  @trial is some(trial) and run_of(puzzle, number).offsets.has(trial.number)
}

// Puts a glance as near to `place` as its whole run can go, if it can be moved.
pub fn Attempt.land(edit self, puzzle: Puzzle, number: Int, place: Spot) {
  require 0 <= number < puzzle.glances.size
  spec first = leader(puzzle, number)
  claim @differs_only_in(old self, first)
  spec stays = first == 0 or (old self).is_on_trial(puzzle, number)
  claim if stays { identical(self, old self) } else { @landings.has(first) }

  // However far a glance is dragged, its whole run stays on the wall.
  claim if (old self).is_in_bounds(puzzle) { @is_in_bounds(puzzle) }

  // It lands exactly at `place` if there's room for that.
  claim every anchor: Spot {
    if not stays
        and anchor.x + offset_in_run(puzzle, number).x == place.x
        and anchor.y + offset_in_run(puzzle, number).y == place.y
        and has_room_for_run(puzzle, first, anchor) {
      @landings.get(first) == anchor
    }
  }

  if not @can_move(puzzle, number) { return }
  run = run_of(puzzle, number)
  room = puzzle.room()
  wanted = place.minus(run.offsets[number])
  offsets = run.offsets.values()
  prove run.offsets.get(first) == Spot { x: 0, y: 0 }
  @landings[run.first] = Spot {
    x: nearest_fit(wanted.x, offsets.map(offset => offset.x), room.width),
    y: nearest_fit(wanted.y, offsets.map(offset => offset.y), room.height),
  }

  prove has_room(puzzle, first, @landings[first])
}

fn nearest_fit(wanted: Int, offsets: [Int], room: Int) -> Int {
  claim every away in offsets { 0 <= result + away < room }
  claim if every away in offsets { 0 <= wanted + away < room } { result == wanted }

  (some(lowest), some(highest)) = (offsets.min(), offsets.max()) else panic("a run is never empty")
  wanted.clamp(-lowest, room - 1 - highest)
}

pub fn Attempt.lift(edit self, puzzle: Puzzle, number: Int) {
  require 0 <= number < puzzle.glances.size
  spec first = leader(puzzle, number)
  claim @differs_only_in(old self, first)
  claim if (old self).is_on_trial(puzzle, number) {
    identical(self, old self)
  } else {
    not @landings.has(first)
  }

  claim if (old self).is_in_bounds(puzzle) { @is_in_bounds(puzzle) }

  if not @is_in_supposed_run(puzzle, number) { @landings.swap_remove(run_of(puzzle, number).first) }
}

// Whether this could be work on the puzzle. What's saved may have come from anywhere.
pub fn Attempt.suits(self, puzzle: Puzzle) -> Bool {
  claim result == @is_in_bounds(puzzle)

  if not @stays_on_wall(puzzle) or not @marks.all(mark => mark.suits(puzzle)) { return false }
  trial = @trial else return true
  if not (0 <= trial.number < puzzle.glances.size) { return false }
  first = run_of(puzzle, trial.number).first
  first > 0
    and @landings.has(first)
    and @landings.get(first) == trial.landings.get(first)
    and trial.beginning().stays_on_wall(puzzle)
    and (trial.marks else []).all(mark => mark.suits(puzzle))
}

fn Mark.suits(self, puzzle: Puzzle) -> Bool {
  claim result == @is_in_bounds(puzzle)

  if not (0 < @first < puzzle.glances.size and puzzle.room().has(@place)) { return false }
  run = run_of(puzzle, @first)
  run.first == @first and run.offsets.all((_, away) => puzzle.room().has(@place.plus(away)))
}

// The tiles, places and notes that a trial began with.
fn Trial.beginning(self) -> Attempt {
  Attempt { paint: @paint, landings: @landings, notes: @notes }
}

fn Attempt.stays_on_wall(self, puzzle: Puzzle) -> Bool {
  claim result == @is_on_wall(puzzle)

  @paint.all((spot, _) => puzzle.wall.has(spot))
    and @notes.all(
      (slot, _) => 0 < slot.number < puzzle.glances.size and puzzle.view.has(slot.cell)
    )
    and @landings.all((_, place) => puzzle.room().has(place))
    and @path(puzzle).all((_, place) => puzzle.room().has(place))
}

// `offsets` has how far each of the run's glances is from its first.
pub data Run { first: Int, offsets: Map<Int, Spot> }

pub fn Run.is_fixed(self) -> Bool { @first == 0 }

pub fn run_of(puzzle: Puzzle, number: Int) -> Run {
  require 0 <= number < puzzle.glances.size
  claim result.first == leader(puzzle, number)
  claim every other: Int {
    result.offsets.has(other)
      == (0 <= other < puzzle.glances.size and leader(puzzle, other) == result.first)
  }

  claim every other, away in result.offsets { is_offset_of(puzzle, other, away) }

  var first = number
  while first > 0 and puzzle.glances[first].jump is not none { first -= 1 }

  var offset = Spot { x: 0, y: 0 }, offsets = Map.of_pairs([(first, offset)])
  for next in first + 1..puzzle.glances.size {
    invariant is_offset_of(puzzle, next - 1, offset)

    offset = offset.plus(puzzle.glances[next].jump else break)
    offsets[next] = offset
  }

  Run { first, offsets }
}

// The rest says the same things for the proofs, in numbers that can't overflow.

// The first glance of this one's run.
pub spec fn leader(puzzle: Puzzle, number: Int) -> Int {
  claim if number >= 0 { 0 <= result <= number }

  glance = puzzle.glances.get(number) else return number
  if number == 0 or glance.jump is none { number } else { leader(puzzle, number - 1) }
}

pub spec data Offset { x: Int, y: Int }

// How far a glance is from its leader, which is the sum of the jumps between them.
pub spec fn offset_in_run(puzzle: Puzzle, number: Int) -> Offset {
  glance = puzzle.glances.get(number) else return Offset { x: 0, y: 0 }
  jump = glance.jump else return Offset { x: 0, y: 0 }
  if number == 0 { return Offset { x: 0, y: 0 } }
  earlier = offset_in_run(puzzle, number - 1)
  Offset { x: earlier.x + jump.x, y: earlier.y + jump.y }
}

spec fn is_offset_of(puzzle: Puzzle, number: Int, away: Spot) -> Bool {
  away.x == offset_in_run(puzzle, number).x and away.y == offset_in_run(puzzle, number).y
}

// Where a glance's leader is.
pub spec fn Attempt.anchor(self, puzzle: Puzzle, number: Int) -> Spot? {
  first = leader(puzzle, number)
  if first == 0 { puzzle.start } else { @landings.get(first) }
}

// Whether this is where the attempt puts a glance. None means that it has no place.
pub spec fn Attempt.puts(self, puzzle: Puzzle, number: Int, place: Spot?) -> Bool {
  away = offset_in_run(puzzle, number)
  match (@anchor(puzzle, number), place) {
    (some(anchor), some(spot)) => spot.x == anchor.x + away.x and spot.y == anchor.y + away.y
    (none, none) => true
    else => false
  }
}

// Whether these are the attempt's places, and no others.
pub spec fn Attempt.traces(self, puzzle: Puzzle, places: Map<Int, Spot>) -> Bool {
  (every number in 0..puzzle.glances.size { @puts(puzzle, number, places.get(number)) })
    and (every number, _ in places { 0 <= number < puzzle.glances.size })
}

// Whether this is the attempt's board.
pub spec fn Attempt.gives(self, puzzle: Puzzle, board: Board) -> Bool {
  @traces(puzzle, board.places)
    and (every spot: Spot {
      board.tiles.get(spot)
        == (if puzzle.given.has(spot) { puzzle.given.get(spot) } else { @paint.get(spot) })
    })
}

// Whether the glance is wholly on the wall when its leader is at `anchor`.
pub spec fn has_room(puzzle: Puzzle, number: Int, anchor: Spot) -> Bool {
  away = offset_in_run(puzzle, number)
  0 <= anchor.x + away.x <= puzzle.wall.width - puzzle.view.width
    and 0 <= anchor.y + away.y <= puzzle.wall.height - puzzle.view.height
}

// The work is on the wall, and so is what a trial began with. A run that's on trial is where it
// was.
pub spec fn Attempt.is_in_bounds(self, puzzle: Puzzle) -> Bool {
  @is_on_wall(puzzle)
    and (every mark in @marks { mark.is_in_bounds(puzzle) })
    and (if @trial is some(trial) {
      first = leader(puzzle, trial.number)
      0 <= trial.number < puzzle.glances.size
        and first > 0
        and @landings.has(first)
        and @landings.get(first) == trial.landings.get(first)
        and trial.beginning().is_on_wall(puzzle)
        and (every mark in (trial.marks else []) { mark.is_in_bounds(puzzle) })
    })
}

pub spec fn Mark.is_in_bounds(self, puzzle: Puzzle) -> Bool {
  0 < @first < puzzle.glances.size
    and leader(puzzle, @first) == @first
    and has_room_for_run(puzzle, @first, @place)
}

// No paint, note or glance is off the wall or out of its frame.
pub spec fn Attempt.is_on_wall(self, puzzle: Puzzle) -> Bool {
  (every spot, _ in @paint { puzzle.wall.has(spot) })
    and (every slot, _ in @notes {
      0 < slot.number < puzzle.glances.size and puzzle.view.has(slot.cell)
    })
    and (every _, place in @landings { puzzle.room().has(place) })
    and (every number in 0..puzzle.glances.size {
      if @anchor(puzzle, number) is some(anchor) { has_room(puzzle, number, anchor) }
    })
}

pub spec fn has_room_for_run(puzzle: Puzzle, first: Int, anchor: Spot) -> Bool {
  every number in 0..puzzle.glances.size {
    if leader(puzzle, number) == first { has_room(puzzle, number, anchor) }
  }
}

// Whether this is the supposed glance, or is joined to it.
pub spec fn Attempt.is_on_trial(self, puzzle: Puzzle, number: Int) -> Bool {
  @trial is some(trial) and leader(puzzle, trial.number) == leader(puzzle, number)
}

// These are all that Drop goes by, so every move that can be made in a trial has to keep them, but
// for marking a place, which has a claim of its own.
pub spec fn Attempt.has_trial_and_marks_of(self, other: Attempt) -> Bool {
  identical(@trial, other.trial) and identical(@marks, other.marks)
}

// The two attempts are the same, but for where one run is.
pub spec fn Attempt.differs_only_in(self, other: Attempt, first: Int) -> Bool {
  identical(@paint, other.paint)
    and identical(@notes, other.notes)
    and @has_trial_and_marks_of(other)
    and (every number: Int {
      number == first or @landings.get(number) == other.landings.get(number)
    })
}

// In a solution too, each glance is as far from its leader as the jumps say.
pub proof fn runs_are_rigid(puzzle: Puzzle, answer: Board, number: Int) {
  require fits_clues(puzzle, answer) and 0 <= number < puzzle.glances.size
  claim answer.places.get(leader(puzzle, number)) is some(anchor)
    and answer.places.get(number) is some(place)
    and place.x == anchor.x + offset_in_run(puzzle, number).x
    and place.y == anchor.y + offset_in_run(puzzle, number).y

  if number > 0 { runs_are_rigid(puzzle, answer, number - 1) }
}
