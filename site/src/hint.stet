// A hint points out a mistake if there is one, and otherwise the easiest step that's left. There
// are none in a trial, since they'd say whether it's right.
import ./attempt {
  Attempt, Mark, Slot, has_room, has_room_for_run, leader, offset_in_run, runs_are_rigid,
}
import ./deduce { Depth, Reading, clashes_elsewhere, is_readable, next_step }
import ./focus { Focus, focus_on }
import ./grid { Spot }
import ./noting { cornered_glance, has_cross_elsewhere, is_cornered }
import ./puzzle { Board }
import ./work { Work, a_clash_shows_a_cross }

part proofs/hint

pub type Hint =
  | wrong_place(number: Int)
  | wrong_tile(Spot)
  | wrong_note(Slot)
  | wrong_mark(Mark)
  | loose_notes(number: Int)
  | reading(Reading)
  | landing(number: Int, place: Spot, depth: Depth)

pub fn hint_for(work: Work) -> Hint? {
  claim if result is some(hint) { is_truthful(hint, work) and work.attempt.trial is none }

  // A mark on the true place comes after the other mistakes, and before any step.
  claim if result is some(:wrong_mark(_)) { has_no_mistake(work) }
  claim if result is some(:loose_notes(_) | :reading(_) | :landing(_, _, _)) {
    every mark in work.attempt.marks { work.level.answer.places.get(mark.first) != mark.place }
  }

  // "Glance A can tell you this tile."
  claim if result is some(:reading(reading)) { is_readable(work.level.puzzle, work.board, reading) }

  // "Glance A has only one place where nothing clashes."
  claim if result is some(:landing(number, place, :glance)) {
    has_cross_elsewhere(work, number, place)
  }

  // It only says to read on if that's true of no glance.
  claim if result is some(:landing(_, _, :lookahead)) {
    every number in 1..work.level.puzzle.glances.size { not is_cornered(work, number) }
  }

  if work.attempt.trial is not none { return none }
  if wrong_on_wall(work) is some(hint) { return hint }
  if wrong_note(work) is some(slot) { return :wrong_note(slot) }
  if wrong_mark(work) is some(mark) { return :wrong_mark(mark) }
  if glance_with_loose_notes(work) is some(number) { return :loose_notes(number) }
  if deduced_step(work, :glance) is some(hint) { return hint }

  // The deduction takes no notes, so the player's are counted before any hint says to read on.
  if cornered_glance(work) is some(number) {
    return :landing(number, work.level.answer.places[number], :glance)
  }

  deduced_step(work, :lookahead)
}

fn deduced_step(work: Work, depth: Depth) -> Hint? {
  match try next_step(work.level.puzzle, work.board, depth) {
    :read_chart(reading) => :reading(reading)
    :only_fit(number, place) | :follow_jump(number, place) => {
      proof clashes_elsewhere_show(work, number, place)
      :landing(number, place, depth)
    }
  }
}

// A hint never calls a right or missing thing wrong. It only fills a blank, and only with the
// truth.
spec fn is_truthful(hint: Hint, work: Work) -> Bool {
  (board, answer) = (work.board, work.level.answer)
  match hint {
    :wrong_place(number) =>
      board.places.has(number) and board.places.get(number) != answer.places.get(number)
    :wrong_tile(spot) => board.tiles.has(spot) and board.tiles.get(spot) != answer.tiles.get(spot)
    :wrong_note(slot) => work.attempt.notes.has(slot) and not work.shows_the_truth(slot)
    :wrong_mark(mark) =>
      work.attempt.marks.has(mark) and answer.places.get(mark.first) == mark.place
    :loose_notes(number) => board.places.has(number) and has_no_mistake(work)
    :reading(reading) =>
      not board.tiles.has(reading.spot) and answer.tiles.get(reading.spot) == reading.color
    :landing(number, place, _) =>
      not board.places.has(number) and answer.places.get(number) == place
  }
}

spec fn has_no_mistake(work: Work) -> Bool {
  work.level.answer.includes(work.board)
    and (every slot, _ in work.attempt.notes { work.shows_the_truth(slot) })
}

fn wrong_on_wall(work: Work) -> Hint? {
  claim if result is some(hint) {
    is_truthful(hint, work)
  } else {
    work.level.answer.includes(work.board)
  }

  for number, place in work.board.places {
    if work.level.answer.places.get(number) != place { return :wrong_place(number) }
  }

  for spot, color in work.board.tiles {
    if work.level.answer.tiles.get(spot) != color { return :wrong_tile(spot) }
  }

  none
}

// A note that the wall hides can't mislead anyone.
fn wrong_note(work: Work) -> Slot? {
  claim if result is some(slot) {
    is_truthful(:wrong_note(slot), work)
  } else {
    every slot, _ in work.attempt.notes { work.shows_the_truth(slot) }
  }

  answer = work.level.answer
  work.attempt.notes.keys().first_where(slot => {
    work.color_in(slot) != answer.tiles[answer.places[slot.number].plus(slot.cell)]
  })
}

// A mark is wrong if it rules out the true place.
fn wrong_mark(work: Work) -> Mark? {
  work.attempt.marks.first_where(mark => work.level.answer.places.get(mark.first) == mark.place)
}

fn glance_with_loose_notes(work: Work) -> Int? {
  claim if result is some(number) { work.board.places.has(number) }

  work.puzzle().seen_glances().first_where(number => work.can_copy_notes(number))
}

// Where the player should look.
pub fn Hint.focus(self, work: Work, present: Focus) -> Focus {
  match self {
    :wrong_place(number) | :loose_notes(number) | :landing(number, _, _) => focus_on(work, number)
    :wrong_mark(mark) => focus_on(work, mark.first)
    :wrong_tile(spot) => present.at_tile(work, spot)
    :wrong_note(slot) => Focus { number: slot.number, cursor: :in_glance(slot.cell, :now) }
    :reading(reading) => Focus {
      number: reading.number,
      cursor: :in_glance(reading.cell, reading.role),
    }
  }
}

// The attempt once the hint has been followed.
pub fn Hint.followed(self, work: Work) -> Attempt {
  require work.attempt.trial is none
  claim if is_truthful(self, work) { is_sound(self, work, result) }
  claim every slot, note in result.notes { work.attempt.notes.get(slot) == note }

  // The only note that a hint takes away is one that it has called wrong.
  claim every slot, _ in work.attempt.notes {
    if is_truthful(self, work) { result.notes.has(slot) or self == :wrong_note(slot) }
  }

  // The same goes for marks, and removing one changes nothing else.
  claim every mark: Mark {
    result.marks.has(mark) == (work.attempt.marks.has(mark) and self != :wrong_mark(mark))
  }

  claim if self is :wrong_mark(_) {
    identical(result, Attempt { ..work.attempt, marks: result.marks })
  }

  var attempt = copy work.attempt
  match self {
    :wrong_place(number) => attempt.lift(work.puzzle(), number)
    :wrong_tile(spot) => attempt = work.with_tile(spot, none)
    :wrong_note(slot) => attempt.notes.swap_remove(slot)
    :wrong_mark(mark) => attempt.marks.retain(other => other != mark)
    :loose_notes(number) => attempt = work.with_notes_copied(number)
    :reading(reading) => attempt = work.with_tile(reading.spot, reading.color)
    :landing(number, place, _) => attempt.land(work.puzzle(), number, place)
  }

  // Moving one glance moves its whole run, and the run's glances are all right or all wrong.
  prove if is_truthful(self, work) { is_sound(self, work, attempt) } by {
    if self is :wrong_place(number) { lifting_a_wrong_run(work, number, attempt) }
    if self is :landing(number, _, _) {
      the_answer_has_room(work, number)
      landing_a_run_rightly(work, number, attempt)
    }
  }

  attempt
}

// The new attempt fits the wall, and its board has the hint's step with nothing spoiled.
spec fn is_sound(hint: Hint, work: Work, attempt: Attempt) -> Bool {
  attempt.is_in_bounds(work.level.puzzle)
    and (every next: Board {
      if attempt.gives(work.level.puzzle, next) {
        is_carried_out(hint, work, attempt, next) and does_no_harm(work, next)
      }
    })
}

// What the hint's button offers has been done. `next` is the board of the new attempt.
spec fn is_carried_out(hint: Hint, work: Work, attempt: Attempt, next: Board) -> Bool {
  puzzle = work.level.puzzle
  match hint {
    :wrong_place(number) => not next.places.has(number)
    :wrong_tile(spot) => not next.tiles.has(spot)
    :wrong_note(slot) => not attempt.notes.has(slot)
    :wrong_mark(mark) => not attempt.marks.has(mark)
    :loose_notes(number) => every slot, _ in work.attempt.notes {
      if leader(puzzle, slot.number) == leader(puzzle, number) {
        work.spot_of(slot) is some(spot) and next.tiles.has(spot)
      }
    }
    :reading(reading) => next.tiles.get(reading.spot) == reading.color
    :landing(number, place, _) => next.places.get(number) == place
  }
}

// No tile or place that was right has changed, and whatever has changed is now right or blank.
spec fn does_no_harm(work: Work, next: Board) -> Bool {
  (board, answer) = (work.board, work.level.answer)
  (every spot: Spot {
    is_no_worse(board.tiles.get(spot), next.tiles.get(spot), answer.tiles.get(spot))
  })
    and (every number: Int {
      is_no_worse(board.places.get(number), next.places.get(number), answer.places.get(number))
    })
}

spec fn is_no_worse<T: Equal>(was: T?, now: T?, truth: T?) -> Bool {
  now == was or (was != truth and (now == truth or now is none))
}
