// A hint points out a mistake if there is one, and otherwise the easiest step that's left.
import ./attempt { Attempt, Slot }
import ./deduce { Depth, Reading, next_step }
import ./focus { Focus, focus_on }
import ./grid { Spot }
import ./work { Work }

pub type Hint =
  | wrong_place(number: Int)
  | wrong_tile(Spot)
  | wrong_note(Slot)
  | loose_notes(number: Int)
  | reading(Reading)
  | landing(number: Int, place: Spot, depth: Depth)

pub fn hint_for(work: Work) -> Hint? {
  claim if result is some(hint) { is_truthful(hint, work) }

  if wrong_on_wall(work) is some(hint) { return hint }
  if wrong_note(work) is some(slot) { return :wrong_note(slot) }
  if glance_with_loose_notes(work) is some(number) { return :loose_notes(number) }

  for depth in Depth.all {
    match next_step(work.level.puzzle, work.board, depth) else continue {
      :read_chart(reading) => return :reading(reading)
      :only_fit(number, place) | :follow_jump(number, place) =>
        return :landing(number, place, depth)
    }
  }

  none
}

// A hint never gives a wrong color or place, and never calls a right one wrong. Hints about notes
// are only tested.
spec fn is_truthful(hint: Hint, work: Work) -> Bool {
  answer = work.level.answer
  match hint {
    :wrong_place(number) => work.board.places.get(number) != answer.places.get(number)
    :wrong_tile(spot) => work.board.tiles.get(spot) != answer.tiles.get(spot)
    :reading(reading) => answer.tiles.get(reading.spot) == reading.color
    :landing(number, place, _) => answer.places.get(number) == place
    :wrong_note(_) | :loose_notes(_) => true
  }
}

fn wrong_on_wall(work: Work) -> Hint? {
  claim if result is some(hint) {
    is_truthful(hint, work)
  } else {
    work.level.answer.includes(work.board)
  }

  for number, place in work.board.places {
    if work.level.answer.places.get(number) != place { return :wrong_place(number) }
  }

  for spot, color in work.board.tiles {
    if work.level.answer.tiles.get(spot) != color { return :wrong_tile(spot) }
  }

  none
}

// A note that the wall hides can't mislead anyone.
fn wrong_note(work: Work) -> Slot? {
  answer = work.level.answer
  work.attempt.notes.keys().first_where(slot => {
    work.color_in(slot) != answer.tiles[answer.places[slot.number].plus(slot.cell)]
  })
}

fn glance_with_loose_notes(work: Work) -> Int? {
  work.puzzle().seen_glances().first_where(number => work.can_copy_notes(number))
}

// Where the player should look.
pub fn Hint.focus(self, work: Work, present: Focus) -> Focus {
  match self {
    :wrong_place(number) | :loose_notes(number) | :landing(number, _, _) => focus_on(work, number)
    :wrong_tile(spot) => present.at_tile(work, spot)
    :wrong_note(slot) => Focus { number: slot.number, cursor: :in_glance(slot.cell, :now) }
    :reading(reading) => Focus {
      number: reading.number,
      cursor: :in_glance(reading.cell, reading.role),
    }
  }
}

// The attempt once the hint has been followed.
pub fn Hint.followed(self, work: Work) -> Attempt {
  var attempt = copy work.attempt
  match self {
    :wrong_place(number) => attempt.lift(work.puzzle(), number)
    :wrong_tile(spot) => attempt = work.with_tile(spot, none)
    :wrong_note(slot) => attempt.notes.swap_remove(slot)
    :loose_notes(number) => attempt = work.with_notes_copied(number)
    :reading(reading) => attempt = work.with_tile(reading.spot, reading.color)
    :landing(number, place, _) => attempt.land(work.puzzle(), number, place)
  }

  attempt
}
