// Supposing that a glance is in the right place, the ways for such a trial to end, and the marks
// that it can leave.
import ./attempt { Attempt, Landing, Trial, run_of }
import ./grid { Spot }
import ./work { Work }

// There's one trial at a time, and it's of a glance that the player has placed.
pub fn can_suppose(work: Work, number: Int) -> Bool {
  work.attempt.trial is none
    and work.board.places.has(number)
    and work.attempt.can_move(work.puzzle(), number)
}

pub fn supposed(work: Work, number: Int) -> Attempt {
  attempt = work.attempt
  if not can_suppose(work, number) { return attempt }
  Attempt {
    ..attempt,
    trial: Trial { number, paint: attempt.paint, landings: attempt.landings, notes: attempt.notes },
  }
}

pub fn kept(attempt: Attempt) -> Attempt { Attempt { ..attempt, trial: none } }

pub fn dropped(attempt: Attempt) -> Attempt {
  trial = attempt.trial else return attempt
  Attempt {
    paint: trial.paint,
    landings: trial.landings,
    notes: trial.notes,
    trial: none,
    marks: attempt.marks,
  }
}

// Drops the trial, lifts its glance and marks the place.
pub fn ruled_out(work: Work) -> Attempt {
  trial = work.attempt.trial else return work.attempt
  first = run_of(work.puzzle(), trial.number).first
  mark = Landing { first, place: trial.landings[first] }
  var attempt = dropped(work.attempt)
  attempt.lift(work.puzzle(), trial.number)
  if not attempt.marks.has(mark) { attempt.marks.push(mark) }
  attempt
}

// What a move leaves. One that solves the wall also keeps the trial.
pub fn concluded(work: Work) -> Attempt {
  if work.is_solved() { kept(work.attempt) } else { work.attempt }
}

// Where this glance's top left corner would be, for each mark of its run.
pub fn marked_places(work: Work, number: Int) -> List<Spot> {
  run = run_of(work.puzzle(), number)
  marks = work.attempt.marks.filter(mark => mark.first == run.first)
  marks.map(mark => mark.place.plus(run.offsets[number]))
}

// Clears the marks of this glance's run, unless there's a trial.
pub fn unmarked(work: Work, number: Int) -> Attempt {
  if work.attempt.trial is not none { return work.attempt }
  first = run_of(work.puzzle(), number).first
  Attempt { ..work.attempt, marks: work.attempt.marks.filter(mark => mark.first != first) }
}
