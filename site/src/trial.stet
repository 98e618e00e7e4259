// Supposing that a glance is in the right place, and the ways for such a trial to end.
import ./attempt { Attempt, Mark, Trial, leader, run_of }
import ./puzzle { Puzzle }
import ./work { Work }

// There's one trial at a time, and it's of a glance that the player has placed.
pub fn can_suppose(work: Work, number: Int) -> Bool {
  work.attempt.trial is none
    and work.board.places.has(number)
    and work.attempt.can_move(work.puzzle(), number)
}

pub fn supposed(work: Work, number: Int) -> Attempt {
  require 0 <= number < work.level.puzzle.glances.size
  claim result.is_in_bounds(work.level.puzzle) and identical(kept(result), kept(work.attempt))
  claim if can_suppose(work, number) {
    result.trial is some(trial) and trial.number == number
  } else {
    identical(result, work.attempt)
  }

  attempt = work.attempt
  if not can_suppose(work, number) { return attempt }
  Attempt {
    ..attempt,
    trial: Trial { number, paint: attempt.paint, landings: attempt.landings, notes: attempt.notes },
  }
}

pub fn kept(attempt: Attempt) -> Attempt {
  claim every puzzle: Puzzle {
    if attempt.is_in_bounds(puzzle) { result.is_in_bounds(puzzle) }
  }

  Attempt { ..attempt, trial: none }
}

pub fn dropped(attempt: Attempt) -> Attempt {
  claim every puzzle: Puzzle {
    if attempt.is_in_bounds(puzzle) { result.is_in_bounds(puzzle) }
  }

  trial = attempt.trial else return attempt
  Attempt {
    paint: trial.paint,
    landings: trial.landings,
    notes: trial.notes,
    trial: none,
    marks: trial.marks else attempt.marks,
  }
}

// Whatever has become of the tiles, notes and places, Drop gives back just the work at Suppose.
pub proof fn dropping_restores_the_work(work: Work, number: Int, later: Attempt) {
  require 0 <= number < work.level.puzzle.glances.size and can_suppose(work, number)
  require later.has_trial_and_marks_of(supposed(work, number))
  claim identical(dropped(later), work.attempt)
}

// The same goes for moves that come after a place has been marked or unmarked in the trial.
pub proof fn moves_leave_drop_alone(earlier: Attempt, later: Attempt) {
  require earlier.trial is not none and later.has_trial_and_marks_of(earlier)
  claim identical(dropped(later), dropped(earlier))
}

// Drops the trial, lifts its glance and marks the place.
pub fn ruled_out(work: Work) -> Attempt {
  claim result.is_in_bounds(work.level.puzzle)
  claim if work.attempt.trial is some(open) {
    lifted = leader(work.level.puzzle, open.number)
    begun = dropped(work.attempt)
    Attempt { ..result, marks: begun.marks }.differs_only_in(begun, lifted)
      and not result.landings.has(lifted)
      and (every other: Mark {
        result.marks.has(other)
          == (begun.marks.has(other)
            or (other.first == lifted and work.board.places.get(lifted) == other.place))
      })
  }

  trial = work.attempt.trial else return work.attempt
  first = run_of(work.puzzle(), trial.number).first
  mark = Mark { first, place: trial.landings[first] }
  var attempt = dropped(work.attempt)
  attempt.lift(work.puzzle(), trial.number)
  if not attempt.marks.has(mark) { attempt.marks.push(mark) }
  attempt
}

// What a move leaves. One that solves the wall also keeps the trial.
pub fn concluded(work: Work) -> Attempt {
  claim result.is_in_bounds(work.level.puzzle)

  if work.is_solved() { kept(work.attempt) } else { work.attempt }
}
