// Supposing that a glance is in the right place, the ways for such a trial to end, and the marks
// that rule a place out.
import ./attempt { Attempt, Landing, Trial, leader, run_of }
import ./grid { Spot }
import ./puzzle { Puzzle }
import ./work { Work }

// There's one trial at a time, and it's of a glance that the player has placed.
pub fn can_suppose(work: Work, number: Int) -> Bool {
  work.attempt.trial is none
    and work.board.places.has(number)
    and work.attempt.can_move(work.puzzle(), number)
}

pub fn supposed(work: Work, number: Int) -> Attempt {
  require 0 <= number < work.level.puzzle.glances.size
  claim result.is_in_bounds(work.level.puzzle) and identical(kept(result), kept(work.attempt))
  claim if can_suppose(work, number) {
    result.trial is some(trial) and trial.number == number
  } else {
    identical(result, work.attempt)
  }

  attempt = work.attempt
  if not can_suppose(work, number) { return attempt }
  Attempt {
    ..attempt,
    trial: Trial { number, paint: attempt.paint, landings: attempt.landings, notes: attempt.notes },
  }
}

pub fn kept(attempt: Attempt) -> Attempt {
  claim every puzzle: Puzzle {
    if attempt.is_in_bounds(puzzle) { result.is_in_bounds(puzzle) }
  }

  Attempt { ..attempt, trial: none }
}

pub fn dropped(attempt: Attempt) -> Attempt {
  claim every puzzle: Puzzle {
    if attempt.is_in_bounds(puzzle) { result.is_in_bounds(puzzle) }
  }

  trial = attempt.trial else return attempt
  Attempt {
    paint: trial.paint,
    landings: trial.landings,
    notes: trial.notes,
    trial: none,
    marks: trial.marks else attempt.marks,
  }
}

// Whatever has become of the tiles, notes and places, Drop gives back just the work at Suppose.
pub proof fn dropping_restores_the_work(work: Work, number: Int, later: Attempt) {
  require 0 <= number < work.level.puzzle.glances.size and can_suppose(work, number)
  require later.has_trial_and_marks_of(supposed(work, number))
  claim identical(dropped(later), work.attempt)
}

// The same goes for moves that come after a place has been marked or unmarked in the trial.
pub proof fn moves_leave_drop_alone(earlier: Attempt, later: Attempt) {
  require earlier.trial is not none and later.has_trial_and_marks_of(earlier)
  claim identical(dropped(later), dropped(earlier))
}

// Drops the trial, lifts its glance and marks the place.
pub fn ruled_out(work: Work) -> Attempt {
  claim result.is_in_bounds(work.level.puzzle)
  claim if work.attempt.trial is some(open) {
    lifted = leader(work.level.puzzle, open.number)
    begun = dropped(work.attempt)
    Attempt { ..result, marks: begun.marks }.differs_only_in(begun, lifted)
      and not result.landings.has(lifted)
      and (every other: Landing {
        result.marks.has(other)
          == (begun.marks.has(other)
            or (other.first == lifted and work.board.places.get(lifted) == other.place))
      })
  }

  trial = work.attempt.trial else return work.attempt
  first = run_of(work.puzzle(), trial.number).first
  mark = Landing { first, place: trial.landings[first] }
  var attempt = dropped(work.attempt)
  attempt.lift(work.puzzle(), trial.number)
  if not attempt.marks.has(mark) { attempt.marks.push(mark) }
  attempt
}

// What a move leaves. One that solves the wall also keeps the trial.
pub fn concluded(work: Work) -> Attempt {
  claim result.is_in_bounds(work.level.puzzle)

  if work.is_solved() { kept(work.attempt) } else { work.attempt }
}

// Where this glance's top left corner would be, for each mark of its run.
pub fn marked_places(work: Work, number: Int) -> List<Spot> {
  run = run_of(work.puzzle(), number)
  marks = work.attempt.marks.filter(mark => mark.first == run.first)
  marks.map(mark => mark.place.plus(run.offsets[number]))
}

// The mark that would rule out where this glance is, if it's placed and can be moved.
pub fn mark_here(puzzle: Puzzle, attempt: Attempt, number: Int) -> Landing? {
  require 0 <= number < puzzle.glances.size
  spec run = leader(puzzle, number)
  claim (result is not none)
    == (run > 0 and attempt.landings.has(run) and not attempt.is_on_trial(puzzle, number))
  claim if result is some(mark) {
    mark.first == run and attempt.landings.get(run) == mark.place
  }

  if not attempt.can_move(puzzle, number) { return none }
  first = run_of(puzzle, number).first
  Landing { first, place: try attempt.landings.get(first) }
}

// Adds that mark, or removes it if it's there. This isn't passed the answer, so it can't tell the
// true place from a false one.
pub fn mark_toggled(puzzle: Puzzle, attempt: Attempt, number: Int) -> Attempt {
  require 0 <= number < puzzle.glances.size
  claim if attempt.is_in_bounds(puzzle) { result.is_in_bounds(puzzle) }
  claim if mark_here(puzzle, attempt, number) is some(here) {
    every other: Landing {
      result.marks.has(other) == (attempt.marks.has(other) != (other == here))
    }
  } else {
    identical(result, attempt)
  }

  // No tile, note or place changes, and no trial begins or ends.
  claim identical(result, Attempt { ..attempt, marks: result.marks, trial: result.trial })
  claim result.trial?.number == attempt.trial?.number

  // In a trial, it makes no difference to what Drop gives back.
  claim if attempt.trial is not none { identical(dropped(result), dropped(attempt)) }

  mark = mark_here(puzzle, attempt, number) else return attempt
  var next = copy attempt
  if edit next.trial is some(trial) and trial.marks is none { trial.marks = attempt.marks }
  if attempt.marks.has(mark) {
    next.marks.retain(other => other != mark)
  } else {
    next.marks.push(mark)
  }

  next
}

// Clears the marks of this glance's run, unless there's a trial.
pub fn unmarked(work: Work, number: Int) -> Attempt {
  require 0 <= number < work.level.puzzle.glances.size
  claim result.is_in_bounds(work.level.puzzle)
  claim identical(result, Attempt { ..work.attempt, marks: result.marks })
  claim if work.attempt.trial is not none {
    identical(result, work.attempt)
  } else {
    every mark: Landing {
      result.marks.has(mark)
        == (work.attempt.marks.has(mark) and mark.first != leader(work.level.puzzle, number))
    }
  }

  if work.attempt.trial is not none { return work.attempt }
  first = run_of(work.puzzle(), number).first
  Attempt { ..work.attempt, marks: work.attempt.marks.filter(mark => mark.first != first) }
}

// Marks make no difference to a cross, a tick or a win.
pub proof fn marks_decide_nothing(work: Work, marked: Work, number: Int) {
  require identical(marked.level, work.level) and 1 <= number < work.level.puzzle.glances.size
  require identical(marked.attempt, Attempt { ..work.attempt, marks: marked.attempt.marks })
  claim marked.standing(number) == work.standing(number) and marked.is_solved() == work.is_solved()
}
