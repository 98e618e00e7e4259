// The marks by which the player rules a place out, and the moves that change just those.
import ./attempt { Attempt, Mark, leader, run_of }
import ./grid { Spot }
import ./puzzle { Puzzle }
import ./trial { dropped }
import ./work { Work }

// Where this glance's top left corner would be, for each mark of its run.
pub fn marked_places(work: Work, number: Int) -> List<Spot> {
  run = run_of(work.puzzle(), number)
  marks = work.attempt.marks.filter(mark => mark.first == run.first)
  marks.map(mark => mark.place.plus(run.offsets[number]))
}

// The mark that would rule out where this glance is, if it's placed and can be moved.
pub fn mark_here(puzzle: Puzzle, attempt: Attempt, number: Int) -> Mark? {
  require 0 <= number < puzzle.glances.size
  spec run = leader(puzzle, number)
  claim (result is not none)
    == (run > 0 and attempt.landings.has(run) and not attempt.is_on_trial(puzzle, number))
  claim if result is some(mark) {
    mark.first == run and attempt.landings.get(run) == mark.place
  }

  if not attempt.can_move(puzzle, number) { return none }
  first = run_of(puzzle, number).first
  Mark { first, place: try attempt.landings.get(first) }
}

// Adds that mark, or removes it if it's there. This isn't passed the answer, so it can't tell the
// true place from a false one.
pub fn mark_toggled(puzzle: Puzzle, attempt: Attempt, number: Int) -> Attempt {
  require 0 <= number < puzzle.glances.size
  claim if attempt.is_in_bounds(puzzle) { result.is_in_bounds(puzzle) }
  claim if mark_here(puzzle, attempt, number) is some(here) {
    every other: Mark {
      result.marks.has(other) == (attempt.marks.has(other) != (other == here))
    }
  } else {
    identical(result, attempt)
  }

  // No tile, note or place changes, and no trial begins or ends.
  claim identical(result, Attempt { ..attempt, marks: result.marks, trial: result.trial })
  claim result.trial?.number == attempt.trial?.number

  // In a trial, it makes no difference to what Drop gives back.
  claim if attempt.trial is not none { identical(dropped(result), dropped(attempt)) }

  mark = mark_here(puzzle, attempt, number) else return attempt
  var next = copy attempt
  if edit next.trial is some(trial) and trial.marks is none { trial.marks = attempt.marks }
  if attempt.marks.has(mark) {
    next.marks.retain(other => other != mark)
  } else {
    next.marks.push(mark)
  }

  next
}

// Clears the marks of this glance's run, unless there's a trial.
pub fn marks_cleared(work: Work, number: Int) -> Attempt {
  require 0 <= number < work.level.puzzle.glances.size
  claim result.is_in_bounds(work.level.puzzle)
  claim identical(result, Attempt { ..work.attempt, marks: result.marks })
  claim if work.attempt.trial is not none {
    identical(result, work.attempt)
  } else {
    every mark: Mark {
      result.marks.has(mark)
        == (work.attempt.marks.has(mark) and mark.first != leader(work.level.puzzle, number))
    }
  }

  if work.attempt.trial is not none { return work.attempt }
  first = run_of(work.puzzle(), number).first
  Attempt { ..work.attempt, marks: work.attempt.marks.filter(mark => mark.first != first) }
}

// Marks make no difference to a cross, a tick or a win.
pub proof fn marks_decide_nothing(work: Work, marked: Work, number: Int) {
  require identical(marked.level, work.level) and 1 <= number < work.level.puzzle.glances.size
  require identical(marked.attempt, Attempt { ..work.attempt, marks: marked.attempt.marks })
  claim marked.standing(number) == work.standing(number) and marked.is_solved() == work.is_solved()
}
