// Supposing that a glance is in the right place, and the ways for such a trial to end.
import ./attempt { Attempt, Trial }
import ./work { Work }

// There's one trial at a time, and it's of a glance that the player has placed.
pub fn can_suppose(work: Work, number: Int) -> Bool {
  work.attempt.trial is none
    and work.board.places.has(number)
    and work.attempt.can_move(work.puzzle(), number)
}

pub fn supposed(work: Work, number: Int) -> Attempt {
  attempt = work.attempt
  if not can_suppose(work, number) { return attempt }
  Attempt {
    ..attempt,
    trial: Trial { number, paint: attempt.paint, landings: attempt.landings, notes: attempt.notes },
  }
}

pub fn kept(attempt: Attempt) -> Attempt { Attempt { ..attempt, trial: none } }

pub fn dropped(attempt: Attempt) -> Attempt {
  trial = attempt.trial else return attempt
  Attempt { paint: trial.paint, landings: trial.landings, notes: trial.notes }
}

// What a move leaves. One that solves the wall also keeps the trial.
pub fn concluded(work: Work) -> Attempt {
  if work.is_solved() { kept(work.attempt) } else { work.attempt }
}
