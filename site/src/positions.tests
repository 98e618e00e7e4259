// Works out the player's work at some point of a game, on any wall, for the tests to share.
import ./attempt { Attempt }
import ./catalog { WallId }
import ./hint { hint_for }
import ./marks { mark_toggled }
import ./samples { at }
import ./trial { ruled_out, supposed }
import ./work { Work }

pub fn after_hints(wall: WallId, hints: Int) -> Work {
  var work = Work(wall.level(), Attempt {})
  for _ in 0..hints {
    hint = hint_for(work) else panic("the hints ran out")
    work = Work(work.level, hint.followed(work))
  }

  work
}

// The work with a glance put at this row and column, counted from 1.
pub fn with_glance_at(work: Work, number: Int, row: Int, column: Int) -> Work {
  var attempt = copy work.attempt
  attempt.land(work.puzzle(), number, at(column - 1, row - 1))
  Work(work.level, attempt)
}

// The work that solves a wall.
pub fn answer_to(wall: WallId) -> Attempt {
  (puzzle, answer) = (wall.level().puzzle, wall.level().answer)
  Attempt {
    paint: answer.tiles.filter((spot, _) => not puzzle.given.has(spot)),
    landings: answer.places.filter(
      (number, _) => number > 0 and puzzle.glances[number].jump is none
    ),
  }
}

// Wall 9 after nine hints, with glance C in its true place. D is joined to C.
pub fn placed_c() -> Work { with_glance_at(after_hints(:exhibit(9), 9), 3, 4, 4) }

pub fn supposing(work: Work, number: Int) -> Work { Work(work.level, supposed(work, number)) }

pub fn ruling_out(work: Work, number: Int, row: Int, column: Int) -> Work {
  Work(work.level, ruled_out(supposing(with_glance_at(work, number, row, column), number)))
}

pub fn toggling(work: Work, number: Int) -> Work {
  Work(work.level, mark_toggled(work.puzzle(), work.attempt, number))
}
