// The lemmas behind the claims on hints.
part of hint

proof fn clashes_elsewhere_show(work: Work, number: Int, place: Spot) {
  claim if clashes_elsewhere(work.level.puzzle, work.board, number, place) {
    has_cross_elsewhere(work, number, place)
  }

  prove every moved: Work {
    if moved.level.puzzle.has_clash(moved.board) {
      any crossed in 1..moved.level.puzzle.glances.size { moved.has_cross(crossed) }
    }
  } by {
    a_clash_shows_a_cross(moved)
  }
}

proof fn lifting_a_wrong_run(work: Work, number: Int, lifted: Attempt) {
  spec puzzle = work.level.puzzle
  spec first = leader(puzzle, number)

  require is_truthful(:wrong_place(number), work)
  require lifted.differs_only_in(work.attempt, first) and not lifted.landings.has(first)

  claim every next: Board {
    if lifted.gives(puzzle, next) { not next.places.has(number) and does_no_harm(work, next) }
  } by {
    runs_are_rigid(puzzle, work.level.answer, number)
    prove first > 0
    prove every other in 0..puzzle.glances.size { is_placed_no_worse(work, next, other) } by {
      runs_are_rigid(puzzle, work.level.answer, other)
    }
  }
}

proof fn the_answer_has_room(work: Work, number: Int) {
  spec puzzle = work.level.puzzle
  spec places = work.level.answer.places

  require 0 <= number < puzzle.glances.size

  claim places.get(leader(puzzle, number)) is some(anchor)
    and has_room_for_run(puzzle, leader(puzzle, number), anchor)
    and places.get(number) is some(place)
    and place.x == anchor.x + offset_in_run(puzzle, number).x
    and place.y == anchor.y + offset_in_run(puzzle, number).y

  runs_are_rigid(puzzle, work.level.answer, number)
}

proof fn landing_a_run_rightly(work: Work, number: Int, landed: Attempt) {
  spec puzzle = work.level.puzzle
  spec answer = work.level.answer
  spec first = leader(puzzle, number)

  require 0 <= number < puzzle.glances.size and not work.board.places.has(number)
  require landed.differs_only_in(work.attempt, first)
  require landed.landings.get(first) == answer.places.get(first)

  claim every next: Board {
    if landed.gives(puzzle, next) {
      next.places.get(number) == answer.places.get(number) and does_no_harm(work, next)
    }
  } by {
    runs_are_rigid(puzzle, answer, number)
    prove every other in 0..puzzle.glances.size { is_placed_no_worse(work, next, other) } by {
      runs_are_rigid(puzzle, answer, other)
    }
  }
}

spec fn is_placed_no_worse(work: Work, next: Board, number: Int) -> Bool {
  truth = work.level.answer.places.get(number)
  is_no_worse(work.board.places.get(number), next.places.get(number), truth)
}
