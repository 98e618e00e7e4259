// The lemmas behind the claims on a glance's last place.
part of noting

proof fn a_placed_run_has_room(work: Work, number: Int) {
  spec puzzle = work.level.puzzle

  claim if work.board.places.get(number) is some(place) and leader(puzzle, number) > 0 {
    work.attempt.landings.get(leader(puzzle, number)) is some(anchor)
      and anchor.x + offset_in_run(puzzle, number).x == place.x
      and anchor.y + offset_in_run(puzzle, number).y == place.y
      and has_room_for_run(puzzle, leader(puzzle, number), anchor)
  }
}

proof fn placing_only_adds(work: Work, number: Int, moved: Work) {
  require can_be_placed(work, number) and identical(moved.level, work.level)
  require moved.attempt.differs_only_in(work.attempt, leader(work.level.puzzle, number))
  claim moved.board.includes(work.board)

  prove every other, at in work.board.places { moved.board.places.get(other) == at } by {
    prove leader(work.level.puzzle, other) != leader(work.level.puzzle, number)
  }
}

proof fn a_cross_stays(work: Work, number: Int, place: Spot, moved: Work, later: Work) {
  spec first = leader(work.level.puzzle, number)

  require is_elsewhere(work, number, place, later) and identical(moved.level, work.level)
  require moved.attempt.differs_only_in(work.attempt, first) and is_crossed(moved)
  require moved.attempt.landings.get(first) == later.attempt.landings.get(first)

  claim is_crossed(later)

  prove every other, at in moved.board.places { later.board.places.get(other) == at } by {
    prove leader(work.level.puzzle, other) == first or work.board.places.get(other) == at
  }

  prove every spot: Spot { moved.board.tiles.get(spot) == work.board.tiles.get(spot) }
  prove if not work.attempt.notes.is_empty() {
    (every other: Int {
      later.board.places.get(other) == moved.board.places.get(other)
    }) and (every spot: Spot { later.board.tiles.get(spot) == moved.board.tiles.get(spot) })
  }
}
