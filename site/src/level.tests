import ./samples { at, sample, sample_answer, tiles }

test "the sample is accepted, with its answer" {
  expect Level.of(sample(), :glance)?.answer == sample_answer()
}

test "a puzzle with no true tiles is refused" {
  expect Level.of(Puzzle { ..sample(), given: Map() }, :lookahead) is none
}

test "a puzzle whose true tiles contradict its glances is refused" {
  expect Level.of(Puzzle { ..sample(), given: tiles("ryr bm.") }, :lookahead) is none
}

test "a tile that's only under the opening stare has to be given" {
  given = sample_answer().tiles.filter((spot, _) => spot.x >= 2)
  puzzle = Puzzle { ..sample(), given }
  expect puzzle.is_solved_by(deduce(puzzle, :glance))
  expect Level.of(puzzle, :glance) is none
}

test "a glance that leaves out a cell is refused, even if the wall is still settled" {
  var puzzle = Puzzle { ..sample(), given: tiles("rygc bm.r") }
  expect Level.of(puzzle, :glance) is not none
  puzzle.glances[each(1, 2)].seen.swap_remove(at(each(0, 1), each(0, 1)))
  expect Level.of(puzzle, :glance) is none
}

test "the sample is refused with a cell taken out of its last glance" {
  var puzzle = sample()
  puzzle.glances[2].seen.swap_remove(at(0, 0))
  expect puzzle.is_solved_by(deduce(puzzle, :glance))
  expect Level.of(puzzle, :glance) is none
}
