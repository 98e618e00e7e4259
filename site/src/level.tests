import ./samples { at, sample, sample_answer, tiles }

test "the sample is accepted, with its answer" {
  expect Level.of(sample(), :glance)?.answer == sample_answer()
}

test "a puzzle with no true tiles is refused" {
  expect Level.of(Puzzle { ..sample(), given: Map() }, :lookahead) is none
}

test "a puzzle whose true tiles contradict its glances is refused" {
  expect Level.of(Puzzle { ..sample(), given: tiles("ryr bm.") }, :lookahead) is none
}

test "a tile that's only under the opening stare has to be given" {
  given = sample_answer().tiles.filter((spot, _) => spot.x >= 2)
  puzzle = Puzzle { ..sample(), given }
  expect puzzle.is_solved_by(deduce(puzzle, :glance))
  expect Level.of(puzzle, :glance) is none
}
