import ./catalog { ExhibitNumber, WallId }
import ./puzzle { Glance }
import ./samples { at, sample, tiles }

// The sample, with a third glance that's one tile left of the second.
fn chained() -> Puzzle {
  var puzzle = sample()
  puzzle.glances.push(Glance { jump: at(-1, 0), seen: tiles("bb mg") })
  puzzle
}

test "glances that follow from the start are placed from the outset" {
  expect Attempt {}.board(chained()).places == Map.of_pairs([(0, at(0, 0)), (1, at(2, 0))])
}

test "a run lands and lifts as one piece, by any of its glances" {
  var attempt = Attempt {}
  attempt.land(chained(), 3, at(1, 0))
  expect attempt.board(chained()).places.values()[2..] == [at(2, 0), at(1, 0)]
  attempt.lift(chained(), each(2, 3))
  expect attempt == Attempt {}
}

test "a run stops where its last glance meets the edge" {
  var attempt = Attempt {}
  attempt.land(chained(), 2, at(-5, 9))
  expect attempt.board(chained()).places.values()[2..] == [at(1, 0), at(0, 0)]
}

test "the first run can't be moved" {
  var attempt = Attempt {}
  attempt.land(chained(), 1, at(1, 0))
  expect attempt == Attempt {}
}

test "no landing puts a glance off the wall" (wall: ExhibitNumber, moves: List<(u8, i8, i8)>) {
  puzzle = WallId.exhibit(wall).level().puzzle
  var attempt = Attempt {}
  for (number, x, y) in moves {
    attempt.land(puzzle, Int(number) % puzzle.glances.size, at(x, y))
  }

  expect attempt.board(puzzle).places.all((_, place) => puzzle.room().has(place))
  expect attempt.suits(puzzle)
}

test "work from another wall doesn't suit this one" {
  stray = each(
    Attempt { paint: tiles("rrrrr") },
    Attempt { landings: Map.of_pairs([(2, at(0, 0))]) },
    Attempt { landings: Map.of_pairs([(2, at(Int.min_value(), 0))]) },
    Attempt { notes: Map.of_pairs([(Slot { number: 4, cell: at(0, 0) }, Color.red)]) },
  )

  expect not stray.suits(chained())
}
