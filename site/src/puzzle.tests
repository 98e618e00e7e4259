import ./samples { at, sample, sample_answer, tiles }

test "the true wall and path solve the puzzle" { expect sample().is_solved_by(sample_answer()) }

test "one wrong tile is a clash" {
  var board = sample_answer()
  spot = at(each(0..4), each(0..2))
  board.tiles[spot] = mix(board.tiles[spot], each(Color.red, Color.blue))
  expect sample().has_clash(board) and not sample().is_solved_by(board)
}

test "a blank is no clash, but it's no solution either" {
  var board = sample_answer()
  if each(true, false) { board.tiles.swap_remove(at(3, 1)) } else { board.places.swap_remove(2) }
  expect not sample().has_clash(board) and not sample().is_solved_by(board)
}

test "a glance has to follow its jump, and stay on the wall" {
  var board = sample().opening()
  (number, place) = each((1, at(1, 0)), (2, at(3, 0)), (2, at(0, -1)))
  board.places[number] = place
  expect sample().has_clash(board)
}

test "only the true tiles rule out a wholesale shift" {
  shifted = Board { ..sample_answer(), tiles: tiles("gby. mcrg") }
  expect not sample().has_clash(shifted)
  expect not sample().is_solved_by(shifted)
  expect Puzzle { ..sample(), given: Map() }.is_solved_by(shifted)
}
