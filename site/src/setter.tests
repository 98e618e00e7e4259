import ./color { mix }
import ./mosaic { read_picture }

const square = Extent { width: 2, height: 2 }

test "a level's answer is the wall that it was set from" (seed: u32, hidden: u8, depth: Depth) {
  mosaic = read_picture("rygc bm.r ggyb c.mr")
  recipe = Recipe { view: square, unknown_jumps: hidden % 3, extra_glances: 1, depth }
  level = set_level(mosaic, recipe, seed)
  expect level.answer.tiles == mosaic.tiles
  expect level.puzzle.glances[1..].count(glance => glance.jump is none) == hidden % 3
  expect level.puzzle.glances[1].jump is not none
  expect 1 <= level.puzzle.given.size < 12
}

test "a seed always gives the same puzzle" {
  mosaic = read_picture("rygc bm.r ggyb c.mr")
  recipe = Recipe { view: square, unknown_jumps: 2 }
  expect set_level(mosaic, recipe, 7).puzzle == set_level(mosaic, recipe, 7).puzzle
  expect set_level(mosaic, recipe, 7).puzzle != set_level(mosaic, recipe, 8).puzzle
}

// This shares nothing with the deduction. It tries all 2,401 walls with all 4 landing places.
test "trying every wall and path finds just one solution" {
  recipe = Recipe { view: Extent { width: 1, height: 1 }, unknown_jumps: 1 }
  level = set_level(read_picture("ry g."), recipe, each(0..3))
  puzzle = level.puzzle
  var solutions = 0
  for code in 0..7.pow(4) {
    wall =
      Map.of(puzzle.wall.spots(), spot => (spot, Color.all[code / 7.pow(spot.y * 2 + spot.x) % 7]))
    if puzzle.given.any((spot, color) => wall[spot] != color) { continue }
    solutions += puzzle.wall.spots().count(landing => looks_right(puzzle, wall, landing))
  }

  expect solutions == 1
}

fn looks_right(puzzle: Puzzle, wall: Map<Spot, Color>, landing: Spot) -> Bool {
  var eye = puzzle.start
  for glance in puzzle.glances[1..] {
    next = if glance.jump is some(jump) { eye.plus(jump) } else { landing }
    tile = wall.get(next) else return false
    if mix(glance.seen.value_at(0), wall[eye]) != tile { return false }
    eye = next
  }

  true
}
