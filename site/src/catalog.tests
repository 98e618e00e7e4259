test "every exhibit's one answer is its picture" {
  number = each(1..=exhibits.size)
  exhibit = exhibits[number - 1]
  level = WallId.exhibit(ExhibitNumber(number)).level()
  expect level.answer.tiles == read_picture(exhibit.picture).tiles
  expect level.puzzle.glances[1..].count(it => it.jump is none) == exhibit.recipe.unknown_jumps
}

test "any seed gives a patchwork with most of its tiles to solve" (scale: Scale, seed: u32) {
  level = WallId.patchwork(scale, seed).level()
  expect level.answer.tiles == patchwork(extent_of(scale), seed).tiles
  expect level.puzzle.given.size * 2 < level.answer.tiles.size
}

test "a wall's key leads back to it" (id: WallId) { expect WallId.from_key(id.key()) == id }

test "other keys name no wall" {
  expect WallId.from_key(each("", "0", "13", "-1", "huge-1", "small-", "small-4294967296")) is none
}

fn fingerprint(wall: WallId) -> Int {
  level = wall.level()
  spots = level.answer.places.values() + level.puzzle.given.keys()
  numbers = spots.map(spot => spot.y * 12 + spot.x)
    + level.puzzle.glances.map(glance => if glance.jump is none { 1 } else { 0 })
  var hash = 0
  for number in numbers { hash = (hash * 151 + number) % 9973 }
  hash
}

// These numbers were recorded from the setter. If they change, so have the puzzles behind people's
// links and saved work.
test "a wall's address goes on naming the same puzzle" {
  expect List.filled_by(12, i => fingerprint(:exhibit(ExhibitNumber(i + 1))))
    == [6015, 8790, 4894, 8926, 8095, 6382, 3041, 8492, 292, 5783, 6321, 9284]
  expect Scale.all.map(scale => fingerprint(:patchwork(scale, 4711))) == [7175, 304, 2]
}
