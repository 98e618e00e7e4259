test "every exhibit's one answer is its picture" {
  number = each(1..=exhibits.size)
  exhibit = exhibits[number - 1]
  level = WallId.exhibit(ExhibitNumber(number)).level()
  expect level.answer.tiles == read_picture(exhibit.picture).tiles
  expect level.puzzle.glances[1..].count(it => it.jump is none) == exhibit.recipe.unknown_jumps
}

test "any seed gives a patchwork with most of its tiles to solve" (scale: Scale, seed: u32) {
  level = WallId.patchwork(scale, seed).level()
  expect level.answer.tiles == patchwork(extent_of(scale), seed).tiles
  expect level.puzzle.given.size * 2 < level.answer.tiles.size
}

test "a wall's key leads back to it" (id: WallId) { expect WallId.from_key(id.key()) == id }

test "other keys name no wall" {
  expect WallId.from_key(each("", "0", "13", "-1", "huge-1", "small-", "small-4294967296")) is none
}
