// Makes a puzzle from a wall. Nothing here has to be trusted, since `Level.of` has the last word.
import random { Rng }
import ./color { Color, tinted }
import ./deduce { Depth, deduce }
import ./grid { Extent, Spot }
import ./level { Level }
import ./mosaic { Mosaic }
import ./puzzle { Glance, Puzzle }

// `extra_glances` come on top of those that it takes to cover the wall. With `shows_start`, all the
// tiles under the opening stare are given. With `stalls_without_notes`, only a draft that does so
// is accepted.
pub data Recipe {
  view: Extent,
  unknown_jumps: Size = 0,
  extra_glances: Size = 0,
  depth: Depth = :glance,
  shows_start: Bool = false,
  stalls_without_notes: Bool = false,
  drafts_to_compare: Size = 4,
}

// The same arguments always give the same level. Of a few drafts, it's the one that gives away the
// fewest tiles.
pub fn set_level(mosaic: Mosaic, recipe: Recipe, seed: Int) -> Level {
  claim if recipe.stalls_without_notes { stalls_without_notes(result.puzzle) }

  var rng = random.new(seed), drafts = List<Level>()
  for _ in 0..1000 {
    if draft(mosaic, recipe, edit rng) is some(level) { drafts.push(level) }
    if drafts.size == recipe.drafts_to_compare { break }
  }

  drafts.min_by(level => level.puzzle.given.size) else panic("this wall doesn't suit its recipe")
}

fn draft(mosaic: Mosaic, recipe: Recipe, edit rng: Rng) -> Level? {
  claim if recipe.stalls_without_notes and result is some(level) {
    stalls_without_notes(level.puzzle)
  }

  path = wander(mosaic.extent, recipe, edit rng)
  var puzzle = observe(mosaic, recipe.view, path)

  // The first jump is always given, so that there's somewhere to begin.
  later = puzzle.seen_glances().filter(number => number > 1)
  for number in rng.sample(later, recipe.unknown_jumps) { puzzle.glances[number].jump = none }

  if recipe.shows_start {
    puzzle.given = mosaic.tiles.filter((spot, _) => recipe.view.has(spot.minus(puzzle.start)))
  }

  added = try give_enough(edit puzzle, mosaic, recipe.depth, edit rng)
  take_back_spares(edit puzzle, added, recipe.depth)
  if recipe.stalls_without_notes and not stalls_without_notes(puzzle) { return none }
  Level.of(puzzle, recipe.depth)
}

// Whether a player gets stuck who takes no notes, and never reads on from a supposed place. Notes
// may yet be enough, as they are on hard-0. The puzzles behind the addresses depend on this test,
// so the harder one, `noting.needs_reading_on`, is left to `catalog.deal`.
pub fn stalls_without_notes(puzzle: Puzzle) -> Bool {
  not puzzle.is_filled(deduce(puzzle, :glance))
}

// A start, and then glances that cover the wall between them. No two are in the same place, except
// that the eye may come back to its start.
fn wander(wall: Extent, recipe: Recipe, edit rng: Rng) -> List<Spot> {
  var unused = wall.room_for(recipe.view).spots(), unseen = wall.spots(), path = List<Spot>()
  rng.shuffle(edit unused)
  while unused.max_by(place => unseen.count(spot => recipe.view.has(spot.minus(place))))
        is some(best)
      and not unseen.is_empty() {
    place = copy best
    path.push(place)
    unused.retain(other => other != place)
    unseen.retain(spot => not recipe.view.has(spot.minus(place)))
  }

  path.extend(rng.sample(unused, recipe.extra_glances))
  rng.shuffle(edit path)
  starts = wall.room_for(recipe.view).spots().filter(place => place != path[0])
  path.insert(0, rng.choice(starts) else panic("the view has no room to move"))
  path
}

// What an eye sees along this path, with every jump given and no true tiles.
fn observe(mosaic: Mosaic, view: Extent, path: [Spot]) -> Puzzle {
  var glances: List<Glance> = [Glance { jump: none, seen: Map() }]
  for number in 1..path.size {
    (previous, place) = (path[number - 1], path[number])
    seen = Map.of(view.spots(), cell => {
      (cell, tinted(mosaic.tiles[previous.plus(cell)], mosaic.tiles[place.plus(cell)]))
    })

    glances.push(Glance { jump: place.minus(previous), seen })
  }

  Puzzle { wall: mosaic.extent, view, start: path[0], glances, given: Map() }
}

// Gives away tiles until the puzzle can be deduced, and returns which. It's none if even the whole
// wall would leave a glance with two places.
fn give_enough(edit puzzle: Puzzle, mosaic: Mosaic, depth: Depth, edit rng: Rng) -> List<Spot>? {
  var added = List<Spot>()
  loop {
    board = deduce(puzzle, depth)
    if puzzle.is_filled(board) { return added }
    spot = try rng.choice(puzzle.wall.spots().filter(spot => not board.tiles.has(spot)))
    puzzle.given[spot] = mosaic.tiles[spot]
    added.push(spot)
  }
}

// A later gift can make an earlier one needless.
fn take_back_spares(edit puzzle: Puzzle, gifts: [Spot], depth: Depth) {
  for spot in gifts {
    leaner = Puzzle { ..puzzle, given: puzzle.given.filter((other, _) => other != spot) }
    if leaner.is_filled(deduce(leaner, depth)) { puzzle = leaner }
  }
}
