import ./attempt { Attempt, Mark, Slot }
import ./catalog { WallId }
import ./color { Color }
import ./focus { focus_on }
import ./samples { at, landed, painted, sample_work }
import ./scene { Layer, Shape }
import ./scribbles { Scribble, scribbled }

// The tiles on which this shape's layers begin.
fn tiles_with(scene: Scene, shape: Shape) -> List<Spot> {
  lattice = wall_lattice(Extent { width: 4, height: 2 })
  scene.layers.filter(layer => layer.shape == shape).map(layer => {
    lattice.spot_at(Point { x: layer.area.x + 1.0, y: layer.area.y + 1.0 })
  })
}

test "frames are where their glances are, and crosses are on the tiles that clash" {
  work = sample_work(landed(sample_work(painted()).with_tile(at(2, 1), :red), 1))
  scene = wall_scene(work, focus_on(work, 2))
  expect tiles_with(scene, :frame(:solid)) == [at(1, 0)]
  expect tiles_with(scene, :frame(:dashed)) == [at(2, 0)]
  expect scene.layers.map(layer => layer.shape).filter(shape => shape is :tag(_, _))
    == [:tag("A", :dashed), :tag("B", :solid)]

  // The wrong tile is in two mixtures: it's seen in one, and leaves the ghost in the other.
  expect tiles_with(scene, :cross) == [at(1, 1), at(2, 1)]
  expect tiles_with(scene, :cursor) == [at(2, 1)]
}

test "pinned tiles, painted tiles and notes all look different" {
  noted = sample_work().with_slot(Slot { number: 2, cell: at(1, 1) }, :red)
  work = sample_work(landed(sample_work(noted).with_tile(at(3, 1), :red), 1))
  scene = wall_scene(work, focus_on(work, 1))
  expect tiles_with(scene, :face(:given(:red))) == [at(0, 0)]
  expect tiles_with(scene, :face(:tile(:red))) == [at(3, 1)]
  expect tiles_with(scene, :face(:note(:red))) == [at(2, 1)]
}

test "a glance with no place has no frame" {
  scene = wall_scene(sample_work(), focus_on(sample_work(), 2))
  expect tiles_with(scene, :frame(:solid)).is_empty() and tiles_with(scene, :cursor).is_empty()
}

// This patchwork's glance E is one tile below D, and is the only one over the last corner.
test "the rest of a run is framed too, and shows its crosses" {
  level = WallId.patchwork(:small, 4711).level()
  var attempt = Attempt { paint: level.answer.tiles }
  attempt.land(level.puzzle, 4, at(2, 1))
  work = Work(level, Work(level, attempt).with_tile(at(3, 3), :red))
  scene = wall_scene(work, focus_on(work, 4))
  expect tiles_with(scene, :frame(:solid)) == [at(2, 1)]
  expect tiles_with(scene, :frame(:thin)) == [at(2, 2)]
  expect tiles_with(scene, :cross) == [at(3, 3)]
}

// All that a sign's ink can reach. A mark's corner reaches beyond its ring.
fn inked(sign: Layer) -> Area {
  area = sign.area
  if sign.shape != :mark { return area }
  (x, y, side) = (area.x - 0.11 * area.width, area.y - 0.11 * area.width, 1.47 * area.width)
  Area { x, y, width: side, height: side }
}

fn are_apart(a: Area, b: Area) -> Bool {
  a.x + a.width <= b.x or b.x + b.width <= a.x or a.y + a.height <= b.y or b.y + b.height <= a.y
}

// Every place is marked, and a wall that's all red has crosses nearly everywhere.
test "no letter, mark or cross covers another or leaves the picture, wherever the glances are" (
  wall: WallId,
  scribbles: List<Scribble>,
) {
  level = wall.level()
  puzzle = level.puzzle
  var attempt = Attempt { paint: Map.of(puzzle.wall.spots(), spot => (spot, Color.red)) }
  for number in puzzle.seen_glances() {
    for place in puzzle.room().spots() + [level.answer.places[number]] {
      attempt.land(puzzle, number, place)
      mark = Mark { first: number, place: attempt.landings.get(number) else continue }
      if not attempt.marks.has(mark) { attempt.marks.push(mark) }
    }
  }

  var work = Work(level, attempt)
  for scribble in scribbles { work = Work(level, scribbled(work, scribble)) }
  for number in puzzle.seen_glances() {
    scene = wall_scene(work, focus_on(work, number))
    signs = scene.layers.filter(layer => layer.shape is :tag(_, _) | :mark | :cross)
    for i, sign in signs {
      area = inked(sign)
      expect 0.0 <= area.x <= scene.width - area.width
        and 0.0 <= area.y <= scene.height - area.height

      // A tile that clashes in two glances gets the same cross twice.
      for other in signs[..i] { expect other == sign or are_apart(inked(other), area) }
    }
  }
}
