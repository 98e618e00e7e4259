import ./attempt { Attempt, Slot }
import ./catalog { WallId }
import ./focus { focus_on }
import ./scene { Shape }
import ./samples { at, landed, painted, sample_work }

// The tiles on which this shape's marks begin.
fn tiles_marked(scene: Scene, shape: Shape) -> List<Spot> {
  lattice = wall_lattice(Extent { width: 4, height: 2 })
  scene.marks.filter(mark => mark.shape == shape).map(mark => {
    lattice.spot_at(Point { x: mark.area.x + 1.0, y: mark.area.y + 1.0 })
  })
}

test "frames are where their glances are, and crosses are on the tiles that clash" {
  work = sample_work(landed(sample_work(painted()).with_tile(at(2, 1), :red), 1))
  scene = wall_scene(work, focus_on(work, 2))
  expect tiles_marked(scene, :frame(:solid)) == [at(1, 0)]
  expect tiles_marked(scene, :frame(:dashed)) == [at(2, 0)]
  expect scene.marks.map(mark => mark.shape).filter(shape => shape is :tag(_, _))
    == [:tag("A", :dashed), :tag("B", :solid)]

  // The wrong tile is in two mixtures: it's seen in one, and leaves the ghost in the other.
  expect tiles_marked(scene, :cross) == [at(1, 1), at(2, 1)]
  expect tiles_marked(scene, :cursor) == [at(2, 1)]
}

test "pinned tiles, painted tiles and notes all look different" {
  noted = sample_work().with_slot(Slot { number: 2, cell: at(1, 1) }, :red)
  work = sample_work(landed(sample_work(noted).with_tile(at(3, 1), :red), 1))
  scene = wall_scene(work, focus_on(work, 1))
  expect tiles_marked(scene, :face(:given(:red))) == [at(0, 0)]
  expect tiles_marked(scene, :face(:tile(:red))) == [at(3, 1)]
  expect tiles_marked(scene, :face(:note(:red))) == [at(2, 1)]
}

test "a glance with no place has no frame" {
  scene = wall_scene(sample_work(), focus_on(sample_work(), 2))
  expect tiles_marked(scene, :frame(:solid)).is_empty() and tiles_marked(scene, :cursor).is_empty()
}

// This patchwork's glance E is one tile below D, and is the only one over the last corner.
test "the rest of a run is framed too, and shows its crosses" {
  level = WallId.patchwork(:small, 4711).level()
  var attempt = Attempt { paint: level.answer.tiles }
  attempt.land(level.puzzle, 4, at(2, 1))
  work = Work(level, Work(level, attempt).with_tile(at(3, 3), :red))
  scene = wall_scene(work, focus_on(work, 4))
  expect tiles_marked(scene, :frame(:solid)) == [at(2, 1)]
  expect tiles_marked(scene, :frame(:thin)) == [at(2, 2)]
  expect tiles_marked(scene, :cross) == [at(3, 3)]
}
