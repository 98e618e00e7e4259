import ./focus { focus_on }
import ./grid { Spot }
import ./scene { Shape }
import ./samples { at, sample_work }

fn cells_with(scene: Scene, shape: Shape) -> List<Spot> {
  scene.layers
    .filter(layer => layer.shape == shape)
    .map(layer => patch_lattice.spot_at(layer.area.middle()))
}

test "a right tile gets a tick, a wrong one a cross, and a blank neither" {
  half_done = sample_work(sample_work().with_tile(at(3, 0), :cyan))
  work = sample_work(half_done.with_tile(at(2, 1), :red))
  focus = focus_on(work, 1)
  expect cells_with(judged_scene(work, focus), :tick) == [at(1, 0)]
  expect cells_with(judged_scene(work, focus), :cross) == [at(0, 1)]
  expect cells_with(tiles_scene(work, focus, :now), :cursor) == [at(0, 1)]
  expect cells_with(tiles_scene(work, focus, :before), :partner) == [at(0, 1)]
}

test "the bench tells pinned tiles from painted ones, as the wall does" {
  work = sample_work(sample_work().with_tile(at(2, 0), :red))
  expect cells_with(tiles_scene(work, focus_on(work, 1), :before), :face(:given(:red)))
    == [at(0, 0)]
  expect cells_with(tiles_scene(work, focus_on(work, 1), :now), :face(:tile(:red))) == [at(0, 0)]
}
