import ./color { Color }
import ./scene { Face }
import ./samples { at, sample_work }

test "the eye carries the ghost of the tiles that it left" {
  scene = solved_scene(sample_work().level, Beat { number: 1, progress: 0.2 })
  ghosts =
    scene.layers.filter_map(layer => if layer.shape is :face(:ghost(color)) { color } else { none })
  expect ghosts == [Color.cyan, Color.blue, Color.yellow, Color.green]
}

// The faces that are over the wall's eight tiles, each with the tile that it's on.
fn under_the_eye(beat: Beat) -> List<(Face, Spot)> {
  level = sample_work().level
  faces = solved_scene(level, beat).layers.filter_map(layer => {
    :face(face) = layer.shape else return none
    (face, wall_lattice(level.puzzle.wall).spot_at(layer.area.middle()))
  })

  faces[8..]
}

test "a later glance sets off from the one before, and shows what was seen where it lands" {
  expect under_the_eye(Beat { number: 2, progress: 0.0 }) == [
    (:ghost(:magenta), at(2, 0)), (:ghost(:red), at(3, 0)), (:ghost(:gray), at(2, 1)),
    (:ghost(:cyan), at(3, 1)),
  ]
  expect under_the_eye(Beat { number: 2, progress: 0.9 }) == [
    (:seen(:red), at(1, 0)), (:seen(:yellow), at(2, 0)), (:seen(:magenta), at(1, 1)),
    (:seen(:cyan), at(2, 1)),
  ]
}
