import ./color { Color }
import ./samples { sample_work }

test "the eye carries the ghost of the tiles that it left" {
  scene = solved_scene(sample_work().level, Beat { number: 1, progress: 0.2 })
  ghosts =
    scene.marks.filter_map(mark => if mark.shape is :face(:ghost(color)) { color } else { none })
  expect ghosts == [Color.cyan, Color.blue, Color.yellow, Color.green]
}
