// The wall as the player has it.
import ./focus { Focus }
import ./grid { Extent, Spot }
import ./scene { Face, Lattice, Point, Scene }
import ./work { Work }

const longest_side = 560.0
const margin = 22.0

pub fn wall_lattice(wall: Extent) -> Lattice {
  pitch = (longest_side - 2.0 * margin) / F64(max(wall.width, wall.height))
  Lattice { origin: Point { x: margin, y: margin }, pitch }
}

pub fn bare_wall(wall: Extent, face_at: fn(Spot) -> Face) -> Scene {
  lattice = wall_lattice(wall)
  tiled = lattice.block(Spot { x: 0, y: 0 }, wall)
  var scene = Scene { width: tiled.width + 2.0 * margin, height: tiled.height + 2.0 * margin }
  scene.add(:mortar, tiled.grown(12.0))
  for spot in wall.spots() { scene.add(:face(face_at(spot)), lattice.square(spot)) }
  scene
}

pub fn wall_scene(work: Work, focus: Focus) -> Scene {
  wall = work.puzzle().wall
  notes = work.loose_notes()
  var scene =
    bare_wall(wall, spot => notes.get(spot).map(note => Face.note(note)) else wall_face(work, spot))
  if focus.spot(work) is some(spot) { scene.add(:cursor, wall_lattice(wall).square(spot)) }
  scene
}

pub fn wall_face(work: Work, spot: Spot) -> Face {
  color = work.board.tiles.get(spot) else return :blank
  if work.puzzle().given.has(spot) { :given(color) } else { :tile(color) }
}
