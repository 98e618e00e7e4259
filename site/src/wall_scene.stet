// The wall as the player has it.
import ./focus { Focus }
import ./grid { Extent, Spot }
import ./scene { Area, Face, Lattice, Line, Point, Scene }
import ./words { glance_letter }
import ./work { Work }

const longest_side = 560.0
const margin = 22.0

pub fn wall_lattice(wall: Extent) -> Lattice {
  pitch = (longest_side - 2.0 * margin) / F64(max(wall.width, wall.height))
  Lattice { origin: Point { x: margin, y: margin }, pitch }
}

pub fn bare_wall(wall: Extent, face_at: fn(Spot) -> Face) -> Scene {
  lattice = wall_lattice(wall)
  tiled = lattice.block(Spot { x: 0, y: 0 }, wall)
  var scene = Scene { width: tiled.width + 2.0 * margin, height: tiled.height + 2.0 * margin }
  scene.add(:mortar, tiled.grown(12.0))
  for spot in wall.spots() { scene.add(:face(face_at(spot)), lattice.square(spot)) }
  scene
}

pub fn wall_scene(work: Work, focus: Focus) -> Scene {
  wall = work.puzzle().wall
  notes = work.loose_notes()
  var scene =
    bare_wall(wall, spot => notes.get(spot).map(note => Face.note(note)) else wall_face(work, spot))
  add_frames(edit scene, work, focus.number)
  if focus.spot(work) is some(spot) {
    scene.add(:cursor, wall_lattice(wall).square(spot).grown(-4.0))
  }

  add_crosses(edit scene, work, focus.number)
  scene
}

fn add_frames(edit scene: Scene, work: Work, number: Int) {
  if frame_of(work, number - 1) is some(area) { add_frame(edit scene, area, number - 1, :dashed) }
  if frame_of(work, number) is some(area) { add_frame(edit scene, area, number, :solid) }
}

fn frame_of(work: Work, number: Int) -> Area? {
  wall_lattice(work.puzzle().wall).block(try work.board.places.get(number), work.puzzle().view)
}

// The two kinds of frame have their tags at different corners, so that both show when they meet.
pub fn add_frame(edit scene: Scene, area: Area, number: Int, line: Line) {
  name = glance_letter(number)
  width = 16.0 + 11.0 * F64(name.size)
  x = if line == :solid { area.x + 14.0 } else { area.x + area.width - width - 14.0 }
  scene.add(:frame(line), area)
  scene.add(:tag(name, line), Area { x, y: area.y - 17.0, width, height: 26.0 })
}

fn add_crosses(edit scene: Scene, work: Work, number: Int) {
  lattice = wall_lattice(work.puzzle().wall)
  for slot in work.slots(number) {
    if work.mixture(slot).verdict() == :clashes and work.spot_of(slot) is some(spot) {
      scene.add(:cross, lattice.square(spot).grown(-6.0).badge(28.0))
    }
  }
}

pub fn wall_face(work: Work, spot: Spot) -> Face {
  color = work.board.tiles.get(spot) else return :blank
  if work.puzzle().given.has(spot) { :given(color) } else { :tile(color) }
}
