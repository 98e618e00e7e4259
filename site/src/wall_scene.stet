// The wall as the player has it.
import ./attempt { run_of }
import ./focus { Focus }
import ./grid { Extent, Spot }
import ./marks { marked_places }
import ./scene { Area, Face, Lattice, Line, Point, Scene }
import ./words { glance_letter }
import ./work { Work }

const longest_side = 560.0
const margin = 22.0

pub fn wall_lattice(wall: Extent) -> Lattice {
  pitch = (longest_side - 2.0 * margin) / F64(max(wall.width, wall.height))
  Lattice { origin: Point { x: margin, y: margin }, pitch }
}

pub fn bare_wall(wall: Extent, face_at: fn(Spot) -> Face) -> Scene {
  lattice = wall_lattice(wall)
  tiled = lattice.block(Spot { x: 0, y: 0 }, wall)
  var scene = Scene { width: tiled.width + 2.0 * margin, height: tiled.height + 2.0 * margin }
  scene.add(:mortar, tiled.grown(12.0))
  for spot in wall.spots() { scene.add(:face(face_at(spot)), lattice.square(spot)) }
  scene
}

pub fn wall_scene(work: Work, focus: Focus) -> Scene {
  wall = work.puzzle().wall
  notes = work.loose_notes()
  var scene =
    bare_wall(wall, spot => notes.get(spot).map(note => Face.note(note)) else wall_face(work, spot))
  run = run_of(work.puzzle(), focus.number)
  moving: List<Int> = if run.is_fixed() { [focus.number] } else { run.offsets.keys() }
  others = moving.filter(number => number != focus.number and number != focus.number - 1)
  frames = others.map(number => (number, Line.thin))
    + [(focus.number - 1, Line.dashed), (focus.number, Line.solid)]
  for (number, line) in frames {
    scene.add(:frame(line), frame_of(work, number) else continue)
  }

  if focus.spot(work) is some(spot) {
    scene.add(:cursor, wall_lattice(wall).square(spot).grown(-4.0))
  }

  for (number, line) in frames {
    add_tag(edit scene, frame_of(work, number) else continue, number, line)
  }

  for place in marked_places(work, focus.number) {
    scene.add(:mark, wall_lattice(wall).square(place).grown(-2.0).corner(26.0))
  }

  for number in moving { add_crosses(edit scene, work, number) }
  scene
}

fn frame_of(work: Work, number: Int) -> Area? {
  wall_lattice(work.puzzle().wall).block(try work.board.places.get(number), work.puzzle().view)
}

// Any tile may have a mark in its top left corner, and a cross in its bottom right. Each kind of
// frame has its tag in a different place between those, so that they all show when frames meet.
fn add_tag(edit scene: Scene, frame: Area, number: Int, line: Line) {
  name = glance_letter(number)
  width = (if line == :thin { 8.0 } else { 16.0 }) + 11.0 * F64(name.size)
  (x, y) = match line {
    :solid => (frame.x + 6.0, frame.y - 21.0)
    :dashed => (frame.x + frame.width - width - 6.0, frame.y - 1.0)
    :thin => (frame.x - 21.0, frame.y + 20.0)
  }

  scene.add(:tag(name, line), Area { x, y, width, height: 19.0 })
}

fn add_crosses(edit scene: Scene, work: Work, number: Int) {
  lattice = wall_lattice(work.puzzle().wall)
  for slot in work.slots(number) {
    if work.mixture(slot).verdict() == :clashes and work.spot_of(slot) is some(spot) {
      scene.add(:cross, lattice.square(spot).grown(-6.0).badge(28.0))
    }
  }
}

pub fn wall_face(work: Work, spot: Spot) -> Face {
  color = work.board.tiles.get(spot) else return :blank
  if work.puzzle().given.has(spot) { return :given(color) }
  if work.is_tentative(spot) { :tentative(color) } else { :tile(color) }
}
