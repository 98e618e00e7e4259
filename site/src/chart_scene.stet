// The mixing chart. It has a row for each tile that leaves a ghost, and a column for each tile
// that's seen through one.
import ./color { Color, opposite, tinted }
import ./deduce { Role }
import ./grid { Extent, Spot }
import ./scene { Area, Face, Lattice, Point, Scene }
import ./work { Mixture }

const pitch = 40.0
const tops = Lattice { origin: Point { x: 94.0, y: 22.0 }, pitch }
const sides = Lattice { origin: Point { x: 4.0, y: 72.0 }, pitch }
const body = Lattice { origin: Point { x: tops.origin.x, y: sides.origin.y }, pitch }

// The part of the chart that can tell the cursor's tile.
pub type Lit = nothing | row(Color) | column(Color)

pub fn lit_for(mixture: Mixture, role: Role) -> Lit {
  match role {
    :now if mixture.before is some(before) => :row(before)
    :before if mixture.now is some(now) => :column(now)
    else => :nothing
  }
}

// One of the lit entries: how the mixture would look if the cursor's tile had this color.
pub data Choice { key tile: Color, seen: Color }

pub fn Lit.choices(self) -> List<Choice> {
  match self {
    :nothing => []
    :row(before) => Color.all.map(tile => Choice { tile, seen: tinted(before, tile) })
    :column(now) => Color.all.map(tile => Choice { tile, seen: tinted(tile, now) })
  }
}

// The entry, and under it the tile from the chart's margin.
pub fn choice_scene(choice: Choice) -> Scene {
  var scene = Scene { width: 40.0, height: 64.0 }
  scene.add(:face(:seen(choice.seen)), Area { x: 0.0, y: 0.0, width: 40.0, height: 40.0 })
  scene.add(:face(:tile(choice.tile)), Area { x: 8.0, y: 40.0, width: 24.0, height: 24.0 })
  scene
}

pub fn chart_scene(lit: Lit) -> Scene {
  var scene = Scene { width: 378.0, height: 356.0 }
  scene.add(:caption("the tile you look at"), Area { x: 94.0, y: 0.0, width: 280.0, height: 20.0 })
  for (word, x, y) in [
    ("last", 4.0, 36.0), ("tile", 4.0, 51.0), ("its", 44.0, 36.0), ("ghost", 44.0, 51.0),
  ] {
    scene.add(:caption(word), Area { x, y, width: pitch, height: 20.0 })
  }

  for x, now in Color.all {
    add_entry(
      edit scene,
      :tile(now),
      tops.square(Spot { x, y: 0 }),
      lit is not :column(_) or lit == :column(now),
    )
  }

  for y, before in Color.all { add_row(edit scene, y, before, lit) }
  if band(lit) is some(area) { scene.add(:band, area) }
  scene
}

fn add_row(edit scene: Scene, y: Int, before: Color, lit: Lit) {
  is_bright = lit is not :row(_) or lit == :row(before)
  add_entry(edit scene, :tile(before), sides.square(Spot { x: 0, y }), is_bright)
  add_entry(edit scene, :ghost(opposite(before)), sides.square(Spot { x: 1, y }), is_bright)
  for x, now in Color.all {
    is_lit = lit == :nothing or lit == :row(before) or lit == :column(now)
    add_entry(edit scene, :seen(tinted(before, now)), body.square(Spot { x, y }), is_lit)
  }
}

fn add_entry(edit scene: Scene, face: Face, square: Area, is_bright: Bool) {
  scene.add(if is_bright { :face(face) } else { :faded(face) }, square.grown(-1.5))
}

fn band(lit: Lit) -> Area? {
  match lit {
    :nothing => none
    :row(before) => Area { ..sides.square(Spot { x: 0, y: Int(before) }), width: 370.0 }.grown(1.0)
    :column(now) => Area { ..tops.square(Spot { x: Int(now), y: 0 }), height: 330.0 }.grown(1.0)
  }
}

// The color that a click on the chart picks for a tile in this role. A click on a tile in the
// margin picks that tile.
pub fn picked_color(point: Point, role: Role) -> Color? {
  spot = body.spot_at(point)
  (row, column) = (Color.all.get(spot.y), Color.all.get(spot.x))
  match (row, column) {
    (some(before), some(now)) => if role == :now { now } else { before }
    (none, _) => if tops.spot_at(point).y == 0 { column } else { none }
    (_, none) => if sides.spot_at(point).x == 0 { row } else { none }
  }
}
