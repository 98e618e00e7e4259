// A picture as plain data. The page works these out from its state, and art.stet paints them.
import ./color { Color }
import ./grid { Extent, Spot }

pub data Point { x: F64, y: F64 }
pub data Area { x: F64, y: F64, width: F64, height: F64 }

pub fn Area.grown(self, by: F64) -> Area {
  Area { x: @x - by, y: @y - by, width: @width + 2.0 * by, height: @height + 2.0 * by }
}

pub fn Area.middle(self) -> Point { Point { x: @x + @width / 2.0, y: @y + @height / 2.0 } }

// A small square in the bottom right corner.
pub fn Area.badge(self, side: F64) -> Area {
  Area { x: @x + @width - side, y: @y + @height - side, width: side, height: side }
}

// A small square in the top left corner.
pub fn Area.corner(self, side: F64) -> Area { Area { ..self, width: side, height: side } }

// A true tile is a glazed square, a ghost is a glow, and what's seen is a disc.
pub type Face =
  | blank
  | tile(Color)
  | given(Color)
  | tentative(Color)
  | note(Color)
  | ghost(Color)
  | seen(Color)

// The chosen glance's frame is solid, the one before it is dashed, and those that move with it are
// thin.
pub type Line = solid | dashed | thin

pub type Shape =
  | face(Face)
  | faded(Face)
  | mortar
  | cursor
  | partner
  | band
  | tick
  | cross
  | mark
  | frame(Line)
  | tag(Text, Line)
  | caption(Text)
  | paper
  | flat(Color?)
  | dot

pub data Layer { shape: Shape, area: Area }

// A scene's units are about a pixel when it's shown at its largest. Later layers cover earlier
// ones.
pub data Scene { width: F64, height: F64, layers: List<Layer> = [] }

pub fn Scene.add(edit self, shape: Shape, area: Area) { @layers.push(Layer { shape, area }) }

// Equal squares in rows and columns, from `origin`.
pub data Lattice { origin: Point, pitch: F64 }

pub fn Lattice.square(self, spot: Spot) -> Area { @block(spot, Extent { width: 1, height: 1 }) }

pub fn Lattice.block(self, corner: Spot, extent: Extent) -> Area {
  Area {
    x: @origin.x + F64(corner.x) * @pitch,
    y: @origin.y + F64(corner.y) * @pitch,
    width: F64(extent.width) * @pitch,
    height: F64(extent.height) * @pitch,
  }
}

pub fn Lattice.spot_at(self, point: Point) -> Spot {
  Spot {
    x: ((point.x - @origin.x) / @pitch).floor().to_int_clamped(-99, 99),
    y: ((point.y - @origin.y) / @pitch).floor().to_int_clamped(-99, 99),
  }
}

pub const patch_lattice = Lattice { origin: Point { x: 0.0, y: 0.0 }, pitch: 44.0 }

// A few faces in a block, such as a glance, a ghost or a thumbnail.
pub fn patch(extent: Extent, face_at: fn(Spot) -> Face) -> Scene {
  whole = patch_lattice.block(Spot { x: 0, y: 0 }, extent)
  var scene = Scene { width: whole.width, height: whole.height }
  for spot in extent.spots() { scene.add(:face(face_at(spot)), patch_lattice.square(spot)) }
  scene
}

pub fn swatch(face: Face) -> Scene { patch(Extent { width: 1, height: 1 }, _ => face) }
