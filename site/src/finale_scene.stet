// Pictures of a solved wall.
import ./color { opposite }
import ./grid { Spot }
import ./level { Level }
import ./scene { Area, Lattice, Point, Scene }
import ./wall_scene { bare_wall, wall_lattice }

// The part of a glance's turn that the eye spends in the air.
const flight = 0.45

// A moment in the replay, where `progress` goes from 0 to 1 through one glance's turn.
pub data Beat { number: Int, progress: F64 }

// The true wall. During a replay the eye flies over it with a ghost, and lands to show the mixture.
pub fn solved_scene(level: Level, beat: Beat?) -> Scene {
  (puzzle, answer) = (level.puzzle, level.answer)
  var scene = bare_wall(puzzle.wall, spot => :tile(answer.tiles[spot]))
  Beat { number, progress } = beat else return scene

  eye = eye_lattice(level, number, min(progress / flight, 1.0))
  frame = eye.block(Spot { x: 0, y: 0 }, puzzle.view)
  if progress >= flight { scene.add(:mortar, frame) }
  for cell, seen in puzzle.glances[number].seen {
    ghost = opposite(answer.tiles[answer.places[number - 1].plus(cell)])
    scene.add(:face(if progress < flight { :ghost(ghost) } else { :seen(seen) }), eye.square(cell))
  }

  scene.add(:frame(:solid), frame)
  scene
}

// The eye's cells, when it's `fraction` of the way through its jump.
fn eye_lattice(level: Level, number: Int, fraction: F64) -> Lattice {
  wall = wall_lattice(level.puzzle.wall)
  from = wall.square(level.answer.places[number - 1])
  to = wall.square(level.answer.places[number])
  eased = fraction * fraction * (3.0 - 2.0 * fraction)
  Lattice {
    ..wall,
    origin: Point { x: from.x + (to.x - from.x) * eased, y: from.y + (to.y - from.y) * eased },
  }
}

// The wall's opposite colors, with a dot to stare at. The grid stays when the colors go, since an
// afterimage is much stronger inside outlines.
pub fn stare_scene(level: Level, is_blank: Bool = false) -> Scene {
  wall = level.puzzle.wall
  lattice = Lattice {
    origin: Point { x: 48.0, y: 48.0 },
    pitch: 384.0 / F64(max(wall.width, wall.height)),
  }

  whole = lattice.block(Spot { x: 0, y: 0 }, wall).grown(48.0)
  var scene = Scene { width: whole.width, height: whole.height }
  scene.add(:paper, whole)
  for spot, color in level.answer.tiles {
    scene.add(:flat(if is_blank { none } else { opposite(color) }), lattice.square(spot))
  }

  scene.add(
    :dot,
    Area { x: whole.middle().x, y: whole.middle().y, width: 0.0, height: 0.0 }.grown(6.0),
  )
  scene
}
