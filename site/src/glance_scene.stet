// The small pictures of one glance: its two blocks of tiles, the ghost, and what was seen.
import ./attempt { Slot }
import ./color { opposite }
import ./deduce { Role }
import ./focus { Focus }
import ./scene { Face, Scene, patch, patch_lattice }
import ./wall_scene { wall_face }
import ./work { Work, slot_for }

pub fn seen_scene(work: Work, number: Int) -> Scene {
  patch(work.puzzle().view, cell => :seen(work.puzzle().glances[number].seen[cell]))
}

// What was seen, with a tick or a cross on each mixture whose tiles are both known.
pub fn judged_scene(work: Work, focus: Focus) -> Scene {
  var scene = seen_scene(work, focus.number)
  add_partner(edit scene, focus)
  for slot in work.slots(focus.number) {
    match work.mixture(slot).verdict() {
      :matches => scene.add(:tick, patch_lattice.square(slot.cell).badge(17.0))
      :clashes => scene.add(:cross, patch_lattice.square(slot.cell).badge(21.0))
      else => continue
    }
  }

  scene
}

pub fn tiles_scene(work: Work, focus: Focus, role: Role) -> Scene {
  var scene = patch(work.puzzle().view, cell => {
    slot_face(work, slot_for(Slot { number: focus.number, cell }, role))
  })

  if focus.cursor is :in_glance(cell, chosen) and chosen == role {
    scene.add(:cursor, patch_lattice.square(cell))
  } else {
    add_partner(edit scene, focus)
  }

  scene
}

pub fn ghost_scene(work: Work, focus: Focus) -> Scene {
  var scene = patch(work.puzzle().view, cell => {
    before = work.mixture(Slot { number: focus.number, cell }).before else return :blank
    :ghost(opposite(before))
  })

  add_partner(edit scene, focus)
  scene
}

// Outlines the cell that's in the same mixture as the cursor.
fn add_partner(edit scene: Scene, focus: Focus) {
  if focus.cursor is :in_glance(cell, _) { scene.add(:partner, patch_lattice.square(cell)) }
}

fn slot_face(work: Work, slot: Slot) -> Face {
  if work.spot_of(slot) is some(spot) and work.board.tiles.has(spot) {
    return wall_face(work, spot)
  }

  work.attempt.notes.get(slot).map(note => Face.note(note)) else :blank
}
