// A slow model of a player who takes notes, which noting.stet and the hints are tested against.
import ./attempt { Attempt }
import ./catalog { WallId }
import ./color { Color, tinted }
import ./grid { Spot }
import ./positions { with_glance_at }
import ./work { Work, slot_for }

// The player takes every note, and never reads on. They make one move at a time, never look at the
// answer, and place the last glance that they can.
pub fn is_solved_with_notes(wall: WallId) -> Bool {
  var work = Work(wall.level(), Attempt {})
  loop {
    while next_lookup(work) is some(next) { work = Work(work.level, next) }
    unplaced = work.puzzle().seen_glances().filter(number => not work.board.places.has(number))
    number = unplaced.last_where(number => places_with_no_cross(work, number).size == 1)
      else return work.is_solved()

    place = places_with_no_cross(work, number)[0]
    work = with_glance_at(work, number, place.y + 1, place.x + 1)
    work = Work(work.level, work.with_notes_copied(number))
  }
}

// The work with one more tile or note that the chart gives.
fn next_lookup(work: Work) -> Attempt? {
  for slot in work.puzzle().seen_glances().flat_map(number => work.slots(number)) {
    mixture = work.mixture(slot)
    if mixture.verdict() != :readable { continue }
    color = Color.all.first_where(color => {
      tinted(mixture.before else color, mixture.now else color) == mixture.seen
    })

    return work.with_slot(slot_for(slot, if mixture.now is none { :now } else { :before }), color)
  }

  none
}

// The places where the player could drop this glance and see no cross on any card.
pub fn places_with_no_cross(work: Work, number: Int) -> List<Spot> {
  work.puzzle().room().spots().filter(place => {
    var attempt = copy work.attempt
    attempt.land(work.puzzle(), number, place)
    moved = Work(work.level, attempt)
    moved.board.places[number] == place
      and work.puzzle().seen_glances().all(other => moved.standing(other) != :clashing)
  })
}
