// What a player can tell with notes, which the deduction doesn't take.
import ./attempt { Attempt, Slot, has_room_for_run, leader, offset_in_run }
import ./deduce { look_up }
import ./grid { Spot }
import ./level { Level }
import ./work { Work, slot_for }

part proofs/noting

// Whether a player gets stuck who takes every note, and places each glance that's down to one
// place, but never reads on from a supposed one.
pub fn needs_reading_on(level: Level) -> Bool {
  var work = with_chart_read(level, Attempt {})
  while cornered_glance(work) is some(number) {
    var attempt = copy work.attempt
    attempt.land(level.puzzle, number, level.answer.places[number])
    work = with_chart_read(level, Work(level, attempt).with_notes_copied(number))
  }

  not work.is_solved()
}

// Fills in every tile and note that the chart gives.
fn with_chart_read(level: Level, begun: Attempt) -> Work {
  var work = Work(level, begun)
  slots = work.puzzle().seen_glances().flat_map(number => work.slots(number))
  while with_one_more(work, slots) is some(attempt) { work = Work(level, attempt) }
  work
}

fn with_one_more(work: Work, slots: [Slot]) -> Attempt? {
  for slot in slots {
    mixture = work.mixture(slot)
    (role, color) = look_up(mixture.before, mixture.now, mixture.seen) else continue
    return work.with_slot(slot_for(slot, role), color)
  }

  none
}

// The first glance with no place that would earn a cross anywhere but in its true one.
pub fn cornered_glance(work: Work) -> Int? {
  require work.attempt.trial is none
  claim if result is some(number) { is_cornered(work, number) }
  claim if result is none {
    every number in 1..work.level.puzzle.glances.size { not is_cornered(work, number) }
  }

  for number in 1..work.puzzle().glances.size {
    if work.board.places.has(number) { continue }
    if fits_only_at(work, number, work.level.answer.places[number]) { return number }
  }

  none
}

fn fits_only_at(work: Work, number: Int, place: Spot) -> Bool {
  require can_be_placed(work, number)
  claim result == has_cross_elsewhere(work, number, place)

  not work.puzzle().room().spots().any(other => fits_instead(work, number, place, other))
}

// Whether a glance that's put down at `other` stays off `place`, and leaves no cross.
fn fits_instead(work: Work, number: Int, place: Spot, other: Spot) -> Bool {
  require can_be_placed(work, number)
  claim if result { not has_cross_elsewhere(work, number, place) }
  claim every later: Work {
    if not result
        and is_elsewhere(work, number, place, later)
        and later.board.places[number] == other {
      is_crossed(later)
    }
  }

  var attempt = copy work.attempt
  attempt.land(work.puzzle(), number, other)
  moved = Work(work.level, attempt)

  // A glance lands just where it's put, if any work could have it there.
  spec first = leader(work.level.puzzle, number)
  prove first > 0 and not work.attempt.is_on_trial(work.level.puzzle, number)
  prove every later: Work {
    if is_elsewhere(work, number, place, later) and later.board.places[number] == other {
      attempt.landings.get(first) == later.attempt.landings.get(first)
        and moved.board.places.get(number) == other
    }
  } by {
    a_placed_run_has_room(later, number)
  }

  if moved.board.places[number] == place { return false }
  proof placing_only_adds(work, number, moved)
  prove is_elsewhere(work, number, place, moved)
  crossed = moved.crossed()
  if crossed.is_empty() { return true }
  prove moved.has_cross(crossed[0])
  prove every later: Work {
    if is_elsewhere(work, number, place, later) and later.board.places[number] == other {
      is_crossed(later)
    }
  } by {
    a_cross_stays(work, number, place, moved, later)
  }

  false
}

fn can_be_placed(work: Work, number: Int) -> Bool {
  0 < number < work.level.puzzle.glances.size
    and not work.board.places.has(number)
    and work.attempt.trial is none
}

pub spec fn is_cornered(work: Work, number: Int) -> Bool {
  not work.board.places.has(number)
    and work.level.answer.places.get(number) is some(place)
    and has_cross_elsewhere(work, number, place)
}

// Wherever else the player puts the glance, some card shows a cross.
pub spec fn has_cross_elsewhere(work: Work, number: Int, place: Spot) -> Bool {
  every moved: Work {
    if is_elsewhere(work, number, place, moved) { is_crossed(moved) }
  }
}

// `moved` is the work with the glance in another place. More paint or another landing could hide a
// note, so it may only have those if there are no notes.
spec fn is_elsewhere(work: Work, number: Int, place: Spot, moved: Work) -> Bool {
  identical(moved.level, work.level)
    and moved.board.includes(work.board)
    and moved.board.places.get(number) is some(other)
    and other != place
    and (work.attempt.notes.is_empty()
      or moved.attempt.differs_only_in(work.attempt, leader(work.level.puzzle, number)))
}

spec fn is_crossed(work: Work) -> Bool {
  any number in 1..work.level.puzzle.glances.size { work.has_cross(number) }
}
