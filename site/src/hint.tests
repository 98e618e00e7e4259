import random
import ./catalog { ExhibitNumber, WallId }
import ./marks { marked_places }
import ./note_taker { places_with_no_cross }
import ./samples { at, landed, painted, sample_work }
import ./scribbles { Scribble, scribbled }
import ./trial { ruled_out, supposed }

test "a mistake comes before a step" {
  work = sample_work()
  expect hint_for(work) is some(:reading(_))
  expect hint_for(sample_work(work.with_tile(at(3, 1), :blue))) == :wrong_tile(at(3, 1))
  expect hint_for(sample_work(landed(Attempt {}, 0))) == :wrong_place(2)
  expect hint_for(sample_work(painted())) == :landing(2, at(1, 0), :glance)
  expect hint_for(sample_work(landed(painted(), 1))) is none
}

test "a wrong note is pointed out, and right ones are painted in" {
  slot = Slot { number: 2, cell: at(1, 0) }
  expect hint_for(sample_work(sample_work().with_slot(slot, :red))) == :wrong_note(slot)
  right = sample_work().with_slot(slot, :green)
  expect hint_for(sample_work(right)) is some(:reading(_))
  expect hint_for(sample_work(landed(right, 1))) == :loose_notes(2)
}

test "erasing a wrong tile leaves the right note that it hid" {
  noted = sample_work().with_slot(Slot { number: 2, cell: at(1, 0) }, :green)
  work = sample_work(landed(sample_work(noted).with_tile(at(2, 0), :red), 1))
  expect hint_for(work) == :wrong_tile(at(2, 0))
  expect hint_for(work)?.followed(work) == landed(noted, 1)
}

test "a mark on the true place comes after the other mistakes, and before any step" {
  (right, wrong) = (Mark { first: 2, place: at(0, 0) }, Mark { first: 2, place: at(1, 0) })
  slot = Slot { number: 2, cell: at(1, 0) }
  work = sample_work(Attempt { marks: [right, wrong] })
  expect hint_for(sample_work(landed(work.attempt, 0))) == :wrong_place(2)
  expect hint_for(sample_work(work.with_tile(at(3, 1), :blue))) == :wrong_tile(at(3, 1))
  expect hint_for(sample_work(work.with_slot(slot, :red))) == :wrong_note(slot)
  expect hint_for(sample_work(landed(work.with_slot(slot, :green), 1))) == :wrong_mark(wrong)
  expect hint_for(work)?.followed(work) == Attempt { marks: [right] }
  expect hint_for(sample_work(Attempt { marks: [right] })) == hint_for(sample_work())
}

// Whether the cursor is on what the hint speaks of.
fn points_at(focus: Focus, hint: Hint, work: Work) -> Bool {
  match hint {
    :wrong_place(number) | :loose_notes(number) | :landing(number, _, _) => focus.number == number
    :wrong_mark(mark) => marked_places(work, focus.number).has(mark.place)
    :wrong_tile(spot) => focus.spot(work) == spot
    :wrong_note(slot) => not focus.painted(work, none).notes.has(slot)
    :reading(reading) => focus.number == reading.number and focus.spot(work) == reading.spot
  }
}

test "hints finish any wall, from any mess" (
  wall: WallId,
  scribbles: List<Scribble>,
  marked: List<u8>,
) {
  level = wall.level()
  var work = Work(level, Attempt {})
  for scribble in scribbles { work = Work(level, scribbled(work, scribble)) }
  for number in marked {
    work =
      Work(level, ruled_out(Work(level, supposed(work, Int(number) % level.puzzle.glances.size))))
  }

  expect work.attempt.suits(level.puzzle)
  for _ in 0..300 {
    hint = hint_for(work) else break
    focus = hint.focus(work, focus_on(work, 1))
    expect focus.number >= 1 and points_at(focus, hint, work)
    work = Work(level, hint.followed(work))
  }

  expect work.is_solved()
}

test "following a hint makes its step, and no other" {
  wrong_paint = sample_work(sample_work().with_tile(at(3, 1), :blue))
  expect Hint.wrong_tile(at(3, 1)).followed(wrong_paint) == Attempt {}
  expect Hint.wrong_place(2).followed(sample_work(landed(painted(), 0))) == painted()
  expect Hint.landing(2, at(1, 0), :glance).followed(sample_work(painted())) == landed(painted(), 1)
  expect hint_for(sample_work())?.followed(sample_work())
    == sample_work().with_tile(at(2, 0), :green)
}

test "a hint asks the player to read on just when several places have no cross" {
  number = each(3..=12)
  level = WallId.exhibit(ExhibitNumber(number)).level()
  var work = Work(level, Attempt {}), says_to_read_on = false
  for _ in 0..300 {
    hint = hint_for(work) else break
    if hint is :landing(glance, place, depth) {
      places = places_with_no_cross(work, glance)
      expect places.has(place) and (places.size == 1) == (depth == :glance)
      if depth == :lookahead { says_to_read_on = true }
    }

    work = Work(level, hint.followed(work))
  }

  expect work.is_solved() and says_to_read_on == (number is 9 | 11 | 12)
}

// Notes the true color of about this many cells in four, in the glances that have no place.
fn with_true_notes(work: Work, quarters: Int, seed: Int) -> Work {
  answer = work.level.answer
  var rng = random.new(seed), attempt = copy work.attempt
  for number in work.puzzle().seen_glances().filter(number => not work.board.places.has(number)) {
    for slot in work.slots(number) {
      if rng.below(4) < quarters {
        attempt.notes[slot] = answer.tiles[answer.places[number].plus(slot.cell)]
      }
    }
  }

  Work(work.level, attempt)
}

fn expect_fair_landings(wall: WallId, quarters: Int, seed: Int) {
  var work = with_true_notes(Work(wall.level(), Attempt {}), quarters, seed)
  while hint_for(work) is some(hint) {
    if hint is :landing(named, _, depth) {
      cornered = work.puzzle().seen_glances().filter(number => {
        not work.board.places.has(number) and places_with_no_cross(work, number).size == 1
      })

      expect if depth == :glance { cornered.has(named) } else { cornered.is_empty() }
    }

    work = Work(work.level, hint.followed(work))
  }

  expect work.is_solved()
}

test "whatever notes there are, a hint names a glance that's down to one place, if any is" (
  wall: WallId,
  quarters: u8,
  seed: u32,
) {
  expect_fair_landings(wall, quarters % 5, seed)
}

test "on walls 9, 11, 12 and hard-2, a hint names a glance that's down to one place, if any is" {
  wall = each(WallId.exhibit(9), :exhibit(11), :exhibit(12), :patchwork(:hard, 2))
  expect_fair_landings(wall, each(0..=4), 1)
}
