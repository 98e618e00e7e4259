// A small puzzle that was worked out by hand, for the tests to share.
import ./attempt { Attempt, Slot }
import ./catalog { WallId }
import ./color { Color, tinted }
import ./grid { Extent, Spot }
import ./hint { hint_for }
import ./level { Level }
import ./mosaic { read_picture }
import ./puzzle { Board, Glance, Puzzle }
import ./work { Work, slot_for }

pub fn at(x: Int, y: Int) -> Spot { Spot { x, y } }

pub fn tiles(picture: Str) -> Map<Spot, Color> { read_picture(picture).tiles }

// The eye starts on the left half, jumps to the right half, and then makes an unknown jump to the
// middle.
pub fn sample() -> Puzzle {
  Puzzle {
    wall: Extent { width: 4, height: 2 },
    view: Extent { width: 2, height: 2 },
    start: at(0, 0),
    glances: [
      Glance { jump: none, seen: Map() },
      Glance { jump: at(2, 0), seen: tiles("ry yy") },
      Glance { jump: none, seen: tiles("ry mc") },
    ],
    given: tiles("ry bm"),
  }
}

pub fn sample_answer() -> Board {
  Board {
    tiles: tiles("rygc bm.r"),
    places: Map.of_pairs([(0, at(0, 0)), (1, at(2, 0)), (2, at(1, 0))]),
  }
}

pub fn sample_work(attempt: Attempt = Attempt {}) -> Work {
  Work(Level.of(sample(), :glance) else panic("the sample is fair"), attempt)
}

// The sample's wall is painted correctly, and its last glance has no place yet.
pub fn painted() -> Attempt { Attempt { paint: sample_answer().tiles } }

pub fn landed(attempt: Attempt, x: Int) -> Attempt {
  Attempt { ..attempt, landings: Map.of_pairs([(2, at(x, 0))]) }
}

pub fn after_hints(wall: WallId, hints: Int) -> Work {
  var work = Work(wall.level(), Attempt {})
  for _ in 0..hints {
    hint = hint_for(work) else panic("the hints ran out")
    work = Work(work.level, hint.followed(work))
  }

  work
}

// The work with a glance put at this row and column, counted from 1.
pub fn with_glance_at(work: Work, number: Int, row: Int, column: Int) -> Work {
  var attempt = copy work.attempt
  attempt.land(work.puzzle(), number, at(column - 1, row - 1))
  Work(work.level, attempt)
}

// The places where the player could drop this glance and see no cross on any card.
pub fn places_with_no_cross(work: Work, number: Int) -> List<Spot> {
  work.puzzle().room().spots().filter(place => {
    var attempt = copy work.attempt
    attempt.land(work.puzzle(), number, place)
    moved = Work(work.level, attempt)
    moved.board.places[number] == place
      and work.puzzle().seen_glances().all(other => moved.standing(other) != :clashing)
  })
}

// A slow model of a player who takes every note, and never reads on. They make one move at a time,
// never look at the answer, and place the last glance that they can.
pub fn is_solved_with_notes(wall: WallId) -> Bool {
  var work = Work(wall.level(), Attempt {})
  loop {
    while next_lookup(work) is some(next) { work = Work(work.level, next) }
    unplaced = work.puzzle().seen_glances().filter(number => not work.board.places.has(number))
    number = unplaced.last_where(number => places_with_no_cross(work, number).size == 1)
      else return work.is_solved()

    place = places_with_no_cross(work, number)[0]
    work = with_glance_at(work, number, place.y + 1, place.x + 1)
    work = Work(work.level, work.with_notes_copied(number))
  }
}

// The work with one more tile or note that the chart gives.
fn next_lookup(work: Work) -> Attempt? {
  for slot in work.puzzle().seen_glances().flat_map(number => work.slots(number)) {
    mixture = work.mixture(slot)
    if mixture.verdict() != :readable { continue }
    color = Color.all.first_where(color => {
      tinted(mixture.before else color, mixture.now else color) == mixture.seen
    })

    return work.with_slot(slot_for(slot, if mixture.now is none { :now } else { :before }), color)
  }

  none
}

// A move made at random, which suits any wall.
pub type Scribble = color(number: u8, x: u8, y: u8, color: Color) | land(number: u8, x: u8, y: u8)

pub fn scribbled(work: Work, scribble: Scribble) -> Attempt {
  puzzle = work.puzzle()
  var attempt = copy work.attempt
  match scribble {
    :color(number, x, y, color) => {
      cell = at(Int(x) % puzzle.view.width, Int(y) % puzzle.view.height)
      attempt = work.with_slot(Slot { number: Int(number) % puzzle.glances.size, cell }, color)
    }
    :land(number, x, y) => attempt.land(puzzle, Int(number) % puzzle.glances.size, at(x % 7, y % 7))
  }

  attempt
}
