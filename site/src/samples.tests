// A small puzzle that was worked out by hand, for the tests to share.
import ./attempt { Attempt, Slot }
import ./catalog { WallId }
import ./color { Color }
import ./grid { Extent, Spot }
import ./hint { hint_for }
import ./level { Level }
import ./mosaic { read_picture }
import ./puzzle { Board, Glance, Puzzle }
import ./work { Work }

pub fn at(x: Int, y: Int) -> Spot { Spot { x, y } }

pub fn tiles(picture: Str) -> Map<Spot, Color> { read_picture(picture).tiles }

// The eye starts on the left half, jumps to the right half, and then makes an unknown jump to the
// middle.
pub fn sample() -> Puzzle {
  Puzzle {
    wall: Extent { width: 4, height: 2 },
    view: Extent { width: 2, height: 2 },
    start: at(0, 0),
    glances: [
      Glance { jump: none, seen: Map() },
      Glance { jump: at(2, 0), seen: tiles("ry yy") },
      Glance { jump: none, seen: tiles("ry mc") },
    ],
    given: tiles("ry bm"),
  }
}

pub fn sample_answer() -> Board {
  Board {
    tiles: tiles("rygc bm.r"),
    places: Map.of_pairs([(0, at(0, 0)), (1, at(2, 0)), (2, at(1, 0))]),
  }
}

pub fn sample_work(attempt: Attempt = Attempt {}) -> Work {
  Work(Level.of(sample(), :glance) else panic("the sample is fair"), attempt)
}

// The sample's wall is painted correctly, and its last glance has no place yet.
pub fn painted() -> Attempt { Attempt { paint: sample_answer().tiles } }

pub fn landed(attempt: Attempt, x: Int) -> Attempt {
  Attempt { ..attempt, landings: Map.of_pairs([(2, at(x, 0))]) }
}

pub fn after_hints(wall: WallId, hints: Int) -> Work {
  var work = Work(wall.level(), Attempt {})
  for _ in 0..hints {
    hint = hint_for(work) else panic("the hints ran out")
    work = Work(work.level, hint.followed(work))
  }

  work
}

// The work with a glance put at this row and column, counted from 1.
pub fn with_glance_at(work: Work, number: Int, row: Int, column: Int) -> Work {
  var attempt = copy work.attempt
  attempt.land(work.puzzle(), number, at(column - 1, row - 1))
  Work(work.level, attempt)
}

// A move made at random, which suits any wall.
pub type Scribble = color(number: u8, x: u8, y: u8, color: Color) | land(number: u8, x: u8, y: u8)

pub fn scribbled(work: Work, scribble: Scribble) -> Attempt {
  puzzle = work.puzzle()
  var attempt = copy work.attempt
  match scribble {
    :color(number, x, y, color) => {
      cell = at(Int(x) % puzzle.view.width, Int(y) % puzzle.view.height)
      attempt = work.with_slot(Slot { number: Int(number) % puzzle.glances.size, cell }, color)
    }
    :land(number, x, y) => attempt.land(puzzle, Int(number) % puzzle.glances.size, at(x % 7, y % 7))
  }

  attempt
}
