// A small puzzle that was worked out by hand, for the tests to share.
import ./attempt { Attempt }
import ./color { Color }
import ./grid { Extent, Spot }
import ./level { Level }
import ./mosaic { read_picture }
import ./puzzle { Board, Glance, Puzzle }
import ./work { Work }

pub fn at(x: Int, y: Int) -> Spot { Spot { x, y } }

pub fn tiles(picture: Str) -> Map<Spot, Color> { read_picture(picture).tiles }

// The eye starts on the left half, jumps to the right half, and then makes an unknown jump to the
// middle.
pub fn sample() -> Puzzle {
  Puzzle {
    wall: Extent { width: 4, height: 2 },
    view: Extent { width: 2, height: 2 },
    start: at(0, 0),
    glances: [
      Glance { jump: none, seen: Map() },
      Glance { jump: at(2, 0), seen: tiles("ry yy") },
      Glance { jump: none, seen: tiles("ry mc") },
    ],
    given: tiles("ry bm"),
  }
}

pub fn sample_answer() -> Board {
  Board {
    tiles: tiles("rygc bm.r"),
    places: Map.of_pairs([(0, at(0, 0)), (1, at(2, 0)), (2, at(1, 0))]),
  }
}

pub fn sample_work(attempt: Attempt = Attempt {}) -> Work {
  Work(Level.of(sample(), :glance) else panic("the sample is fair"), attempt)
}

// The sample's wall is painted correctly, and its last glance has no place yet.
pub fn painted() -> Attempt { Attempt { paint: sample_answer().tiles } }

pub fn landed(attempt: Attempt, x: Int) -> Attempt {
  Attempt { ..attempt, landings: Map.of_pairs([(2, at(x, 0))]) }
}
