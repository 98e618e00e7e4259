// Moves made at random, which suit any wall, for the generated tests to share.
import ./attempt { Attempt, Slot }
import ./color { Color }
import ./samples { at }
import ./work { Work }

pub type Scribble = color(number: u8, x: u8, y: u8, color: Color) | land(number: u8, x: u8, y: u8)

pub fn scribbled(work: Work, scribble: Scribble) -> Attempt {
  puzzle = work.puzzle()
  var attempt = copy work.attempt
  match scribble {
    :color(number, x, y, color) => {
      cell = at(Int(x) % puzzle.view.width, Int(y) % puzzle.view.height)
      attempt = work.with_slot(Slot { number: Int(number) % puzzle.glances.size, cell }, color)
    }
    :land(number, x, y) => attempt.land(puzzle, Int(number) % puzzle.glances.size, at(x % 7, y % 7))
  }

  attempt
}
