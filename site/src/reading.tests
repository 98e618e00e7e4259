import ./catalog { WallId }
import ./grid { Spot }
import ./hint { hint_for }
import ./positions { after_hints, with_glance_at }
import ./samples { at, landed, sample, sample_work }
import ./scribbles { Scribble, scribbled }
import ./work { Work }

// Read on's rule, done slowly. It tries each color in the chart, and looks at the cards.
fn read_on_by_hand(start: Work) -> Attempt {
  var work = copy start
  while work.crossed().is_empty() and next_by_hand(work) is some((spot, color)) {
    work = Work(work.level, work.with_tile(spot, color))
  }

  work.attempt
}

fn next_by_hand(work: Work) -> (Spot, Color)? {
  for number in work.puzzle().seen_glances() {
    previous = work.board.places.get(number - 1) else continue
    place = work.board.places.get(number) else continue
    for cell in work.puzzle().view.spots() {
      (left, reached) = (previous.plus(cell), place.plus(cell))
      seen = work.puzzle().glances[number].seen[cell]
      for color in Color.all {
        match (work.board.tiles.get(left), work.board.tiles.get(reached)) {
          (some(before), none) if tinted(before, color) == seen => return (reached, color)
          (none, some(now)) if tinted(color, now) == seen => return (left, color)
          else => continue
        }
      }
    }
  }

  none
}

// A lot of scribbles nearly always make a cross, so this reads on after each one.
test "reading on matches the rule done by hand" (wall: WallId, scribbles: List<Scribble>) {
  var work = Work(wall.level(), Attempt {})
  for scribble in scribbles {
    work = Work(work.level, scribbled(work, scribble))
    expect read_on(work.puzzle(), work.attempt) == read_on_by_hand(work)
  }
}

test "reading on from every place that a hint's glance can take matches the rule done by hand" {
  var work = after_hints(each(WallId.exhibit(9), :exhibit(11), :exhibit(12)), 0)
  while hint_for(work) is some(hint) {
    if hint is :landing(number, truth, _) {
      for place in work.puzzle().room().spots() {
        placed = with_glance_at(work, number, place.y + 1, place.x + 1)
        read = Work(work.level, read_on(work.puzzle(), placed.attempt))
        expect read.attempt == read_on_by_hand(placed)

        // Read on is all that the player needs, to see which place the hint means.
        expect read.crossed().is_empty() == (placed.board.places[number] == truth)
      }
    }

    work = Work(work.level, hint.followed(work))
  }
}

test "Read on neither reads from a note nor removes it" {
  puzzle = Puzzle { ..sample(), given: Map() }
  noted = landed(sample_work().with_slot(Slot { number: 2, cell: at(1, 0) }, :green), 1)
  expect read_on(puzzle, noted) == noted
  expect read_on(sample(), noted).notes == noted.notes and read_on(sample(), noted).paint.size == 4
}

test "a cross that a note makes stops Read on, as soon as there is one" {
  noted = sample_work().with_slot(Slot { number: 2, cell: at(1, 0) }, :red)
  read = read_on(sample(), noted)
  expect read.paint.keys() == [at(2, 0), at(3, 0)] and sample_work(read).crossed() == [2]
}
