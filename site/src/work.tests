import ./samples { at, landed, painted, sample_work }

fn standings(attempt: Attempt) -> List<Standing> {
  [sample_work(attempt).standing(1), sample_work(attempt).standing(2)]
}

test "glances go from open to explained, and only the right place solves the wall" {
  expect standings(Attempt {}) == [:open, :unplaced]
  expect standings(painted()) == [:explained, :unplaced]
  expect standings(landed(painted(), 0)) == [:explained, :clashing]
  expect standings(landed(painted(), 1)) == [:explained, :explained]
  expect not sample_work(painted()).is_solved()
  expect not sample_work(landed(painted(), 0)).is_solved()
  expect sample_work(landed(painted(), 1)).is_solved()
}

test "a true tile can't be painted or erased" {
  expect sample_work().with_tile(at(0, 0), each(some(Color.blue), none)) == Attempt {}
}

const corner = Slot { number: 2, cell: Spot { x: 1, y: 0 } }

test "a note rides with its glance, and is copied to the blank under it" {
  noted = sample_work().with_slot(corner, :green)
  expect noted.paint.is_empty() and sample_work(noted).color_in(corner) == :green

  work = sample_work(landed(noted, 1))
  expect work.loose_notes() == Map.of_pairs([(at(2, 0), Color.green)])
  expect work.with_notes_copied(2).paint == Map.of_pairs([(at(2, 0), Color.green)])
  expect work.with_notes_copied(1).paint.is_empty()
}

test "a note gives way to the wall" {
  work = sample_work(landed(sample_work(painted()).with_slot(corner, :blue), 1))
  expect work.color_in(corner) == :green and work.loose_notes().is_empty()
  expect work.with_notes_copied(2) == work.attempt
}

test "a note outlasts painting the tile under it for another glance" {
  noted = sample_work().with_slot(corner, :green)
  misplaced = sample_work(landed(noted, 2))
  repainted = misplaced.with_slot(Slot { number: 1, cell: at(1, 0) }, :cyan)
  expect repainted.paint.get(at(3, 0)) == :cyan and repainted.notes == noted.notes
}

test "erasing a tile takes the note over it too" {
  work = sample_work(landed(sample_work(painted()).with_slot(corner, :green), 1))
  expect sample_work(work.with_slot(corner, none)).color_in(corner) is none
}

test "erasing for another glance takes the paint first, and then the note that shows" {
  noted = sample_work().with_slot(corner, :green)
  under_it = Slot { number: 1, cell: at(0, 0) }
  once =
    sample_work(landed(sample_work(noted).with_tile(at(2, 0), :red), 1)).with_slot(under_it, none)
  expect once == landed(noted, 1)
  expect sample_work(once).with_slot(under_it, none) == landed(Attempt {}, 1)
}
