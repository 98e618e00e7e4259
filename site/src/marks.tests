// On wall 9, the jump to glance C is unknown, and D is joined to C.
import ./positions { placed_c, ruling_out, supposing, toggling, with_glance_at }
import ./samples { at }

test "a press marks a run's place from any of its glances, and another unmarks it" {
  work = with_glance_at(ruling_out(placed_c(), 3, 4, 5), 3, 4, 3)
  marked = toggling(work, each(3, 4))
  expect marked_places(marked, 3) == [at(4, 3), at(2, 3)]
  expect marked_places(marked, 4) == [at(2, 0), at(0, 0)]
  expect Attempt { ..marked.attempt, marks: work.attempt.marks } == work.attempt
  expect toggling(marked, each(3, 4)).attempt == work.attempt
}

test "a glance that's fixed, unplaced or on trial can't be marked" {
  (work, number) = each((placed_c(), 1), (placed_c(), 5), (supposing(placed_c(), 3), 4))
  expect mark_here(work.puzzle(), work.attempt, number) is none
  expect toggling(work, number).attempt == work.attempt
}

test "marks are cleared for one run at a time, and never in a trial" {
  work = ruling_out(ruling_out(ruling_out(placed_c(), 3, 4, 5), 5, 1, 1), 3, 4, 4)
  expect marks_cleared(work, each(3, 4)).marks == [Mark { first: 5, place: at(0, 0) }]
  on_trial = supposing(with_glance_at(work, 5, 1, 5), 5)
  expect marks_cleared(on_trial, 3) == on_trial.attempt
  expect dropped(on_trial.attempt).marks == work.attempt.marks
}

test "a saved mark that no play could leave doesn't suit its wall" {
  (first, place) = each(
    (0, at(0, 0)),
    (1, at(0, 0)),
    (4, at(2, 0)),
    (99, at(0, 0)),
    (3, at(0, 0)),
    (3, at(Int.min_value(), 0)),
  )

  expect not Attempt { marks: [Mark { first, place }] }.suits(placed_c().puzzle())
}
