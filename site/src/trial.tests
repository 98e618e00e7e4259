// On wall 9, the jump to glance C is unknown, and D is joined to C.
import json
import ./hint { hint_for }
import ./marks { marked_places }
import ./positions { after_hints, placed_c, ruling_out, supposing, toggling, with_glance_at }
import ./samples { at, landed, painted, sample_work, tiles }
import ./scribbles { Scribble, scribbled }

test "only a glance that the player has placed can be supposed, and one at a time" {
  work = with_glance_at(placed_c(), 5, 1, 5)
  expect work.puzzle().seen_glances().filter(number => can_suppose(placed_c(), number)) == [3, 4]
  expect can_suppose(work, 5) and not can_suppose(supposing(work, 3), 5)
  expect supposed(supposing(work, 3), 5) == supposed(work, 3)
  expect supposed(placed_c(), each(1, 5)) == placed_c().attempt
}

test "a run that's on trial stays put, and the others move" {
  work = supposing(placed_c(), each(3, 4))
  number = each(3, 4)
  var lifted = copy work.attempt
  lifted.lift(work.puzzle(), number)
  expect lifted == work.attempt and with_glance_at(work, number, 4, 5).attempt == work.attempt
  expect with_glance_at(work, 5, 1, 5).board.places.get(5) == at(4, 0)
  expect hint_for(work) is none and hint_for(placed_c()) is not none
}

test "dropping a trial brings back what it began with" (
  earlier: List<Scribble>,
  later: List<Scribble>,
) {
  var work = placed_c()
  for scribble in earlier { work = Work(work.level, scribbled(work, scribble)) }
  begun = copy work.attempt
  work = supposing(work, 3)
  for scribble in later { work = Work(work.level, scribbled(work, scribble)) }
  reloaded = json.decode<Attempt>(json.encode(work.attempt))
  expect reloaded.trial is not none and json.encode(dropped(reloaded)) == json.encode(begun)
  expect kept(reloaded).board(work.puzzle()) == work.board and kept(reloaded).trial is none
}

test "solving the wall keeps the trial" {
  unsolved = supposing(sample_work(landed(Attempt {}, 1)), 2)
  expect concluded(unsolved) == unsolved.attempt
  solved = sample_work(Attempt { ..unsolved.attempt, paint: painted().paint })
  expect concluded(solved) == landed(painted(), 1)
}

test "a saved trial that no play could leave doesn't suit its wall" {
  work = supposing(placed_c(), 3)
  sound = work.attempt.trial else panic("it was supposed")
  damaged = each(
    Trial { ..sound, number: 1 },
    Trial { ..sound, number: 5 },
    Trial { ..sound, number: -1 },
    Trial { ..sound, number: 99 },
    Trial { ..sound, paint: tiles("rrrrrrrr") },
    Trial { ..sound, landings: Map.of_pairs([(3, at(4, 3))]) },
    Trial { ..sound, marks: some([Mark { first: 3, place: at(0, 0) }]) },
  )

  expect not Attempt { ..work.attempt, trial: damaged }.suits(work.puzzle())
}

test "ruling out drops the trial, lifts its run, and marks the place once for the whole run" {
  begun = after_hints(:exhibit(9), 9)
  tried = with_glance_at(supposing(with_glance_at(begun, 3, 4, 5), 3), 5, 1, 5)
  work = Work(begun.level, ruled_out(Work(begun.level, tried.with_tile(at(0, 0), :red))))
  expect Attempt { ..work.attempt, marks: [] } == begun.attempt
  expect [2, 3, 4, 5].map(number => marked_places(work, number)) == [[], [at(4, 3)], [at(2, 0)], []]
  expect ruling_out(work, 4, 1, 3).attempt == work.attempt
  expect ruled_out(placed_c()) == placed_c().attempt
}

test "a trial's marks stay if it's kept, and go if it's dropped or ruled out" {
  begun = toggling(with_glance_at(placed_c(), 5, 1, 1), 5)
  unmarked_e = toggling(supposing(begun, 3), 5)
  expect unmarked_e.attempt.marks.is_empty()
  work = toggling(with_glance_at(unmarked_e, 5, 1, 5), 5)
  expect kept(work.attempt).marks == [Mark { first: 5, place: at(4, 0) }]
  expect dropped(work.attempt) == begun.attempt
  expect ruled_out(work).marks
    == [Mark { first: 5, place: at(0, 0) }, Mark { first: 3, place: at(3, 3) }]
}

// Each step is a move, and then a press on one of the seven glances.
fn marking_about(take work: Work, steps: [(Scribble, u8)]) -> Work {
  for (scribble, choice) in steps {
    work = toggling(Work(work.level, scribbled(work, scribble)), Int(choice) % 7 + 1)
  }

  work
}

test "dropping a trial brings back the marks that it began with, through a reload" (
  earlier: List<(Scribble, u8)>,
  later: List<(Scribble, u8)>,
) {
  begun = marking_about(with_glance_at(placed_c(), 5, 1, 1), earlier)
  work = marking_about(supposing(begun, 3), later)
  reloaded = json.decode<Attempt>(json.encode(work.attempt))
  expect reloaded.trial is not none and json.encode(dropped(reloaded)) == json.encode(begun.attempt)
}
