import ./catalog { WallId }
import ./game { Order }
import ./keys { commands }
import ./samples { at, landed, painted, sample_work, tiles }
import ./scribbles { Scribble, scribbled }

test "the cursor begins on a tile that can be read, and goes on only after a match" {
  focus = first_focus(sample_work())
  expect focus == Focus { number: 1, cursor: :in_glance(at(0, 0), :now) }
  expect focus.advanced(sample_work(focus.painted(sample_work(), :blue))) == focus
  expect focus.advanced(sample_work(focus.painted(sample_work(), :green))).cursor
    == :in_glance(at(1, 0), :now)
}

test "the cursor goes to the earlier tile when only the later one is known" {
  work = sample_work(landed(Attempt {}, 0))
  expect focus_on(work, 2).cursor == :in_glance(at(0, 0), :before)
  expect focus_on(work, 2).spot(work) == at(2, 0)
}

test "a tile in both glances is taken in the mixture that tells something" {
  work = sample_work(landed(Attempt {}, 1))
  expect focus_on(work, 2).at_tile(work, at(2, 1)).cursor == :in_glance(at(0, 1), :before)
  full = sample_work(landed(painted(), 1))
  expect focus_on(full, 2).at_tile(full, at(2, 1)).cursor == :in_glance(at(1, 1), :now)
}

test "the cursor stops at the wall's edge, and at the edge of the notes" {
  work = sample_work()
  on_wall = focus_on(work, 1)
  expect on_wall.moved(work, at(0, -1)) == on_wall
  expect on_wall.moved(work, at(-1, 0)).spot(work) == at(1, 0)

  in_notes = focus_on(work, 2)
  expect in_notes.moved(work, at(-1, 0)) == in_notes
  expect in_notes.moved(work, at(0, 1)).cursor == :in_glance(at(0, 1), :now)
}

// Where a key puts the cursor. Those that change the wall are left out.
fn after_key(focus: Focus, order: Order, work: Work) -> Focus? {
  match order {
    :move_cursor(move) => focus.moved(work, move)
    :other_tile => focus.at_other_tile()
    :turn(by) =>
      focus_on(work, work.puzzle().seen_glances().get(focus.number - 1 + by) else return none)
    :paint(_) | :move_glance(_) | :copy_notes | :lift | :hint | :undo | :redo => none
    :suppose | :read_on | :keep | :drop | :rule_out | :toggle_mark | :clear_marks => none
  }
}

test "the keys reach every tile and every note" (wall: WallId, scribbles: List<Scribble>) {
  level = wall.level()
  var work = Work(level, Attempt {})
  for scribble in scribbles { work = Work(level, scribbled(work, scribble)) }

  var reached = Set<Focus>(), waiting: List<Focus> = [first_focus(work)]
  var tiles = Set<Spot>(), slots = Set<Slot>()
  while waiting.pop() is some(focus) {
    if reached.has(focus) { continue }
    reached.add(focus)
    if focus.spot(work) is some(spot) { tiles.add(spot) }
    if focus.cursor is :in_glance(cell, role) {
      slots.add(slot_for(Slot { number: focus.number, cell }, role))
    }

    waiting.extend(commands.filter_map(command => after_key(focus, command.id, work)))
  }

  unplaced = level.puzzle.seen_glances().filter(number => not work.board.places.has(number))
  expect unplaced.flat_map(number => work.slots(number)).all(slot => slots.has(slot))
  expect level.puzzle.wall.spots().all(spot => tiles.has(spot))
}
