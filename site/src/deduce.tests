import ./grid { Extent }
import ./puzzle { Glance }
import ./samples { at, sample, sample_answer, tiles }

test "the sample is solved by a jump, four readings and a fit" {
  var board = sample().opening(), steps = List<Step>()
  while next_step(sample(), board, :glance) is some(step) {
    steps.push(step)
    apply(edit board, step)
  }

  expect board == sample_answer() and steps.size == 6
  expect steps[0] == :follow_jump(1, at(2, 0))
  expect steps[1]
    == :read_chart(Reading { number: 1, cell: at(0, 0), role: :now, spot: at(2, 0), color: :green })
  expect steps[5] == :only_fit(2, at(1, 0))
}

test "the chart is read backward from true tiles under the later glance" {
  given = sample_answer().tiles.filter((spot, _) => spot.x >= 2)
  expect deduce(Puzzle { ..sample(), given }, :glance) == sample_answer()
}

test "with no true tiles, no color is deduced" {
  expect deduce(Puzzle { ..sample(), given: Map() }, each(Depth.all)).tiles.is_empty()
}

test "a glance that fits in two places isn't placed" {
  var puzzle = Puzzle { ..sample(), given: tiles("rrrr rrrr") }
  for edit glance in puzzle.glances[1..] { glance.seen = tiles(".. ..") }
  expect not deduce(puzzle, each(Depth.all)).places.has(2)
}

// Three glances step to the right. They could begin at 1 or at 2, until the chart shows that from 2
// they'd make the last tile cyan.
test "looking ahead places a glance that known tiles alone don't" {
  wall = tiles("rygcb")
  puzzle = Puzzle {
    wall: Extent { width: 5, height: 1 },
    view: Extent { width: 1, height: 1 },
    start: at(0, 0),
    glances: [
      Glance { jump: none, seen: Map() },
      Glance { jump: none, seen: tiles("g") },
      Glance { jump: at(1, 0), seen: tiles("c") },
      Glance { jump: at(1, 0), seen: tiles("b") },
    ],
    given: wall.filter((spot, _) => spot.x is 0 | 4),
  }

  expect deduce(puzzle, :glance) == puzzle.opening()
  expect deduce(puzzle, :lookahead).tiles == wall
}
