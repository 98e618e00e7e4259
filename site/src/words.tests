import ./attempt { Mark, Slot }
import ./deduce { Reading }
import ./samples { at }

const red_tile = Reading { number: 3, cell: at(0, 1), role: :now, spot: at(4, 1), color: :red }

// What's proved of each kind of hint is what these sentences say.
test describe_hint {
  :wrong_place(2)                                 => ("Glance B didn't land there.", "Lift it off")
  :wrong_tile(at(2, 0))                           => ("The tile at row 1, column 3 is the wrong color.", "Erase it")
  :wrong_note(Slot { number: 4, cell: at(1, 0) }) => ("The note at row 1, column 2 of glance D is the wrong color.", "Erase it")
  :wrong_mark(Mark { first: 3, place: at(3, 1) }) => ("The mark for glance C at row 2, column 4 is wrong.", "Remove it")
  :loose_notes(2)                                 => ("Your notes are right, and they're in the right place.", "Paint them in")
  :reading(red_tile)                              => ("Glance C can tell you the tile at row 2, column 5.", "Show me")
  :landing(5, at(1, 0), :glance)                  => ("Glance E has only one place where nothing clashes.", "Show me")
  :landing(5, at(1, 0), :lookahead)               => ("Glance E has only one place left. The others clash once you read on from them.", "Show me")
}

// A hint stays up while the cursor moves on, so its words have to say what it's about.
test "no two mistakes are described alike" {
  spots = Extent { width: 7, height: 7 }.spots()
  var mistakes = spots.map(spot => Hint.wrong_tile(spot))
  for number in 1..=12 {
    mistakes.push(:wrong_place(number))
    mistakes.extend(spots.map(place => Hint.wrong_mark(Mark { first: number, place })))
    mistakes.extend(spots.map(cell => Hint.wrong_note(Slot { number, cell })))
  }

  expect Set.of(mistakes.map(hint => describe_hint(hint).0)).size == mistakes.size
}

test "the chart's lit row and column are spoken as they're drawn" {
  expect describe_chart(:row(:red))
    == "The mixing chart, where it's lit: gray looks cyan, red looks gray, yellow looks green, green looks red, cyan looks magenta, blue looks yellow, magenta looks blue"
  expect describe_chart(:column(:red))
    == "The mixing chart, where it's lit: after gray it looks red, after red it looks gray, after yellow it looks magenta, after green it looks cyan, after cyan it looks green, after blue it looks blue, after magenta it looks yellow"
}

test describe_reading {
  Report { tiles_painted: 12, crossed: [] }       => "Read on painted 12 tiles. Nothing is left to read."
  Report { tiles_painted: 1, crossed: [4] }       => "Read on painted 1 tile. Glance D has a cross."
  Report { tiles_painted: 0, crossed: [1, 2, 5] } => "Read on painted nothing. Glances A, B and E have crosses."
}
