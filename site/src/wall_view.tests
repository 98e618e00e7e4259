// Wall 3 is "crcrc rmrrr brrrb bbrbb". Its last glance, E, makes an unknown jump to row 3,
// column 1.
import test_tabs { css }
import ./pixels { drawn_color, middle_of }
import ./player {
  advice, bench, click_tile, paint_all, wall_3_with_e_left, wall_colors, whereabouts,
}

with test_tabs

test "a glance is noted, placed, and painted in" {
  tab = wall_3_with_e_left()
  expect whereabouts(tab).starts_with("Where did glance E land?")
  before = wall_colors(tab)
  paint_all(tab, "blue red red blue blue red")
  expect bench(tab)[2] == "Under glance E: blue red red; blue blue red"
  expect advice(tab).ends_with("Now find where these notes fit on the wall.")
  click_tile(tab, 5, 1, 2)
  expect whereabouts(tab).starts_with("Glance E is at row 3, column 1.")
  expect advice(tab).ends_with("If the glance belongs here, paint in your notes.")
  expect wall_colors(tab) == before
  tab.click("Paint in my notes")
  expect wall_colors(tab)
    == "cyan red cyan red cyan; red magenta red red red; blue red red red blue; blue blue red blue blue"
}

test "the canvas has each tile's color in its place" {
  tab = wall_3_with_e_left()
  box = tab.bounding_box(css("#wall"))
  rows = List.filled_by(
    4,
    y => List
      .filled_by(5, x => {
        (left, top) = middle_of(tab, 5, x, y)
        drawn_color(tab, css("#wall"), left / box.width + 0.055, top / box.height)
      })
      .join(" "),
  )

  expect rows.join("; ")
    == "cyan red cyan red cyan; red magenta red red red; blank red red red blue; blank blue red blue blue"
}

test "a tile that Redo covers with a glance can be read" {
  tab = wall_3_with_e_left()
  click_tile(tab, 5, 1, 2)
  tab.click("Undo")
  tab.click("Glance A, explained")
  click_tile(tab, 5, 0, 3)
  expect advice(tab) == "No glance that you've placed covers this tile yet."
  tab.click("Redo")
  expect advice(tab).starts_with("The red tile left a cyan ghost, and you saw yellow.")
  tab.click("Lift off")
  expect whereabouts(tab).starts_with("Where did glance E land?")
}
