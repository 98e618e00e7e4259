// Wall 3 is "crcrc rmrrr brrrb bbrbb". Its last glance, E, makes an unknown jump to row 3,
// column 1.
import test_tabs { BrowserTab, css, open_tab }
import ./pixels { drawn_color, middle_of }
import ./player {
  advice, bench, choose_glance, click_tile, hint_shown, paint_all, point_at_tile, wall_colors,
  whereabouts,
}

with test_tabs

// Reads glances A to D, which leaves just the two tiles in the corner that only E covers.
fn read_the_given_jumps() -> BrowserTab {
  tab = open_tab("/?wall=3")
  paint_all(tab, "red blue red blue")
  tab.click("Go to glance B")
  paint_all(tab, "cyan red cyan")
  tab.click("Go to glance C")
  paint_all(tab, "blue")
  tab.click("Go to glance D")
  paint_all(tab, "cyan red red magenta")
  tab.click("Go to glance E")
  tab
}

test "a glance is noted, placed, and painted in" {
  tab = read_the_given_jumps()
  expect whereabouts(tab).starts_with("Where did glance E land?")
  before = wall_colors(tab)
  paint_all(tab, "blue red red blue blue red")
  expect bench(tab)[2] == "Under glance E: blue red red; blue blue red"
  expect advice(tab).ends_with("Now find where these notes fit on the wall.")
  click_tile(tab, 5, 1, 2)
  expect whereabouts(tab).starts_with("Glance E is at row 3, column 1.")
  expect advice(tab).ends_with("If the glance belongs here, paint in your notes.")
  expect wall_colors(tab) == before
  tab.click("Paint in my notes")
  expect wall_colors(tab)
    == "cyan red cyan red cyan; red magenta red red red; blue red red red blue; blue blue red blue blue"
}

test "a drag shows its clashes on the way, and is one move" {
  tab = read_the_given_jumps()
  click_tile(tab, 5, 3, 0)
  point_at_tile(tab, 5, 4, 1)
  tab.pointer_down()
  point_at_tile(tab, 5, 4, 3)
  expect tab.is_visible("Glance E, has a clash")
  expect advice(tab).ends_with("Perhaps a glance is in the wrong place.")
  point_at_tile(tab, 5, 2, 3)
  expect tab.is_visible("Glance E, open")
  tab.pointer_up()
  expect whereabouts(tab).starts_with("Glance E is at row 3, column 1.")
  tab.click("Undo")
  expect whereabouts(tab).starts_with("Glance E is at row 1, column 3.")
  tab.click("Lift off")
  expect tab.is_visible("Glance E, not placed")
}

test "a drag beyond the wall stops at its edge" {
  tab = open_tab("/?wall=3")
  tab.click("Glance E, not placed")
  point_at_tile(tab, 5, 2, 1)
  tab.pointer_down()
  point_at_tile(tab, 5, 7, -1)
  tab.pointer_up()
  expect whereabouts(tab).starts_with("Glance E is at row 1, column 3.")
}

test "a touch that's interrupted leaves nothing behind, and a second finger is ignored" {
  tab = open_tab("/?wall=3")
  tab.click("Glance E, not placed")
  ((x, y), (other_x, other_y)) = (middle_of(tab, 5, 1, 0), middle_of(tab, 5, 4, 3))
  tab.finger_down(css("#wall"), x, y)
  tab.finger_down(css("#wall"), other_x, other_y, finger: 2)
  tab.finger_up(finger: 2)
  expect whereabouts(tab).starts_with("Glance E is at row 1, column 1.")
  tab.cancel_touch()
  expect tab.is_visible("Glance E, not placed") and tab.is_disabled("Undo")
}

test "a glance that follows from the start can't be dragged" {
  tab = open_tab("/?wall=3")
  expect whereabouts(tab) == "Glance A landed after a jump of 1 left and 1 down from the start."
  point_at_tile(tab, 5, 1, 3)
  tab.pointer_down()
  point_at_tile(tab, 5, 2, 3)
  tab.pointer_up()
  expect tab.is_disabled("Undo")
}

test "the canvas has each tile's color in its place" {
  tab = read_the_given_jumps()
  box = tab.bounding_box(css("#wall"))
  rows = List.filled_by(
    4,
    y => List
      .filled_by(5, x => {
        (left, top) = middle_of(tab, 5, x, y)
        drawn_color(tab, css("#wall"), left / box.width + 0.055, top / box.height)
      })
      .join(" "),
  )

  expect rows.join("; ")
    == "cyan red cyan red cyan; red magenta red red red; blank red red red blue; blank blue red blue blue"
}

// A finger that holds a glance leaves the mouse free.
test "a hint that's asked for during a drag doesn't call the glance's right place wrong" {
  tab = read_the_given_jumps()
  click_tile(tab, 5, 1, 2)
  ((x, y), (away_x, away_y)) = (middle_of(tab, 5, 1, 2), middle_of(tab, 5, 3, 0))
  tab.finger_down(css("#wall"), x, y)
  tab.finger_move(css("#wall"), away_x, away_y)
  expect whereabouts(tab).starts_with("Glance E is at row 1, column 3.")
  tab.click("Hint")
  tab.finger_move(css("#wall"), x, y)
  tab.finger_up()
  expect whereabouts(tab).starts_with("Glance E is at row 3, column 1.")
  expect hint_shown(tab) == "Glance E can tell you the tile at row 3, column 1."
}

test "a button in the middle of a drag doesn't put the glance down" {
  set_time_limit(120s)
  tab = open_tab("/?wall=3")
  tab.click("Glance E, not placed")
  paint_all(tab, "red")
  tab.click("Hint")
  tab.click("Glance E, not placed")
  (x, y) = middle_of(tab, 5, 1, 2)
  tab.finger_down(css("#wall"), x, y)
  expect whereabouts(tab).starts_with("Glance E is at row 3, column 1.")
  tab.click(
    each("Paint gray", "Erase", "Show me", "Paint in my notes", "Lift off", "Undo", "Start over")
  )
  if each(true, false) { tab.cancel_touch() } else { tab.finger_up() }
  if tab.is_visible("Keep my work") { tab.click("Keep my work") }
  choose_glance(tab, 'E')
  expect whereabouts(tab).starts_with("Where did glance E land?")
}

test "a tile that Redo covers with a glance can be read" {
  tab = read_the_given_jumps()
  click_tile(tab, 5, 1, 2)
  tab.click("Undo")
  tab.click("Glance A, explained")
  click_tile(tab, 5, 0, 3)
  expect advice(tab) == "No glance that you've placed covers this tile yet."
  tab.click("Redo")
  expect advice(tab).starts_with("The red tile left a cyan ghost, and you saw yellow.")
  tab.click("Lift off")
  expect whereabouts(tab).starts_with("Where did glance E land?")
}

test "a glance that's lifted off while it's held stays off" {
  tab = open_tab("/?wall=3")
  tab.click("Glance E, not placed")
  (x, y) = middle_of(tab, 5, 1, 2)
  tab.finger_down(css("#wall"), x, y)
  tab.click("Lift off")
  tab.finger_up()
  expect tab.is_visible("Glance E, not placed")
}
