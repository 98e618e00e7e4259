// Dragging a glance, and what ends a drag. On wall 3, glance E belongs at row 3, column 1.
import test_tabs { css, open_tab }
import ./pixels { middle_of }
import ./player {
  advice, choose_glance, click_tile, drag_tile, hint_shown, mark_button, marks_listed, paint_all,
  point_at_tile, press_keys, put_glance, slide_to_tile, touch_tile, trial_status,
  wall_3_with_e_left, wall_9_with_c_in, whereabouts,
}

with test_tabs

test "a drag shows its clashes on the way, and is one move" {
  tab = wall_3_with_e_left()
  click_tile(tab, 5, 3, 0)
  point_at_tile(tab, 5, 4, 1)
  tab.pointer_down()
  point_at_tile(tab, 5, 4, 3)
  expect tab.is_visible("Glance E, has a clash")
  expect advice(tab).ends_with("Perhaps a glance is in the wrong place.")
  point_at_tile(tab, 5, 2, 3)
  expect tab.is_visible("Glance E, open")
  tab.pointer_up()
  expect whereabouts(tab).starts_with("Glance E is at row 3, column 1.")
  tab.click("Undo")
  expect whereabouts(tab).starts_with("Glance E is at row 1, column 3.")
  tab.click("Lift off")
  expect tab.is_visible("Glance E, not placed")
}

test "a drag beyond the wall stops at its edge" {
  tab = open_tab("/?wall=3")
  tab.click("Glance E, not placed")
  drag_tile(tab, 5, (2, 1), (7, -1))
  expect whereabouts(tab).starts_with("Glance E is at row 1, column 3.")
}

test "a glance that follows from the start can't be dragged" {
  tab = open_tab("/?wall=3")
  expect whereabouts(tab) == "Glance A landed after a jump of 1 left and 1 down from the start."
  drag_tile(tab, 5, (1, 3), (2, 3))
  expect tab.is_disabled("Undo")
}

test "a touch that's interrupted leaves nothing behind, and a second finger is ignored" {
  tab = open_tab("/?wall=3")
  tab.click("Glance E, not placed")
  touch_tile(tab, 5, 1, 0)
  (x, y) = middle_of(tab, 5, 4, 3)
  tab.finger_down(css("#wall"), x, y, finger: 2)
  tab.finger_up(finger: 2)
  expect whereabouts(tab).starts_with("Glance E is at row 1, column 1.")
  tab.cancel_touch()
  expect tab.is_visible("Glance E, not placed") and tab.is_disabled("Undo")
}

test "a key in the middle of a drag ends the drag, and doesn't put the glance down" {
  tab = open_tab("/?wall=3")
  tab.click("Glance E, not placed")
  point_at_tile(tab, 5, 1, 0)
  tab.pointer_down()
  tab.press(each("2", "c", "l", "n", "h", "ctrl+z", "s", "b"))
  tab.pointer_up()
  expect tab.is_visible("Glance E, not placed")
}

test "a button in the middle of a drag doesn't put the glance down" {
  set_time_limit(120s)
  tab = open_tab("/?wall=3")
  tab.click("Glance E, not placed")
  paint_all(tab, "red")
  tab.click("Hint")
  tab.click("Glance E, not placed")
  touch_tile(tab, 5, 1, 2)
  expect whereabouts(tab).starts_with("Glance E is at row 3, column 1.")
  tab.click(
    each("Paint gray", "Erase", "Show me", "Paint in my notes", "Lift off", "Undo", "Start over")
  )
  if each(true, false) { tab.cancel_touch() } else { tab.finger_up() }
  if tab.is_visible("Keep my work") { tab.click("Keep my work") }
  choose_glance(tab, 'E')
  expect whereabouts(tab).starts_with("Where did glance E land?")
}

test "a hint that's asked for during a drag doesn't call the glance's right place wrong" {
  tab = wall_3_with_e_left()
  click_tile(tab, 5, 1, 2)
  touch_tile(tab, 5, 1, 2)
  slide_to_tile(tab, 5, 3, 0)
  expect whereabouts(tab).starts_with("Glance E is at row 1, column 3.")
  tab.click("Hint")
  slide_to_tile(tab, 5, 1, 2)
  tab.finger_up()
  expect whereabouts(tab).starts_with("Glance E is at row 3, column 1.")
  expect hint_shown(tab) == "Glance E can tell you the tile at row 3, column 1."
}

test "a glance that's lifted off while it's held stays off" {
  tab = open_tab("/?wall=3")
  tab.click("Glance E, not placed")
  touch_tile(tab, 5, 1, 2)
  tab.click("Lift off")
  tab.finger_up()
  expect tab.is_visible("Glance E, not placed")
}

test "a glance that's only being held isn't supposed" {
  tab = open_tab("/?wall=3")
  tab.click("Glance E, not placed")
  touch_tile(tab, 5, 1, 2)
  tab.click("Suppose")
  tab.finger_up()
  expect tab.is_visible("Glance E, not placed") and tab.is_disabled("Undo")
}

test "Start over has nothing to ask about a glance that's only being held" {
  tab = open_tab("/?wall=3")
  tab.click("Glance E, not placed")
  touch_tile(tab, 5, 1, 2)
  tab.click("Start over")
  tab.finger_up()
  expect tab.count(css("dialog")) == 0 and tab.is_visible("Glance E, not placed")
}

test "in the middle of a drag, B does what's on offer, at the place that the glance goes back to" {
  tab = open_tab("/?wall=3")
  press_keys(tab, "p shift+down b")
  point_at_tile(tab, 5, 0, 0)
  tab.pointer_down()
  point_at_tile(tab, 5, 1, 0)
  expect whereabouts(tab).starts_with("Glance E is at row 1, column 2.")
  expect mark_button(tab) == "Unmark place"
  tab.press("b")
  tab.pointer_up()
  expect whereabouts(tab).starts_with("Glance E is at row 1, column 1.") and marks_listed(tab) == ""
}

test "a trial's buttons and Mark place act where the held glance goes back to" {
  set_time_limit(120s)
  tab = wall_9_with_c_in(4)
  put_glance(tab, 'E', 1, 5)
  choose_glance(tab, 'C')
  tab.click("Suppose")
  choose_glance(tab, 'E')
  touch_tile(tab, 7, 5, 1)
  slide_to_tile(tab, 7, 5, 2)
  expect whereabouts(tab).starts_with("Glance E is at row 2, column 5.")
  button = each("Read on", "Keep", "Drop", "Rule out", "Mark place")
  tab.click(button)
  tab.finger_up()
  choose_glance(tab, 'E')
  expect whereabouts(tab).starts_with("Glance E is at row 1, column 5.")
  expect trial_status(tab).ends_with("Read on painted 21 tiles. Nothing is left to read.")
    == (button == "Read on")
  expect marks_listed(tab)
    == (if button == "Mark place" { "Ruled out for glance E: row 1, column 5." } else { "" })
}

// The cursor is on a tile that no glance covers, until dragging C brings D over it.
test "Lift off in the middle of a drag leaves the glance that the page named chosen" {
  set_time_limit(120s)
  tab = wall_9_with_c_in(4)
  click_tile(tab, 7, 4, 0)
  expect whereabouts(tab).starts_with("Glance C is at row 4, column 4.")
  touch_tile(tab, 7, 4, 4)
  slide_to_tile(tab, 7, 5, 4)
  expect whereabouts(tab).starts_with("Glance D is at row 1, column 3.")
  tab.click("Lift off")
  tab.finger_up()
  expect whereabouts(tab).starts_with("Where did glance D land?")
}
