// Marking and unmarking a place, and clearing the marks, on the page.
import test_tabs { css, open_tab }
import ./catalog { WallId }
import ./focus { focus_on }
import ./pixels { marks_drawn, tile_area, wall_picture }
import ./player {
  choose_glance, click_tile, hint_shown, hold, is_on_phone_screen, listed, mark_button,
  marks_listed, press_keys, put_glance, trial_status, wall_9_begun, wall_9_with_c_in, wall_colors,
  whereabouts,
}
import ./positions { after_hints, with_glance_at }
import ./stored { open_after_hints, stored_progress, stored_text }
import ./wall_scene { wall_scene }

with test_tabs

test "Mark place leaves the glance where it is, and B takes back just one mark" {
  set_time_limit(120s)
  tab = wall_9_with_c_in(3)
  (tiles, place) = (wall_colors(tab), whereabouts(tab))
  expect place.starts_with("Glance C is at row 4, column 3.")
  expect tab.is_visible("Glance D, has a clash")
  tab.click("Mark place")
  expect whereabouts(tab) == place and wall_colors(tab) == tiles
  expect tab.is_visible("Glance D, has a clash") and tab.is_focused("Unmark place")
  expect marks_listed(tab) == "Ruled out for glance C: row 4, column 3."
  expect marks_drawn(tab) == [(4, 3)]
  choose_glance(tab, 'D')
  expect marks_drawn(tab) == [(1, 1)] and mark_button(tab) == "Unmark place"
  choose_glance(tab, 'C')
  tab.click("Undo")
  expect marks_listed(tab) == "" and whereabouts(tab) == place and mark_button(tab) == "Mark place"
  tab.click("Redo")
  expect marks_drawn(tab) == [(4, 3)]

  put_glance(tab, 'C', 4, 5)
  expect mark_button(tab) == "Mark place"
  choose_glance(tab, 'D')
  tab.press("b")
  expect whereabouts(tab).starts_with("Glance D is at row 1, column 3.")
  choose_glance(tab, 'C')
  expect marks_drawn(tab) == [(4, 3), (4, 5)]
  tab.press("b")
  expect marks_drawn(tab) == [(4, 3)]
  tab.click("Clear marks")
  expect marks_drawn(tab).is_empty()
}

test "Unmark place removes a mark that Rule out made, and no other" {
  set_time_limit(120s)
  tab = wall_9_with_c_in(3)
  for _ in 0..2 {
    press_keys(tab, "s x")
    put_glance(tab, 'C', 4, 5)
  }

  tab.click("Unmark place")
  expect marks_listed(tab) == "Ruled out for glance C: row 4, column 3."
  expect tab.is_focused("Mark place")
}

test "the true place can be marked, and only a hint says that it's wrong" {
  tab = wall_9_with_c_in(4)
  tab.press("b")
  expect marks_listed(tab) == "Ruled out for glance C: row 4, column 4."
  expect tab.count(css(".is-clashing")) == 0
  tab.click("Hint")
  expect hint_shown(tab) == "The mark for glance C at row 4, column 4 is wrong."
  tab.click("Remove it")
  expect marks_listed(tab) == "" and mark_button(tab) == "Mark place"
  expect whereabouts(tab).starts_with("Glance C is at row 4, column 4.")
}

// Column 4 is the true place, 5 is false with no cross, and 3 has a cross.
test "on a true place or a false one, a press changes only the button and the list of marks" {
  set_time_limit(120s)
  column = each(3, 4, 5)
  tab = wall_9_with_c_in(column)
  before = tab.screen()
  tab.press("b")
  listed = "Ruled out for glance C: row 4, column {column}.\n[Clear marks]"
  expect tab.screen()
    == before.replace("[Mark place]", "[Unmark place]").replace("[Suppose]", "[Suppose]\n{listed}")
  tab.press("b")
  expect tab.screen() == before
}

test "a glance that's fixed or has no place can't be marked" {
  set_time_limit(120s)
  tab = open_tab("/?wall=3")
  for letter in "ABCDE".bytes {
    choose_glance(tab, letter)
    tab.press("b")
    expect mark_button(tab) == "" and marks_listed(tab) == "" and tab.is_disabled("Undo")
  }

  tab.press("shift+down")
  expect mark_button(tab) == "Mark place"
}

test "a phone shows Mark place with the whole wall, and a held key marks once" {
  set_time_limit(120s)
  tab = open_tab("/?wall=12")
  tab.resize(390, 700)
  put_glance(tab, 'D', 2, 2)
  for target in [css("#wall"), "Suppose", "Mark place"] { expect is_on_phone_screen(tab, target) }
  box = tab.bounding_box("Mark place")
  key = each("b", "enter")
  if key == "enter" { tab.focus("Mark place") }
  hold(tab, key, each(1, 2))
  expect marks_listed(tab) == "Ruled out for glance D: row 2, column 2."
  expect is_on_phone_screen(tab, css("#wall")) and tab.bounding_box("Unmark place") == box
  tab.click("Undo")
  expect marks_listed(tab) == "" and whereabouts(tab).starts_with("Glance D is at row 2, column 2.")
}

test "three buttons under the wall leave the paints in view on a small laptop" {
  tab = open_tab("/?wall=9")
  tab.resize(each(860, 1366), 660)
  choose_glance(tab, 'C')
  press_keys(tab, "right 1 shift+down")
  expect tab.is_visible("Paint in my notes") and mark_button(tab) == "Mark place"
  paint = tab.bounding_box(css(".paints button:first-child canvas"))
  expect paint.y + paint.height <= 660.0
}

test "in a trial, only the other glances can be marked, and only Keep keeps that" {
  set_time_limit(120s)
  tab = open_tab("/?wall=9")
  put_glance(tab, 'E', 1, 1)
  tab.press("b")
  put_glance(tab, 'C', 4, 3)
  tab.press("s")
  supposed = stored_text(tab)
  for letter in "CD".bytes {
    choose_glance(tab, letter)
    tab.press("b")
    expect mark_button(tab) == "" and stored_text(tab) == supposed
  }

  choose_glance(tab, 'E')
  tab.click("Unmark place")
  tab.press("shift+right")
  tab.click("Mark place")
  tab.reload()
  (ending, column) = each(("Keep", 2), ("Drop", 1), ("Rule out", 1))
  tab.click(ending)
  choose_glance(tab, 'E')
  expect marks_listed(tab) == "Ruled out for glance E: row 1, column {column}."
  tab.click("Undo")
  expect marks_listed(tab) == "Ruled out for glance E: row 1, column 2."
  expect trial_status(tab) == "Supposing glance C at row 4, column 3."
}

test "a phone shows Unmark place with the whole wall in a trial, with notes to paint in" {
  set_time_limit(120s)
  tab = open_tab("/?wall=12")
  tab.resize(390, 700)
  choose_glance(tab, 'D')
  press_keys(tab, "shift+down s n n n 2 shift+down b r")
  for target in [
    css("#wall"), "Unmark place", "Paint in my notes", css("#lit-line"), "Drop", css("#trial"),
  ] {
    expect is_on_phone_screen(tab, target)
  }

  expect not tab.overflows_horizontally(css("html"))
}

test "the help teaches marking, and lists its key" {
  tab = open_tab("/")
  tab.click("How to play")
  for label in ["Mark place", "Unmark place"] { expect tab.has_text(css(".help ul"), label) }
  tab.click("Keys")
  expect tab.has_text(css(".help details"), "Mark or unmark the glance's place")
}

test "a mark leaves its glance's letter whole, and the letter leaves the mark whole" {
  set_time_limit(120s)
  (row, (width, height)) = (each(2, 1), each((1280, 800), (390, 700)))
  work = with_glance_at(after_hints(:exhibit(9), 9), 5, row, 4)
  tag = wall_scene(work, focus_on(work, 5)).layers.first_where(it => it.shape == :tag("E", :solid))
    else panic("the frame has a tag")

  tab = open_after_hints("9", 9)
  tab.resize(width, height)
  put_glance(tab, 'E', row, 4)
  letter = wall_picture(tab).pixels_in(tag.area.grown(-1.0))
  expect letter.any(pixel => pixel.r < 100) and letter.any(pixel => pixel.r > 200)
  tab.press("b")
  expect wall_picture(tab).pixels_in(tag.area.grown(-1.0)) == letter

  // The mark's ring looks just as it does once the glance and its letter have been lifted off.
  ring = tile_area(7, 3, row - 1).grown(-7.0).corner(16.0)
  mark = wall_picture(tab).pixels_in(ring)
  tab.press("l")
  expect marks_drawn(tab) == [(row, 4)] and wall_picture(tab).pixels_in(ring) == mark
}

test "a place that's marked with one press is shared, saved and listed, until it's unmarked" {
  set_time_limit(120s)
  (first, second) = (open_tab("/?wall=small-7"), open_tab("/?wall=small-7"))
  put_glance(first, 'E', 1, 2)
  press_keys(first, "b l")
  first.reload()
  for tab in [second, first] {
    choose_glance(tab, 'E')
    expect marks_listed(tab) == "Ruled out for glance E: row 1, column 2."
    expect listed(tab) == ["Small patchwork 7 0 tiles painted"]
  }

  put_glance(first, 'E', 1, 2)
  press_keys(first, "b l")
  for tab in [first, second] { expect listed(tab).is_empty() and marks_listed(tab) == "" }
}

test "marks are cleared in one move, but not in a trial" {
  tab = wall_9_with_c_in(5)
  press_keys(tab, "s x")
  put_glance(tab, 'C', 4, 3)
  press_keys(tab, "s m")
  expect marks_listed(tab).ends_with(": row 4, column 5.") and not tab.is_visible("Clear marks")
  tab.press("x")
  both = "Ruled out for glance C: row 4, column 3; row 4, column 5."
  expect marks_listed(tab) == both
  if each(true, false) { tab.click("Clear marks") } else { tab.press("m") }
  expect marks_listed(tab) == ""
  tab.click("Undo")
  expect marks_listed(tab) == both
}

test "a hint removes just the mark that's on the true place, which blocks nothing" {
  set_time_limit(120s)
  tab = wall_9_with_c_in(5)
  press_keys(tab, "s x")
  put_glance(tab, 'C', 4, 4)
  press_keys(tab, "s x n n h")
  expect hint_shown(tab) == "The mark for glance C at row 4, column 4 is wrong."
  tab.click("Remove it")
  expect marks_drawn(tab) == [(4, 5)] and wall_colors(tab) == wall_9_begun
  tab.click("Undo")
  expect marks_drawn(tab) == [(4, 4), (4, 5)]

  // The wall is finished by hand, with the wrong mark still on it.
  for (number, place) in WallId.exhibit(9).level().answer.places.into_list()[3..] {
    put_glance(tab, u8(Int('A') + number - 1), place.y + 1, place.x + 1)
  }

  for y, row in "yccc yccg yccy yyyy yyyb bbbb".words().list() {
    for x, initial in row.bytes {
      click_tile(tab, 7, x + 3, y)
      tab.press("{("-rygcbm".find(initial) else panic("it's a color")) + 1}")
    }
  }

  expect tab.is_visible("Duck")
}

test "a hint names a wrong mark by the first of the joined glances, and turns to that one" {
  set_time_limit(120s)
  tab = open_after_hints("9", 9)
  put_glance(tab, 'D', 1, 2)
  press_keys(tab, "b l")
  choose_glance(tab, 'E')
  tab.click("Hint")
  expect hint_shown(tab) == "The mark for glance C at row 4, column 4 is wrong."
  expect tab.attribute("Glance C, not placed", "aria-pressed") == "true"
  tab.click("Remove it")
  expect marks_listed(tab) == "" and stored_progress(tab).attempts["9"].marks.is_empty()
}
