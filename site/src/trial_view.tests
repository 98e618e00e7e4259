import test_tabs { BrowserTab, css, open_tab }
import ./player {
  bench, choose_glance, click_tile, drag_tile, hint_shown, middle_of, open_after_hints, press_keys,
  put_glance, trial_status, wall_colors, whereabouts,
}

with test_tabs

// Wall 9 after nine hints, with glance C at row 4 and in this column.
fn wall_9_with_c_in(column: Int) -> BrowserTab {
  tab = open_after_hints("9", 9)
  put_glance(tab, 'C', 4, column)
  tab
}

const begun =
  "cyan yellow yellow blank blank blank blank; cyan yellow blue blank blank blank blank; "
    + "red yellow yellow blank blank blank blank; cyan cyan yellow blank blank blank blank; "
    + "blue blue yellow blank blank blank blank; blue blue blue blank blank blank blank"

test "Suppose is only offered for a glance that the player has placed" {
  set_time_limit(120s)
  tab = open_tab("/?wall=3")
  for letter in "ABCDE".bytes {
    choose_glance(tab, letter)
    tab.press("s")
    expect not tab.is_visible("Suppose") and tab.is_disabled("Undo")
  }

  tab.press("shift+down")
  tab.click("Suppose")
  expect trial_status(tab) == "Supposing glance E at row 1, column 1."
  expect not tab.is_visible("Suppose")
}

test "a trial holds its glances, has no hints, and is dropped from another tab after a reload" {
  set_time_limit(120s)
  tab = wall_9_with_c_in(4)
  tab.click("Suppose")
  supposed = tab.stored(:local, "progress")
  for (letter, x, y) in [(u8('C'), 4, 4), (u8('D'), 2, 1)] {
    choose_glance(tab, letter)
    drag_tile(tab, 7, (x, y), (x + 1, y))
    press_keys(tab, "shift+right shift+left l h h")
    expect not tab.is_visible("Lift off") and tab.stored(:local, "progress") == supposed
  }

  expect whereabouts(tab)
    == "Glance D is at row 1, column 2. It stays there with C until the trial ends."
  expect hint_shown(tab).starts_with("Hints are off in a trial") and tab.is_disabled("Hint")

  click_tile(tab, 7, 0, 0)
  tab.click("Paint red")
  expect tab.is_visible("Glance A, has a clash") and tab.is_visible("Glance B, has a clash")
  click_tile(tab, 7, 0, 1)
  tab.click("Erase")
  choose_glance(tab, 'F')
  tab.click("Paint green")
  put_glance(tab, 'E', 1, 5)
  tried = wall_colors(tab)
  tab.reload()
  second = open_tab("/?wall=9")
  for either in [tab, second] {
    expect trial_status(either) == "Supposing glance C at row 4, column 4."
    expect wall_colors(either) == tried and tried != begun
  }

  second.click("Drop")
  for either in [tab, second] {
    expect wall_colors(either) == begun and trial_status(either) == ""
    expect either.is_visible("Glance E, not placed")
    choose_glance(either, 'F')
    expect not bench(either)[2].contains("green")
    choose_glance(either, 'C')
    expect whereabouts(either).starts_with("Glance C is at row 4, column 4. Drag")
  }

  second.click("Undo")
  for either in [tab, second] {
    expect trial_status(either) == "Supposing glance C at row 4, column 4."
    expect wall_colors(either) == tried
    choose_glance(either, 'F')
    expect bench(either)[2].contains("green")
  }
}

test "a glance that's only being held isn't supposed" {
  tab = open_tab("/?wall=3")
  tab.click("Glance E, not placed")
  (x, y) = middle_of(tab, 5, 1, 2)
  tab.finger_down(css("#wall"), x, y)
  tab.click("Suppose")
  tab.finger_up()
  expect tab.is_visible("Glance E, not placed") and tab.is_disabled("Undo")
}

test "a screen reader is told of the tiles that a trial has painted, and of no others" {
  tab = open_tab("/?wall=3")
  press_keys(tab, "2 6 p shift+down s n 2")
  expect wall_colors(tab)
    .ends_with("; blank red red red blue; blank blue tentative red blank blank")
  expect bench(tab)[2] == "Under glance A: red red red; blue tentative red blank"
  tab.press("k")
  expect wall_colors(tab).ends_with("; blank blue red blank blank")
  expect bench(tab)[2] == "Under glance A: red red red; blue red blank"
}
