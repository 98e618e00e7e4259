import test_tabs { open_tab }
import ./player { advice, bench, hold, press_keys, wall_colors, whereabouts }

with test_tabs

test "a wall is solved by the keys alone, and then they can't spoil it" {
  tab = open_tab("/")
  press_keys(tab, "2 3 3 4 n n 6 7 n 4 5")
  expect tab.is_visible("Ribbon")
  press_keys(tab, "1 backspace h")
  expect tab.is_visible("Ribbon")
  tab.press("ctrl+z")
  expect wall_colors(tab).ends_with("; green blank blue magenta")
}

test "the arrows move the cursor, and a true tile takes no paint" {
  tab = open_tab("/")
  press_keys(tab, "right right 2 down down 6")
  expect wall_colors(tab) == "blank blank green cyan; blank blank cyan blue; blank blank blue blank"
}

test "a glance is placed, moved and lifted by the keys" {
  tab = open_tab("/?wall=3")
  press_keys(tab, "p shift+down")
  expect whereabouts(tab).starts_with("Glance E is at row 1, column 1.")
  press_keys(tab, "shift+down shift+down shift+down shift+right")
  expect whereabouts(tab).starts_with("Glance E is at row 3, column 2.")
  tab.press("l")
  expect tab.is_visible("Glance E, not placed")
}

test "keys don't reach the wall from a dialog" {
  tab = open_tab("/")
  tab.click("Walls")
  press_keys(tab, "2 escape")
  expect tab.is_disabled("Undo")
}

test "the left and up arrows move the cursor back" {
  tab = open_tab("/")
  press_keys(tab, "down down right right left up 7")
  expect wall_colors(tab)
    == "blank blank green cyan; blank magenta cyan blue; blank blank blank blank"
}

test "the keys erase, undo and redo, and what's redone is saved" {
  tab = open_tab("/")
  press_keys(tab, "6 backspace")
  expect wall_colors(tab).starts_with("blank blank green cyan;")
  press_keys(tab, "ctrl+z ctrl+z ctrl+shift+z")
  tab.reload()
  expect wall_colors(tab).starts_with("blue blank green cyan;")
}

test "a key paints in a glance's notes" {
  tab = open_tab("/?wall=3")
  press_keys(tab, "p 2 shift+down shift+down shift+down")
  expect wall_colors(tab).ends_with("; blank blank blank blank blank")
  tab.press("c")
  expect wall_colors(tab).ends_with("; blank blank red blank blank")
}

test "the keys get back to a note whose ghost isn't known" {
  tab = open_tab("/?wall=3")
  press_keys(tab, "p left 2 n p")
  expect advice(tab).starts_with("This tile's ghost made a red tile look cyan.")
  press_keys(tab, "o backspace")
  expect bench(tab)[2] == "Under glance E: blank blank blank; blank blank blank"
}

test "holding the hint's key doesn't give the wall away" {
  tab = open_tab("/")
  hold(tab, "h", 20)
  expect wall_colors(tab).starts_with("blank blank green cyan;") and tab.is_visible("Show me")
}

test "a held key acts once, unless it travels" {
  set_time_limit(120s)
  (key, presses) = each(("2", 1), ("h", 1), ("o", 1), ("enter", 1), ("right", 2), ("n", 2))

  (held, pressed) = (open_tab("/"), open_tab("/", browser: "other"))
  for tab in [held, pressed] { tab.focus("Hint") }
  hold(held, key, 1)
  for _ in 0..presses { pressed.press(key) }
  expect held.screen() == pressed.screen()
}
