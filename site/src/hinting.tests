// Asking for a hint and following it, on the page.
import test_tabs { open_tab }
import ./player { advice, bench, hint_shown, paint_all, press_keys, wall_colors, whereabouts }
import ./stored { open_after_hints }

with test_tabs

test "a hint says where to look before it gives anything away" {
  tab = open_tab("/")
  tab.click("Glance D, open")
  tab.click("Hint")
  expect hint_shown(tab) == "Glance A can tell you the tile at row 1, column 1."
  expect advice(tab).starts_with("The green tile left") and wall_colors(tab).starts_with("blank")
  tab.click("Show me")
  expect wall_colors(tab).starts_with("red blank") and tab.is_visible("Hint")
}

test "a hint goes away once the wall changes" {
  tab = open_tab("/")
  tab.click("Paint blue")
  tab.click("Hint")
  expect hint_shown(tab) == "The tile at row 1, column 1 is the wrong color."
  expect tab.is_visible("Erase it")
  tab.click(each("Undo", "Paint red"))
  expect not tab.is_visible("Erase it")
}

test "a hint about a wrong note doesn't blame the right one that the cursor moves to" {
  tab = open_tab("/?wall=3")
  press_keys(tab, "p 2 left 2 h right")
  expect advice(tab).contains("just as you saw")
  expect hint_shown(tab) == "The note at row 2, column 2 of glance E is the wrong color."
}

test "a hint counts the player's notes before it says to read on" {
  set_time_limit(120s)
  tab = open_after_hints("9", 9)
  tab.click("Hint")
  expect hint_shown(tab)
    == "Glance C has only one place left. The others clash once you read on from them."
  paint_all(tab, "yellow yellow yellow yellow yellow yellow blue blue blue")
  expect bench(tab)[2]
    == "Under glance C: yellow yellow yellow; yellow yellow yellow; blue blue blue"
  tab.click("Hint")
  expect hint_shown(tab) == "Glance C has only one place where nothing clashes."
  tab.click("Show me")
  expect whereabouts(tab).starts_with("Glance C is at row 4, column 4.")
}

test "one more note can be what leaves a glance with only one place" {
  set_time_limit(120s)
  tab = open_after_hints("9", 9)
  paint_all(tab, "yellow yellow yellow")
  expect bench(tab)[2].starts_with("Under glance C: yellow yellow yellow; blank blank blank;")
  tab.click("Hint")
  expect hint_shown(tab)
    == "Glance C has only one place left. The others clash once you read on from them."
  tab.click("Paint yellow")
  expect bench(tab)[2].starts_with("Under glance C: yellow yellow yellow; yellow blank blank;")
  tab.click("Hint")
  expect hint_shown(tab) == "Glance C has only one place where nothing clashes."
}
