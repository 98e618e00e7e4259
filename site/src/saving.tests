// What the page saves when storage fills up, and when tabs share it.
import test_tabs { BrowserTab, open_tab }
import ./player { wall_colors }

with test_tabs

const warning = "Your changes couldn't be saved on this device."

fn paint_with_storage_full(tab: BrowserTab, color: Str) {
  tab.set_storage_full(true)
  tab.click("Paint {color}")
  expect tab.is_visible(warning)
  tab.set_storage_full(false)
}

test "once there's room, a move saves its whole wall, and keeps another tab's" {
  (first, second) = (open_tab("/?wall=1"), open_tab("/?wall=3"))
  paint_with_storage_full(first, "red")
  second.click("Paint cyan")
  first.click("Paint yellow")
  expect not first.is_visible(warning)
  for tab in [first, second] { tab.reload() }
  expect wall_colors(first).starts_with("red yellow green cyan;")
  expect wall_colors(second).contains("; blank cyan red red blue;")
}

test "another tab's saved work replaces what couldn't be saved, and saving goes on" {
  (first, second) = (open_tab("/?wall=1"), open_tab("/?wall=1"))
  paint_with_storage_full(first, "red")
  second.click("Paint blue")
  expect wall_colors(first).starts_with("blue blank green cyan;") and first.is_disabled("Undo")
  first.click("Paint yellow")
  expect not first.is_visible(warning)
  first.reload()
  expect wall_colors(first).starts_with("blue yellow green cyan;")
}

test "a move that can't be saved says so, even after the notice was dismissed" {
  tab = open_tab("/?wall=1")
  paint_with_storage_full(tab, "red")
  tab.click("Dismiss")
  expect not tab.is_visible(warning)
  paint_with_storage_full(tab, "yellow")
}
