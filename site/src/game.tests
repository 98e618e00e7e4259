// The wall that an address opens.
import test_tabs { open_tab }
import ./player { wall_colors }

with test_tabs

test "a patchwork's address gives a friend the same puzzle" {
  tab = open_tab("/")
  tab.click("Walls")
  tab.click("Medium, 6 × 5")
  expect tab.address().starts_with("/?wall=medium-")
  friend = open_tab(tab.address(), browser: "friend")
  expect friend.screen() == tab.screen()
}

test "an address that names no wall says so" {
  tab = open_tab("/?wall=99")
  expect tab.is_visible("That address names no wall, so here's Wall 1.")
  expect tab.address() == "/?wall=1"
}

test "a large patchwork's address opens the puzzle that was recorded for it" {
  tab = open_tab("/?wall=large-4711")
  tab.click("Paint red")
  painted = wall_colors(tab).replace(";", "").words().list().map(word => Text(word))
  found = List.filled_by(49, i => (i / 7 + 1, i % 7 + 1, painted[i])).filter(it => it.2 != "blank")
  expect found == [(1, 4, "magenta"), (2, 3, "cyan"), (2, 5, "magenta"), (4, 5, "red")]
}

test "an address with leading zeros opens the same patchwork, with its work" {
  tab = open_tab("/?wall=small-7")
  tab.click("Paint red")
  tab.visit("/?wall=small-007")
  expect tab.is_visible("Small patchwork 7")
  expect wall_colors(tab).starts_with("blank blank red blank;")
}
