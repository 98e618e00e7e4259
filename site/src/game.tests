import test_tabs { open_tab }

with test_tabs

test "a patchwork's address gives a friend the same puzzle" {
  tab = open_tab("/")
  tab.click("Walls")
  tab.click("Medium, 6 × 5")
  expect tab.address().starts_with("/?wall=medium-")
  friend = open_tab(tab.address(), browser: "friend")
  expect friend.screen() == tab.screen()
}

test "an address that names no wall says so" {
  tab = open_tab("/?wall=99")
  expect tab.is_visible("That address names no wall, so here's Wall 1.")
  expect tab.address() == "/?wall=1"
}
