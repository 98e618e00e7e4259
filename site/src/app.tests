import test_tabs { css, open_tab }

with test_tabs

test "a tile is painted, undone and redone" {
  tab = open_tab("/")
  tab.click("Paint red")
  expect tab.name_of(css("#wall")).starts_with("The wall: red blank green cyan;")
  tab.click("Undo")
  expect tab.name_of(css("#wall")).starts_with("The wall: blank blank green cyan;")
  expect tab.is_disabled("Undo")
  tab.click("Redo")
  expect tab.name_of(css("#wall")).starts_with("The wall: red blank green cyan;")
}
