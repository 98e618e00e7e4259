// What one tab finds when it comes back to a wall.
import test_tabs { open_tab }
import ../player { wall_colors }
import ../stored { open_with_text, store_text }

with test_tabs

test "each wall keeps its own work, through Back and a reload" {
  tab = open_tab("/")
  expect tab.address() == "/?wall=1"
  tab.click("Paint red")
  tab.click("Walls")
  expect tab.is_visible("Wall 1, begun")
  tab.click("Wall 3, 5 × 4")
  expect tab.address() == "/?wall=3" and tab.is_disabled("Undo")
  expect wall_colors(tab)
    == "blank blank blank blank blank; blank blank red red red; blank blank red red blue; blank blank blank blank blank"

  tab.back()
  expect wall_colors(tab).starts_with("red blank green cyan;")
  tab.reload()
  expect wall_colors(tab).starts_with("red blank green cyan;")
}

test "a later visit opens the latest wall" {
  tab = open_tab("/")
  tab.click("Walls")
  tab.click("Wall 4, 5 × 5")
  tab.visit("/")
  expect tab.address() == "/?wall=4"
}

// The page runs as JavaScript, and the catalog's own tests don't.
test "work that an earlier visit saved on a patchwork still solves it" {
  paint = `[{"x":0,"y":0},"red"],[{"x":1,"y":0},"yellow"],[{"x":2,"y":0},"red"],`
    + `[{"x":3,"y":0},"gray"],[{"x":2,"y":1},"green"],[{"x":3,"y":1},"magenta"],`
    + `[{"x":2,"y":2},"gray"],[{"x":3,"y":2},"red"],[{"x":0,"y":3},"yellow"],`
    + `[{"x":1,"y":3},"cyan"],[{"x":2,"y":3},"cyan"]`
  stored = `{"latest":"small-4711","solved":[],"attempts":{"small-4711":{"paint":[`
    + paint
    + `],"landings":[[3,{"x":0,"y":2}],[4,{"x":2,"y":1}]],`
    + `"notes":[[{"number":5,"cell":{"x":1,"y":1}},"green"]]}}}`

  tab = open_with_text("/", stored)
  tab.click("Glance E, open")
  tab.click("Paint in my notes")
  expect tab.is_visible("Every glance is explained")
}

test "saved work that's damaged, or is off the wall, gives a fresh start" {
  stray = `{"attempts":{"1":{"paint":[[{"x":0,"y":0},"red"],[{"x":9,"y":0},"red"]]}}}`
  tab = open_with_text("/", each("nonsense", stray))
  expect wall_colors(tab).starts_with("blank blank green cyan;")
}

test "saved text that can't be read is set aside, and saving goes on" {
  tab = open_tab("/?wall=1")
  store_text(tab, "nonsense")
  tab.click("Paint red")
  tab.reload()
  expect wall_colors(tab).starts_with("red blank green cyan;")
  expect tab.stored(:local, "progress.unread") == "nonsense"
}
