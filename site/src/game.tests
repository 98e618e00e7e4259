import test_tabs { css, open_tab }
import ./player { drag_tile, press_keys, trial_status, wall_colors }
import ./samples { tiles }
import ./stored { open_with_text, store_progress, store_text, stored_progress, stored_text }

with test_tabs

test "each wall keeps its own work, through Back and a reload" {
  tab = open_tab("/")
  expect tab.address() == "/?wall=1"
  tab.click("Paint red")
  tab.click("Walls")
  expect tab.is_visible("Wall 1, begun")
  tab.click("Wall 3, 5 × 4")
  expect tab.address() == "/?wall=3" and tab.is_disabled("Undo")
  expect wall_colors(tab)
    == "blank blank blank blank blank; blank blank red red red; blank blank red red blue; blank blank blank blank blank"

  tab.back()
  expect wall_colors(tab).starts_with("red blank green cyan;")
  tab.reload()
  expect wall_colors(tab).starts_with("red blank green cyan;")
}

test "a later visit opens the latest wall" {
  tab = open_tab("/")
  tab.click("Walls")
  tab.click("Wall 4, 5 × 5")
  tab.visit("/")
  expect tab.address() == "/?wall=4"
}

test "a patchwork's address gives a friend the same puzzle" {
  tab = open_tab("/")
  tab.click("Walls")
  tab.click("Medium, 6 × 5")
  expect tab.address().starts_with("/?wall=medium-")
  friend = open_tab(tab.address(), browser: "friend")
  expect friend.screen() == tab.screen()
}

test "an address that names no wall says so" {
  tab = open_tab("/?wall=99")
  expect tab.is_visible("That address names no wall, so here's Wall 1.")
  expect tab.address() == "/?wall=1"
}

test "starting over can be undone" {
  tab = open_tab("/")
  expect tab.is_disabled("Start over")
  tab.click("Paint red")
  tab.click("Start over")
  tab.click("Clear my work")
  expect wall_colors(tab).starts_with("blank blank green cyan;")
  tab.click("Undo")
  tab.reload()
  expect wall_colors(tab).starts_with("red blank green cyan;")
}

test "two tabs on one wall share their work, and neither can undo the other's" {
  (first, second) = (open_tab("/?wall=1"), open_tab("/?wall=1"))
  first.click("Paint red")
  second.click("Glance A, open")
  second.click("Paint yellow")
  expect wall_colors(first).starts_with("red yellow green cyan;")
  expect first.is_disabled("Undo") and not second.is_disabled("Undo")
}

test "a tab that was frozen doesn't paint over what another saved meanwhile" {
  tab = open_tab("/?wall=1")
  theirs = `{"attempts":{"1":{"paint":[[{"x":0,"y":2},"green"],[{"x":1,"y":2},"cyan"]]}}}`
  store_text(tab, theirs, is_heard: false)
  tab.click("Paint red")
  expect tab.is_visible("Another tab had changed this wall, so that move wasn't made.")
  tab.reload()
  expect wall_colors(tab).ends_with("; green cyan blank blank")
}

test "no move replaces saved work that the player hasn't seen" {
  set_time_limit(120s)
  tab = open_tab("/?wall=3")

  // After these, every kind of move has something to change, and a hint is waiting to be followed.
  press_keys(tab, "2 p left 3 shift+down shift+right ctrl+z h")
  theirs = `{"attempts":{"3":{"paint":[[{"x":4,"y":3},"blue"]]}}}`
  store_text(tab, theirs, is_heard: false)
  match each("2", "shift+right", "c", "l", "h", "ctrl+z", "ctrl+shift+z", "drag", "start over") {
    "drag" => drag_tile(tab, 5, (1, 0), (2, 0))
    "start over" => tab.click("Start over")
    key => tab.press(key)
  }

  expect stored_text(tab) == theirs
  expect wall_colors(tab).ends_with("; blank blank blank blank blue") and tab.is_disabled("Undo")
}

test "nor does a trial's command, or a change to the marks" {
  set_time_limit(120s)
  (earlier, key) =
    each(("", "s"), ("", "m"), ("", "b"), ("s", "r"), ("s", "k"), ("s", "d"), ("s", "x"))
  tab = open_tab("/?wall=3")
  press_keys(tab, "p shift+down s x shift+down {earlier}")
  theirs = `{"attempts":{"3":{"paint":[[{"x":4,"y":3},"blue"]]}}}`
  store_text(tab, theirs, is_heard: false)
  tab.press(key)
  expect tab.is_visible("Another tab had changed this wall, so that move wasn't made.")
  expect stored_text(tab) == theirs and trial_status(tab) == ""
}

test "a hint goes away when another tab changes the wall" {
  (first, second) = (open_tab("/?wall=1"), open_tab("/?wall=1"))
  first.click("Paint blue")
  first.click("Hint")
  expect first.is_visible("Erase it")
  second.click("Paint red")
  expect wall_colors(first).starts_with("red blank") and not first.is_visible("Erase it")
}

test "two tabs on different walls leave each other alone" {
  (first, second) = (open_tab("/?wall=1"), open_tab("/?wall=3"))
  first.click("Paint red")
  second.click("Paint cyan")
  expect not first.is_disabled("Undo")
  first.reload()
  expect wall_colors(first).starts_with("red blank green cyan;")
}

test "a patchwork that's open keeps its work while another tab plays fifty more" {
  set_time_limit(120s)
  (first, second) = (open_tab("/?wall=small-100"), open_tab("/?wall=1"))
  first.click("Paint red")
  painted = wall_colors(first)
  for seed in 0..50 {
    second.visit("/?wall=small-{seed}")
    second.click("Paint red")
  }

  expect wall_colors(first) == painted and not first.is_disabled("Undo")
  second.visit("/?wall=small-100")
  expect wall_colors(second) != painted
  first.click("Paint blue")
  expect wall_colors(second) == wall_colors(first)
}

// The other tab is played here, by saving as the page does.
test "another tab changes what's on a wall only by playing that wall" {
  set_time_limit(120s)
  (address, others, then_clears) = (each("2", "small-100"), each(1, 55), each(false, true))
  tab = open_tab("/?wall={address}")
  blank = wall_colors(tab)
  tab.click("Paint red")
  painted = wall_colors(tab)
  var theirs = stored_progress(tab)
  for seed in 0..others {
    theirs.record(:patchwork(:small, u32(seed)), Attempt { paint: tiles("r") }, false)
  }

  theirs.tidy()
  store_progress(tab, theirs, is_heard: each(true, false))
  if then_clears {
    theirs.record(WallId.from_key(address) else panic("this names a wall"), Attempt {}, false)
  }

  // It ends by opening this wall, or another.
  theirs.latest = each(address, "5")
  store_progress(tab, theirs)
  expect painted != blank and wall_colors(tab) == (if then_clears { blank } else { painted })
}

test "a patchwork that's been dropped stays on screen when another tab opens it" {
  tab = open_tab("/?wall=small-100")
  tab.click("Paint red")
  painted = wall_colors(tab)
  store_text(tab, `{"latest":"small-1"}`)
  other = open_tab("/?wall=small-100")
  other.click("Walls")
  other.click("Wall 1, 4 × 3")
  other.back()
  expect wall_colors(tab) == painted
}

// The page runs as JavaScript, and the catalog's own tests don't.
test "work that an earlier visit saved on a patchwork still solves it" {
  paint = `[{"x":0,"y":0},"red"],[{"x":1,"y":0},"yellow"],[{"x":2,"y":0},"red"],`
    + `[{"x":3,"y":0},"gray"],[{"x":2,"y":1},"green"],[{"x":3,"y":1},"magenta"],`
    + `[{"x":2,"y":2},"gray"],[{"x":3,"y":2},"red"],[{"x":0,"y":3},"yellow"],`
    + `[{"x":1,"y":3},"cyan"],[{"x":2,"y":3},"cyan"]`
  stored = `{"latest":"small-4711","solved":[],"attempts":{"small-4711":{"paint":[`
    + paint
    + `],"landings":[[3,{"x":0,"y":2}],[4,{"x":2,"y":1}]],`
    + `"notes":[[{"number":5,"cell":{"x":1,"y":1}},"green"]]}}}`

  tab = open_with_text("/", stored)
  tab.click("Glance E, open")
  tab.click("Paint in my notes")
  expect tab.is_visible("Every glance is explained")
}

test "work that was saved before there were trials opens, and can be put on trial" {
  stored =
    `{"attempts":{"small-7":{"paint":[[{"x":2,"y":0},"blue"]],"landings":[[5,{"x":1,"y":0}]],`
      + `"notes":[]}},"solved":[],"latest":"small-7","kinds":{"small-7":"unfinished"},"cleared":""}`

  tab = open_with_text("/", stored)
  expect wall_colors(tab).starts_with("blank blank blue blank;")
  tab.click(css("#glance-5 button"))
  tab.click("Suppose")
  expect trial_status(tab) == "Supposing glance E at row 1, column 2."
}

test "saved work that's damaged, or is off the wall, gives a fresh start" {
  stray = `{"attempts":{"1":{"paint":[[{"x":0,"y":0},"red"],[{"x":9,"y":0},"red"]]}}}`
  tab = open_with_text("/", each("nonsense", stray))
  expect wall_colors(tab).starts_with("blank blank green cyan;")
}

test "play goes on when nothing can be saved" {
  tab = open_tab("/")
  tab.set_storage_full(true)
  tab.click("Paint red")
  tab.click("Paint yellow")
  expect wall_colors(tab).starts_with("red yellow green cyan;")
}
