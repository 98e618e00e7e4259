// How a page follows the moves that other tabs save, whether it hears them or is frozen.
import test_tabs { open_tab }
import ../attempt { Attempt }
import ../catalog { WallId }
import ../player { drag_tile, press_keys, trial_status, wall_colors }
import ../samples { tiles }
import ../stored { store_progress, store_text, stored_progress, stored_text }

with test_tabs

test "two tabs on one wall share their work, and neither can undo the other's" {
  (first, second) = (open_tab("/?wall=1"), open_tab("/?wall=1"))
  first.click("Paint red")
  second.click("Glance A, open")
  second.click("Paint yellow")
  expect wall_colors(first).starts_with("red yellow green cyan;")
  expect first.is_disabled("Undo") and not second.is_disabled("Undo")
}

test "two tabs on different walls leave each other alone" {
  (first, second) = (open_tab("/?wall=1"), open_tab("/?wall=3"))
  first.click("Paint red")
  second.click("Paint cyan")
  expect not first.is_disabled("Undo")
  first.reload()
  expect wall_colors(first).starts_with("red blank green cyan;")
}

test "a hint goes away when another tab changes the wall" {
  (first, second) = (open_tab("/?wall=1"), open_tab("/?wall=1"))
  first.click("Paint blue")
  first.click("Hint")
  expect first.is_visible("Erase it")
  second.click("Paint red")
  expect wall_colors(first).starts_with("red blank") and not first.is_visible("Erase it")
}

test "a tab that was frozen doesn't paint over what another saved meanwhile" {
  tab = open_tab("/?wall=1")
  theirs = `{"attempts":{"1":{"paint":[[{"x":0,"y":2},"green"],[{"x":1,"y":2},"cyan"]]}}}`
  store_text(tab, theirs, is_heard: false)
  tab.click("Paint red")
  expect tab.is_visible("Another tab had changed this wall, so that move wasn't made.")
  tab.reload()
  expect wall_colors(tab).ends_with("; green cyan blank blank")
}

test "no move replaces saved work that the player hasn't seen" {
  set_time_limit(120s)
  tab = open_tab("/?wall=3")

  // After these, every kind of move has something to change, and a hint is waiting to be followed.
  press_keys(tab, "2 p left 3 shift+down shift+right ctrl+z h")
  theirs = `{"attempts":{"3":{"paint":[[{"x":4,"y":3},"blue"]]}}}`
  store_text(tab, theirs, is_heard: false)
  match each("2", "shift+right", "c", "l", "h", "ctrl+z", "ctrl+shift+z", "drag", "start over") {
    "drag" => drag_tile(tab, 5, (1, 0), (2, 0))
    "start over" => tab.click("Start over")
    key => tab.press(key)
  }

  expect stored_text(tab) == theirs
  expect wall_colors(tab).ends_with("; blank blank blank blank blue") and tab.is_disabled("Undo")
}

test "no command on a trial or a mark replaces saved work that the player hasn't seen" {
  set_time_limit(120s)
  (earlier, key) =
    each(("", "s"), ("", "m"), ("", "b"), ("s", "r"), ("s", "k"), ("s", "d"), ("s", "x"))
  tab = open_tab("/?wall=3")
  press_keys(tab, "p shift+down s x shift+down {earlier}")
  theirs = `{"attempts":{"3":{"paint":[[{"x":4,"y":3},"blue"]]}}}`
  store_text(tab, theirs, is_heard: false)
  tab.press(key)
  expect tab.is_visible("Another tab had changed this wall, so that move wasn't made.")
  expect stored_text(tab) == theirs and trial_status(tab) == ""
}

// The other tab is played here, by saving as the page does.
test "another tab changes what's on a wall only by playing that wall" {
  set_time_limit(120s)
  (address, others, then_clears) = (each("2", "small-100"), each(1, 55), each(false, true))
  tab = open_tab("/?wall={address}")
  blank = wall_colors(tab)
  tab.click("Paint red")
  painted = wall_colors(tab)
  var theirs = stored_progress(tab)
  for seed in 0..others {
    theirs.record(:patchwork(:small, u32(seed)), Attempt { paint: tiles("r") }, false)
  }

  theirs.tidy()
  store_progress(tab, theirs, is_heard: each(true, false))
  if then_clears {
    theirs.record(WallId.from_key(address) else panic("this names a wall"), Attempt {}, false)
  }

  // It ends by opening this wall, or another.
  theirs.latest = each(address, "5")
  store_progress(tab, theirs)
  expect painted != blank and wall_colors(tab) == (if then_clears { blank } else { painted })
}
