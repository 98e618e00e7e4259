// The question that Start over asks.
import test_tabs { BrowserTab, css, open_tab }
import ./player { press_keys, start_over, wall_colors }
import ./stored { store_text, stored_text }

with test_tabs

fn is_asking(tab: BrowserTab) -> Bool { tab.is_visible("Start over on Wall 1?") }

fn ask_after_painting_red(tab: BrowserTab) {
  tab.click("Paint red")
  tab.click("Start over")
  expect is_asking(tab)
}

test "Start over clears nothing until it's agreed to, and is then one move" {
  tab = open_tab("/?wall=1")
  ask_after_painting_red(tab)
  press_keys(tab, "3 escape")
  expect not is_asking(tab) and wall_colors(tab).starts_with("red blank green cyan;")
  start_over(tab)
  expect not is_asking(tab) and wall_colors(tab).starts_with("blank blank green cyan;")
  tab.press("ctrl+z")
  expect wall_colors(tab).starts_with("red blank green cyan;")
}

test "starting over can be undone" {
  tab = open_tab("/")
  expect tab.is_disabled("Start over")
  tab.click("Paint red")
  start_over(tab)
  expect wall_colors(tab).starts_with("blank blank green cyan;")
  tab.click("Undo")
  tab.reload()
  expect wall_colors(tab).starts_with("red blank green cyan;")
}

test "agreeing to Start over is saved, and puts the cursor back at the start" {
  tab = open_tab("/?wall=1")
  ask_after_painting_red(tab)
  tab.click("Clear my work")
  expect wall_colors(open_tab("/?wall=1")).starts_with("blank blank green cyan;")
  tab.press("6")
  expect wall_colors(tab).starts_with("blue blank green cyan;")
}

test "declining Start over changes nothing, whatever keys were pressed while it asked" {
  set_time_limit(120s)
  tab = open_tab("/?wall=3")
  press_keys(tab, "2 p left 3 shift+down shift+right ctrl+z h")
  (shown, stored) = (tab.screen(), stored_text(tab))
  tab.click("Start over")
  expect tab.is_visible("Start over on Wall 3?") and tab.is_focused("Keep my work")
  press_keys(tab, "4 backspace right o n p shift+right s r x c l h ctrl+z ctrl+z ctrl+shift+z")

  match each("escape", "enter", "click") {
    "click" => tab.click("Keep my work")
    key => tab.press(key)
  }

  expect tab.screen() == shown and stored_text(tab) == stored
  expect tab.is_focused("Start over")
}

test "while Start over asks, the game's keys do nothing, even from a toast" {
  tab = open_tab("/?wall=99")
  ask_after_painting_red(tab)
  tab.press_in("Dismiss", "3")
  expect is_asking(tab)
  tab.click("Keep my work")
  expect wall_colors(tab).starts_with("red blank green cyan;")
}

test "another tab's move closes Start over's question, but only if it's on this wall" {
  (first, second) = (open_tab("/?wall=1"), open_tab("/?wall=1"))
  ask_after_painting_red(first)
  open_tab("/?wall=3").click("Paint cyan")
  expect is_asking(first)
  second.click("Glance A, open")
  second.click("Paint yellow")
  expect not is_asking(first)
  for tab in [first, second] {
    expect wall_colors(tab).starts_with("red yellow green cyan;")
  }
}

test "agreeing to Start over clears nothing in a tab that has missed another's move" {
  tab = open_tab("/?wall=1")
  tab.set_storage_full(each(false, true))
  ask_after_painting_red(tab)
  tab.set_storage_full(false)
  theirs = `{"attempts":{"1":{"paint":[[{"x":0,"y":0},"red"],[{"x":1,"y":0},"yellow"]]}}}`
  store_text(tab, theirs, is_heard: false)
  tab.click("Clear my work")
  expect tab.is_visible("Another tab had changed this wall, so that move wasn't made.")
  expect wall_colors(tab).starts_with("red yellow green cyan;")
  expect stored_text(tab) == theirs
}

test "Back closes Start over's question, and clears neither wall" {
  tab = open_tab("/?wall=3")
  tab.click("Paint cyan")
  earlier = wall_colors(tab)
  tab.click("Walls")
  tab.click("Wall 1, 4 × 3")
  ask_after_painting_red(tab)
  tab.back()
  expect tab.count(css("dialog")) == 0 and wall_colors(tab) == earlier
  tab.forward()
  expect tab.count(css("dialog")) == 0 and wall_colors(tab).starts_with("red blank green cyan;")
  tab.press("3")
  expect wall_colors(tab).starts_with("red yellow green cyan;")
}
