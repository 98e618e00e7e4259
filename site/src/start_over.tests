// The question that Start over asks, and how other pages follow it.
import test_tabs { BrowserTab, css, open_tab }
import ./attempt { Attempt }
import ./pixels { middle_of }
import ./player { press_keys, start_over, wall_colors }
import ./samples { tiles }
import ./stored {
  open_after_hints, store_progress, store_text, stored_progress, stored_text, while_frozen,
}

with test_tabs

fn is_asking(tab: BrowserTab) -> Bool { tab.is_visible("Start over on Wall 1?") }

fn ask_after_painting_red(tab: BrowserTab) {
  tab.click("Paint red")
  tab.click("Start over")
  expect is_asking(tab)
}

test "Start over clears nothing until it's agreed to, and is then one move" {
  tab = open_tab("/?wall=1")
  ask_after_painting_red(tab)
  press_keys(tab, "3 escape")
  expect not is_asking(tab) and wall_colors(tab).starts_with("red blank green cyan;")
  start_over(tab)
  expect not is_asking(tab) and wall_colors(tab).starts_with("blank blank green cyan;")
  tab.press("ctrl+z")
  expect wall_colors(tab).starts_with("red blank green cyan;")
}

test "agreeing is saved, and puts the cursor back at the start" {
  tab = open_tab("/?wall=1")
  ask_after_painting_red(tab)
  tab.click("Clear my work")
  expect wall_colors(open_tab("/?wall=1")).starts_with("blank blank green cyan;")
  tab.press("6")
  expect wall_colors(tab).starts_with("blue blank green cyan;")
}

test "keeping the work changes nothing, whatever keys were pressed meanwhile" {
  set_time_limit(120s)
  tab = open_tab("/?wall=3")
  press_keys(tab, "2 p left 3 shift+down shift+right ctrl+z h")
  (shown, stored) = (tab.screen(), stored_text(tab))
  tab.click("Start over")
  expect tab.is_visible("Start over on Wall 3?") and tab.is_focused("Keep my work")
  press_keys(tab, "4 backspace right o n p shift+right s r x c l h ctrl+z ctrl+z ctrl+shift+z")

  match each("escape", "enter", "click") {
    "click" => tab.click("Keep my work")
    key => tab.press(key)
  }

  expect tab.screen() == shown and stored_text(tab) == stored
  expect tab.is_focused("Start over")
}

test "the game's keys do nothing from a toast either, while the question is open" {
  tab = open_tab("/?wall=99")
  ask_after_painting_red(tab)
  tab.press_in("Dismiss", "3")
  expect is_asking(tab)
  tab.click("Keep my work")
  expect wall_colors(tab).starts_with("red blank green cyan;")
}

test "another tab's move closes the question, but only if it's on this wall" {
  (first, second) = (open_tab("/?wall=1"), open_tab("/?wall=1"))
  ask_after_painting_red(first)
  open_tab("/?wall=3").click("Paint cyan")
  expect is_asking(first)
  second.click("Glance A, open")
  second.click("Paint yellow")
  expect not is_asking(first)
  for tab in [first, second] {
    expect wall_colors(tab).starts_with("red yellow green cyan;")
  }
}

test "agreeing clears nothing in a tab that has missed another's move" {
  tab = open_tab("/?wall=1")
  tab.set_storage_full(each(false, true))
  ask_after_painting_red(tab)
  tab.set_storage_full(false)
  theirs = `{"attempts":{"1":{"paint":[[{"x":0,"y":0},"red"],[{"x":1,"y":0},"yellow"]]}}}`
  store_text(tab, theirs, is_heard: false)
  tab.click("Clear my work")
  expect tab.is_visible("Another tab had changed this wall, so that move wasn't made.")
  expect wall_colors(tab).starts_with("red yellow green cyan;")
  expect stored_text(tab) == theirs
}

test "Back closes the question, and clears neither wall" {
  tab = open_tab("/?wall=3")
  tab.click("Paint cyan")
  earlier = wall_colors(tab)
  tab.click("Walls")
  tab.click("Wall 1, 4 × 3")
  ask_after_painting_red(tab)
  tab.back()
  expect tab.count(css("dialog")) == 0 and wall_colors(tab) == earlier
  tab.forward()
  expect tab.count(css("dialog")) == 0 and wall_colors(tab).starts_with("red blank green cyan;")
  tab.press("3")
  expect wall_colors(tab).starts_with("red yellow green cyan;")
}

test "there's nothing to ask about a glance that's only being held" {
  tab = open_tab("/?wall=3")
  tab.click("Glance E, not placed")
  (x, y) = middle_of(tab, 5, 1, 2)
  tab.finger_down(css("#wall"), x, y)
  tab.click("Start over")
  tab.finger_up()
  expect tab.count(css("dialog")) == 0 and tab.is_visible("Glance E, not placed")
}

const fresh_small_7 = "blank blank blank blank; blank blank blank blank; "
  + "blank blank green red; blank blank magenta yellow"

test "a page that Back restores follows Start over, though another patchwork was cleared since" {
  set_time_limit(120s)
  page = open_after_hints("small-7", 3)
  while_frozen(page, "/?wall=small-8", tab => {
    tab.click("Walls")
    tab.click("Small patchwork 7, 3 tiles painted")
    start_over(tab)
    tab.back()
    tab.click("Paint red")
    tab.click("Undo")
  })

  press_keys(page, "h h")
  expect page.is_visible("Another tab had changed this wall, so that move wasn't made.")
  expect wall_colors(page) == fresh_small_7
  press_keys(page, "h h")
  expect wall_colors(page).strip_prefix("blank blank blue")
    == fresh_small_7.strip_prefix("blank blank blank")
  page.click("Walls")
  expect page.texts(css(".unfinished button")) == ["Small patchwork 7 1 tile painted"]
}

test "so does a frozen tab, after five more were cleared" {
  set_time_limit(120s)
  page = open_after_hints("small-7", 3)
  while_frozen(page, "/?wall=small-7", tab => {
    start_over(tab)
    for seed in 8..=12 {
      tab.visit("/?wall=small-{seed}")
      tab.click("Paint red")
      start_over(tab)
    }
  })

  page.click("Paint red")
  expect wall_colors(page) == fresh_small_7
  page.click("Walls")
  expect page.is_visible("A new patchwork") and not page.is_visible("Unfinished patchworks")
}

// The other tab is played here, by saving as the page does.
test "a dropped patchwork stays unless it was cleared, or its page missed over 100 clearings" {
  set_time_limit(120s)
  (clearings, was_cleared, stays) = each((100, false, true), (101, false, false), (0, true, false))
  page = open_after_hints("small-7", 3)
  painted = wall_colors(page)
  var theirs = stored_progress(page)
  if was_cleared {
    theirs.record(:patchwork(:small, 7), Attempt {}, false)
    theirs.record(:patchwork(:small, 7), Attempt { paint: tiles("r") }, false)
  }

  for seed in 0..50 {
    theirs.record(:patchwork(:medium, u32(seed)), Attempt { paint: tiles("r") }, false)
  }

  for seed in 0..clearings {
    theirs.record(:patchwork(:large, u32(seed)), Attempt {}, false)
  }

  theirs.tidy()
  expect not theirs.attempts.has("small-7") and theirs.clearings.latest.size <= 100
  store_progress(page, theirs)
  expect wall_colors(page) == (if stays { painted } else { fresh_small_7 })
}

test "a page follows Start over in a tab that runs an earlier version" {
  page = open_after_hints("small-7", 3)
  theirs = `{"attempts":{},"solved":[],"latest":"small-7","kinds":{},"cleared":"small-7"}`
  store_text(page, theirs)
  expect wall_colors(page) == fresh_small_7
}

test "emptying storage doesn't clear the patchwork that's open" {
  page = open_tab("/?wall=small-7")
  press_keys(page, "2 ctrl+z 2")
  painted = wall_colors(page)
  store_text(page, none)
  expect wall_colors(page) == painted and painted != fresh_small_7
}

test "a Start over that couldn't be saved reaches the other tab with the next save" {
  set_time_limit(120s)
  (first, second) = (open_after_hints("small-7", 3), open_tab("/?wall=small-7"))
  first.set_storage_full(true)
  start_over(first)
  first.click("Walls")
  first.click("Small, 4 × 4")
  press_keys(first, "2 ctrl+z")
  expect wall_colors(second) != fresh_small_7
  first.set_storage_full(false)
  first.press("2")
  expect wall_colors(second) == fresh_small_7
}
