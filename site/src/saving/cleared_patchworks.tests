// How a page tells that its patchwork was cleared, and not just dropped as too old.
import test_tabs { css, open_tab }
import ../attempt { Attempt }
import ../player { press_keys, start_over, wall_colors }
import ../samples { tiles }
import ../stored {
  open_after_hints, store_progress, store_text, stored_progress, stored_text, while_frozen,
}

with test_tabs

const fresh_small_7 = "blank blank blank blank; blank blank blank blank; "
  + "blank blank green red; blank blank magenta yellow"

test "Start over saves its clearing in both forms, and Undo takes back just the older one" {
  tab = open_tab("/?wall=small-7")
  tab.click("Paint red")
  painted = stored_progress(tab).attempts
  start_over(tab)
  expect stored_text(tab)
    == `{"attempts":{},"solved":[],"latest":"small-7","kinds":{},"cleared":"small-7",`
      + `"clearings":{"count":1,"latest":["small-7"]}}`

  clearings = stored_progress(tab).clearings
  tab.click("Undo")
  saved = stored_progress(tab)
  expect wall_colors(tab).starts_with("blank blank red blank;") and saved.attempts == painted
  expect saved.cleared == "" and saved.clearings == clearings
}

test "a frozen tab that missed Start over and its Undo makes its move, and keeps its own Undo" {
  page = open_tab("/?wall=small-7")
  page.click("Paint red")
  while_frozen(page, "/?wall=small-7", tab => {
    start_over(tab)
    tab.click("Undo")
  })

  page.click("Paint blue")
  expect not page.is_visible("Another tab had changed this wall, so that move wasn't made.")
  expect wall_colors(page).starts_with("blank blank blue blank;")
  page.click("Undo")
  expect wall_colors(page).starts_with("blank blank red blank;")
  page.click("Undo")
  expect wall_colors(page) == fresh_small_7
}

test "a page that Back restores follows Start over, though another patchwork was cleared since" {
  set_time_limit(120s)
  page = open_after_hints("small-7", 3)
  while_frozen(page, "/?wall=small-8", tab => {
    tab.click("Walls")
    tab.click("Small patchwork 7, 3 tiles painted")
    start_over(tab)
    tab.back()
    tab.click("Paint red")
    tab.click("Undo")
  })

  press_keys(page, "h h")
  expect page.is_visible("Another tab had changed this wall, so that move wasn't made.")
  expect wall_colors(page) == fresh_small_7
  press_keys(page, "h h")
  expect wall_colors(page).strip_prefix("blank blank blue")
    == fresh_small_7.strip_prefix("blank blank blank")
  page.click("Walls")
  expect page.texts(css(".unfinished button")) == ["Small patchwork 7 1 tile painted"]
}

test "a frozen tab follows Start over, though five more patchworks were cleared since" {
  set_time_limit(120s)
  page = open_after_hints("small-7", 3)
  while_frozen(page, "/?wall=small-7", tab => {
    start_over(tab)
    for seed in 8..=12 {
      tab.visit("/?wall=small-{seed}")
      tab.click("Paint red")
      start_over(tab)
    }
  })

  page.click("Paint red")
  expect wall_colors(page) == fresh_small_7
  page.click("Walls")
  expect page.is_visible("A new patchwork") and not page.is_visible("Unfinished patchworks")
}

// The other tab is played here, by saving as the page does.
test "a dropped patchwork stays unless it was cleared, or its page missed over 100 clearings" {
  set_time_limit(120s)
  (clearings, was_cleared, stays) = each((100, false, true), (101, false, false), (0, true, false))
  page = open_after_hints("small-7", 3)
  painted = wall_colors(page)
  var theirs = stored_progress(page)
  if was_cleared {
    theirs.record(:patchwork(:small, 7), Attempt {}, false)
    theirs.record(:patchwork(:small, 7), Attempt { paint: tiles("r") }, false)
  }

  for seed in 0..50 {
    theirs.record(:patchwork(:medium, u32(seed)), Attempt { paint: tiles("r") }, false)
  }

  for seed in 0..clearings {
    theirs.record(:patchwork(:large, u32(seed)), Attempt {}, false)
  }

  theirs.tidy()
  expect not theirs.attempts.has("small-7") and theirs.clearings.latest.size <= 100
  store_progress(page, theirs)
  expect wall_colors(page) == (if stays { painted } else { fresh_small_7 })
}

test "a page follows Start over in a tab that runs an earlier version" {
  page = open_after_hints("small-7", 3)
  theirs = `{"attempts":{},"solved":[],"latest":"small-7","kinds":{},"cleared":"small-7"}`
  store_text(page, theirs)
  expect wall_colors(page) == fresh_small_7
}

test "emptying storage doesn't clear the patchwork that's open" {
  page = open_tab("/?wall=small-7")
  press_keys(page, "2 ctrl+z 2")
  painted = wall_colors(page)
  store_text(page, none)
  expect wall_colors(page) == painted and painted != fresh_small_7
}

test "a Start over that couldn't be saved reaches the other tab with the next save" {
  set_time_limit(120s)
  (first, second) = (open_after_hints("small-7", 3), open_tab("/?wall=small-7"))
  first.set_storage_full(true)
  start_over(first)
  first.click("Walls")
  first.click("Small, 4 × 4")
  press_keys(first, "2 ctrl+z")
  expect wall_colors(second) != fresh_small_7
  first.set_storage_full(false)
  first.press("2")
  expect wall_colors(second) == fresh_small_7
}
