// What becomes of work that can't be saved, in one tab or several.
import random
import test_tabs { BrowserTab, css, open_tab }
import ../player { listed, solve_by_hints, start_over, wall_colors }
import ../stored { store_text }

with test_tabs

const warning = "Your changes couldn't be saved on this device."

fn paint_with_storage_full(tab: BrowserTab, color: Str) {
  tab.set_storage_full(true)
  tab.click("Paint {color}")
  expect tab.is_visible(warning)
  tab.set_storage_full(false)
}

test "play goes on when nothing can be saved" {
  tab = open_tab("/")
  tab.set_storage_full(true)
  tab.click("Paint red")
  tab.click("Paint yellow")
  expect wall_colors(tab).starts_with("red yellow green cyan;")
}

test "once there's room, a move saves its whole wall, and keeps another tab's" {
  (first, second) = (open_tab("/?wall=1"), open_tab("/?wall=3"))
  paint_with_storage_full(first, "red")
  second.click("Paint cyan")
  first.click("Paint yellow")
  expect not first.is_visible(warning)
  for tab in [first, second] { tab.reload() }
  expect wall_colors(first).starts_with("red yellow green cyan;")
  expect wall_colors(second).contains("; blank cyan red red blue;")
}

test "another tab's saved work replaces what couldn't be saved, and saving goes on" {
  (first, second) = (open_tab("/?wall=1"), open_tab("/?wall=1"))
  paint_with_storage_full(first, "red")
  second.click("Paint blue")
  expect wall_colors(first).starts_with("blue blank green cyan;") and first.is_disabled("Undo")
  first.click("Paint yellow")
  expect not first.is_visible(warning)
  first.reload()
  expect wall_colors(first).starts_with("blue yellow green cyan;")
}

test "a move that can't be saved says so, even after the notice was dismissed" {
  tab = open_tab("/?wall=1")
  paint_with_storage_full(tab, "red")
  tab.click("Dismiss")
  expect not tab.is_visible(warning)
  paint_with_storage_full(tab, "yellow")
}

// What a tab should have. Work is known here by how its wall looks.
data Expected { wall: Int = 1, unsaved: Map<Int, Text> = Map(), is_warned: Bool = false }

// Two tabs paint and change walls at random, while storage fills and empties.
test "every move is saved or warned of, and only another tab's move replaces one" {
  set_time_limit(120s)
  var rng = random.new(each(1..=5)), saved = Map<Int, Text>(), is_full = false, latest = 1
  tabs = [open_tab("/?wall=1"), open_tab("/?wall=1")]
  var expected = [Expected {}, Expected {}]
  for wall in 1..=3 {
    saved[wall] = wall_colors(open_tab("/?wall={wall}", browser: "fresh"))
  }

  for _ in 0..30 {
    if rng.below(4) == 0 { is_full = not is_full }
    for tab in tabs { tab.set_storage_full(is_full) }
    me = rng.below(2)
    if rng.below(4) == 0 {
      expected[me].wall = (expected[me].wall + rng.below(2)) % 3 + 1
      tabs[me].click("Walls")
      tabs[me].click(css(".exhibits li:nth-child({expected[me].wall}) button"))
    } else {
      shown = wall_colors(tabs[me])
      tabs[me].press("{rng.below(7) + 1}")
      if wall_colors(tabs[me]) == shown { continue }
      wall = expected[me].wall
      expected[me].unsaved[wall] = wall_colors(tabs[me])
    }

    // There's nothing to warn of if storage already holds just what the tab would save.
    has_news =
      expected[me].wall != latest or expected[me].unsaved.any((wall, work) => saved[wall] != work)
    expected[me].is_warned = is_full and has_news
    if not is_full {
      latest = expected[me].wall
      for wall, work in replace(edit expected[me].unsaved, Map()) {
        if saved[wall] != work { expected[1 - me].unsaved.swap_remove(wall) }
        saved[wall] = work
      }
    }

    for i, tab in tabs {
      wall = expected[i].wall
      expect wall_colors(tab) == (expected[i].unsaved.get(wall) else saved[wall])
      expect tab.is_visible(warning) == expected[i].is_warned
    }
  }

  for wall, work in saved { expect wall_colors(open_tab("/?wall={wall}")) == work }
}

test "a frozen tab whose work couldn't be saved doesn't paint over another's" {
  tab = open_tab("/?wall=1")
  paint_with_storage_full(tab, "red")
  theirs = `{"attempts":{"1":{"paint":[[{"x":0,"y":0},"blue"]]}}}`
  store_text(tab, theirs, is_heard: false)
  tab.click("Paint yellow")
  expect tab.is_visible("Another tab had changed this wall, so that move wasn't made.")
  expect wall_colors(tab).starts_with("blue blank green cyan;")
  tab.click("Paint yellow")
  tab.reload()
  expect wall_colors(tab).starts_with("blue yellow green cyan;")
}

test "emptying storage to make room doesn't take the work that's waiting to be saved" {
  tab = open_tab("/?wall=1")
  tab.click("Paint red")
  paint_with_storage_full(tab, "yellow")
  store_text(tab, none)
  tab.click("Paint yellow")
  tab.reload()
  expect wall_colors(tab).starts_with("red yellow green cyan; yellow blank")
}

test "emptying storage doesn't make an old clearing count against work that's waiting to be saved" {
  (first, second) = (open_tab("/?wall=1"), open_tab("/?wall=small-7"))
  for label in ["Paint red", "Undo"] { second.click(label) }
  for tab in [first, second] { paint_with_storage_full(tab, "red") }
  painted = wall_colors(second)
  for tab in [first, second] { store_text(tab, none) }
  first.click("Paint yellow")
  expect wall_colors(second) == painted
}

test "a patchwork that couldn't be saved is listed, and is saved with a move on another wall" {
  (first, second) = (open_tab("/?wall=small-5"), open_tab("/?wall=small-6"))
  first.set_storage_full(true)
  first.click("Paint red")
  first.click("Walls")
  first.click("Wall 1, 4 × 3")
  expect listed(first) == ["Small patchwork 5 1 tile painted"]
  first.set_storage_full(false)
  second.click("Paint red")
  first.click("Paint red")
  expect listed(second) == ["Small patchwork 6 1 tile painted", "Small patchwork 5 1 tile painted"]
}

test "a title that couldn't be saved outlasts Start over, and joins another tab's" {
  set_time_limit(120s)
  (first, second) = (open_tab("/?wall=1"), open_tab("/?wall=2"))
  first.set_storage_full(true)
  solve_by_hints(first)
  start_over(first)
  first.set_storage_full(false)
  solve_by_hints(second)
  second.click("Walls")
  expect second.is_visible("Wall 1, 4 × 3") and second.is_visible("Wall 2, Sunset")
  first.click("Paint red")
  for tab in [first, second] {
    tab.reload()
    tab.click("Walls")
    expect tab.is_visible("Wall 1, Ribbon") and tab.is_visible("Wall 2, Sunset")
  }
}
