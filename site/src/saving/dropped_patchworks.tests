// Which patchworks are dropped as too old, and what that does to a page that has one open.
import test_tabs { BrowserTab, open_blank_tab, open_tab }
import ../attempt { Attempt }
import ../catalog { WallId }
import ../player {
  click_tile, has_no_work, is_solved, listed, solve_by_hints, start_over, wall_colors,
}
import ../positions { answer_to }
import ../samples { tiles }
import ../stored { store_progress, store_text, stored_progress }

with test_tabs

test "a large patchwork outlasts twenty-one small ones that are solved" {
  set_time_limit(120s)
  tab = open_tab("/?wall=large-4711")
  tab.click("Paint red")
  painted = wall_colors(tab)
  expect painted.split_text("; ").list()[3].words().list()[4] == "red"

  // The first twenty are saved as the page would, since solving each by hand takes seconds.
  var progress = stored_progress(tab)
  for seed in 1..=20 {
    wall = WallId.patchwork(:small, u32(seed))
    progress.record(wall, answer_to(wall), true)
  }

  store_progress(tab, progress)
  tab.visit("/?wall=small-21")
  solve_by_hints(tab)
  expect listed(tab) == ["Large patchwork 4711 1 tile painted"]
  tab.click("Walls")
  tab.click("Large patchwork 4711, 1 tile painted")
  expect tab.address() == "/?wall=large-4711" and wall_colors(tab) == painted
  tab.visit("/?wall=small-2")
  expect is_solved(tab)
  tab.visit("/?wall=small-1")
  expect has_no_work(tab)
}

test "the fifty that were last moved on are listed, and opening one isn't a move" {
  set_time_limit(120s)
  tab = open_blank_tab()
  for seed in 1..=50 {
    tab.visit("/?wall=small-{seed}")
    tab.click("Paint red")
  }

  tab.visit("/?wall=small-1")
  colors = wall_colors(tab).replace(";", "").words().list().map(word => Text(word))
  blank = wall_colors(open_tab("/?wall=small-1", browser: "fresh")).replace(";", "")
  for i, color in blank.words().list() {
    if colors[i] != color { click_tile(tab, 4, i % 4, i / 4) }
  }

  tab.click("Erase")
  expect has_no_work(tab)
  tab.click("Paint blue")
  tab.visit("/?wall=small-2")
  expect not has_no_work(tab)
  tab.visit("/?wall=small-51")
  tab.click("Paint red")
  seeds = [51, 1] + List.filled_by(48, i => 50 - i)
  expect listed(tab) == seeds.map(seed => "Small patchwork {seed} 1 tile painted")
  tab.visit("/?wall=small-2")
  expect has_no_work(tab)
}

test "a patchwork that's open keeps its work while another tab plays fifty more" {
  set_time_limit(120s)
  (first, second) = (open_tab("/?wall=small-100"), open_tab("/?wall=1"))
  first.click("Paint red")
  painted = wall_colors(first)
  for seed in 0..50 {
    second.visit("/?wall=small-{seed}")
    second.click("Paint red")
  }

  expect wall_colors(first) == painted and not first.is_disabled("Undo")
  second.visit("/?wall=small-100")
  expect wall_colors(second) != painted
  first.click("Paint blue")
  expect wall_colors(second) == wall_colors(first)
}

test "a patchwork that's been dropped stays on screen when another tab opens it" {
  tab = open_tab("/?wall=small-100")
  tab.click("Paint red")
  painted = wall_colors(tab)
  store_text(tab, `{"latest":"small-1"}`)
  other = open_tab("/?wall=small-100")
  other.click("Walls")
  other.click("Wall 1, 4 × 3")
  other.back()
  expect wall_colors(tab) == painted
}

// Paints red on small-1 and small-50. Those between are saved as the page would, which is quicker.
fn with_fifty_unfinished() -> BrowserTab {
  tab = open_tab("/?wall=small-1")
  tab.click("Paint red")
  var progress = stored_progress(tab)
  for seed in 2..50 {
    progress.record(:patchwork(:small, u32(seed)), Attempt { paint: tiles("r") }, false)
  }

  store_progress(tab, progress)
  tab.visit("/?wall=small-50")
  tab.click("Paint red")
  tab
}

fn seeds_listed(tab: BrowserTab) -> List<Int> {
  listed(tab).filter_map(row => row.words().list()[2].to_int())
}

test "a save that failed on a fifty-first patchwork doesn't cost the oldest its work" {
  set_time_limit(120s)
  second = with_fifty_unfinished()
  first = open_tab("/?wall=small-51")
  first.set_storage_full(true)
  first.click("Paint red")
  expect seeds_listed(first) == List.filled_by(50, i => 51 - i)
  first.set_storage_full(false)
  if each("solve", "start over") == "solve" { solve_by_hints(second) } else { start_over(second) }
  first.click("Paint cyan")
  for tab in [first, second] {
    expect seeds_listed(tab) == [51] + List.filled_by(49, i => 49 - i)
  }

  second.visit("/?wall=small-1")
  expect wall_colors(second).words().list()[1] == "red"
}

test "a failed save and an Undo on a fifty-first patchwork don't cost the oldest its work" {
  set_time_limit(120s)
  tab = with_fifty_unfinished()
  tab.visit("/?wall=small-1")
  painted = wall_colors(tab)
  tab.visit("/?wall=small-51")
  tab.set_storage_full(true)
  tab.click("Paint red")
  tab.set_storage_full(false)
  tab.click("Undo")
  tab.visit("/?wall=small-1")
  expect wall_colors(tab) == painted
}

test "a frozen tab counts another's move on the oldest as recent, though it was undone" {
  set_time_limit(120s)
  tab = with_fifty_unfinished()
  tab.set_storage_full(each(false, true))
  tab.click("Paint cyan")
  tab.set_storage_full(false)
  var theirs = stored_progress(tab)
  theirs.record(:patchwork(:small, 1), copy theirs.attempts["small-1"], false)
  theirs.latest = "small-50"
  store_progress(tab, theirs, is_heard: false)
  tab.click("Paint blue")
  expect seeds_listed(tab)[..3] == [50, 1, 49]
}
