// Which wall the player is given by Next wall, or by asking Walls for a new patchwork.
import test_tabs { BrowserTab, css, open_tab }
import ./catalog { WallId }
import ./note_taker { is_solved_with_notes }
import ./player { listed, solve_by_hints }
import ./positions { answer_to }
import ./progress { Progress }
import ./stored { open_with_progress }

with test_tabs

fn open_solved(wall_key: Str) -> BrowserTab {
  wall = WallId.from_key(wall_key) else panic("this names a wall")
  var progress = Progress {}
  progress.record(wall, answer_to(wall), true)
  open_with_progress("/?wall={wall_key}", progress)
}

test "Next wall goes round to 0 after the last patchwork" {
  tab = open_solved("small-4294967295")
  tab.click("Next wall")
  expect tab.address() == "/?wall=small-0"
}

test "the last drawn wall has no Next wall, and offers Walls instead" {
  tab = open_solved("12")
  expect tab.texts(css("#tally"))
    == ["You recovered 48 tiles and 6 unknown jumps, from 12 glances and 1 true tile."]
  expect not tab.is_visible("Next wall")
  tab.click("Choose another wall")
  expect tab.is_visible("A new patchwork") and tab.address() == "/?wall=12"
}

test "Walls offers hard patchworks, which are listed and lead on like the others" {
  set_time_limit(120s)
  tab = open_tab("/")
  tab.click("Walls")
  tab.click("Hard, 7 × 7")
  expect tab.address().starts_with("/?wall=hard-")
  tab.visit("/?wall=hard-1")
  tab.click("Paint red")
  expect listed(tab) == ["Hard patchwork 1 1 tile painted"]
  solve_by_hints(tab)
  tab.click("Next wall")
  expect tab.address() == "/?wall=hard-6" and tab.is_visible("Hard patchwork 6")
}

test "each hard patchwork that Walls deals stops a player who takes notes" {
  set_time_limit(120s)
  tab = open_tab("/")
  var dealt = Set<Text>()
  for _ in 0..10 {
    tab.click("Walls")
    tab.click("Hard, 7 × 7")
    key = tab.address().replace("/?wall=", "")
    expect WallId.from_key(key) is some(wall) and not is_solved_with_notes(wall)
    dealt.add(key)
  }

  expect dealt.size == 10 and dealt.all(key => key.starts_with("hard-"))
}

test "Next wall passes over the hard patchworks that notes alone can solve" {
  set_time_limit(120s)
  (from, to) = each(
    ("hard-6", "hard-9"),
    ("hard-9", "hard-10"),
    ("hard-10", "hard-12"),
    ("hard-4294967295", "hard-1"),
    ("small-7", "small-8"),
  )

  tab = open_solved(from)
  tab.click("Next wall")
  expect tab.address() == "/?wall={to}"
}
