import test_tabs { BrowserTab, css, open_blank_tab, open_tab }
import ./attempt { Attempt }
import ./note_taker { is_solved_with_notes }
import ./player {
  choose_glance, click_tile, marks_listed, press_keys, put_glance, solve_by_hints, start_over,
  wall_colors,
}
import ./positions { answer_to }
import ./progress { Progress }
import ./samples { painted, tiles }
import ./stored {
  open_after_hints, open_with_progress, open_with_text, store_progress, stored_progress,
}

with test_tabs

// What Walls lists as unfinished.
fn listed(tab: BrowserTab) -> List<Text> {
  tab.click("Walls")
  rows = tab.texts(css(".unfinished button"))
  expect tab.is_visible("Unfinished patchworks") == not rows.is_empty()
  expect tab.is_visible("The latest 50 are kept.") == not rows.is_empty()
  tab.press("escape")
  rows
}

fn has_no_work(tab: BrowserTab) -> Bool { tab.is_disabled("Start over") }

fn is_solved(tab: BrowserTab) -> Bool { tab.count(css(".finale")) == 1 }

test "a large patchwork outlasts twenty-one small ones that are solved" {
  set_time_limit(120s)
  tab = open_tab("/?wall=large-4711")
  tab.click("Paint red")
  painted = wall_colors(tab)
  expect painted.split_text("; ").list()[3].words().list()[4] == "red"

  // The first twenty are saved as the page would, since solving each by hand takes seconds.
  var progress = stored_progress(tab)
  for seed in 1..=20 {
    wall = WallId.patchwork(:small, u32(seed))
    progress.record(wall, answer_to(wall), true)
  }

  store_progress(tab, progress)
  tab.visit("/?wall=small-21")
  solve_by_hints(tab)
  expect listed(tab) == ["Large patchwork 4711 1 tile painted"]
  tab.click("Walls")
  tab.click("Large patchwork 4711, 1 tile painted")
  expect tab.address() == "/?wall=large-4711" and wall_colors(tab) == painted
  tab.visit("/?wall=small-2")
  expect is_solved(tab)
  tab.visit("/?wall=small-1")
  expect has_no_work(tab)
}

test "the fifty that were last moved on are listed, and opening one isn't a move" {
  set_time_limit(120s)
  tab = open_blank_tab()
  for seed in 1..=50 {
    tab.visit("/?wall=small-{seed}")
    tab.click("Paint red")
  }

  tab.visit("/?wall=small-1")
  colors = wall_colors(tab).replace(";", "").words().list().map(word => Text(word))
  blank = wall_colors(open_tab("/?wall=small-1", browser: "fresh")).replace(";", "")
  for i, color in blank.words().list() {
    if colors[i] != color { click_tile(tab, 4, i % 4, i / 4) }
  }

  tab.click("Erase")
  expect has_no_work(tab)
  tab.click("Paint blue")
  tab.visit("/?wall=small-2")
  expect not has_no_work(tab)
  tab.visit("/?wall=small-51")
  tab.click("Paint red")
  seeds = [51, 1] + List.filled_by(48, i => 50 - i)
  expect listed(tab) == seeds.map(seed => "Small patchwork {seed} 1 tile painted")
  tab.visit("/?wall=small-2")
  expect has_no_work(tab)
}

test "a patchwork is listed just while it has work that doesn't solve it" {
  tab = open_tab("/?wall=small-7")
  expect listed(tab).is_empty()
  solve_by_hints(tab)
  expect listed(tab).is_empty()
  tab.click("Undo")
  expect listed(tab) == ["Small patchwork 7 11 tiles painted"]
  start_over(tab)
  expect listed(tab).is_empty()
}

test "notes, pinned tiles and drawn walls aren't counted, and the keys open a patchwork" {
  tab = open_tab("/?wall=1")
  tab.click("Paint red")
  tab.visit("/?wall=small-100")
  click_tile(tab, 4, 0, 0)
  tab.click("Paint red")
  tab.click("Glance E, not placed")
  tab.click("Paint red")
  tab.visit("/?wall=12")
  expect listed(tab) == ["Small patchwork 100 0 tiles painted"]
  tab.click("Walls")
  press_keys(tab, "tab tab tab tab tab enter")
  expect tab.address() == "/?wall=small-100" and not has_no_work(tab)
}

test "fifty large patchworks fit a phone, and the last can be reached" {
  set_time_limit(120s)
  var progress = Progress {}
  for seed in 0..50 {
    progress.record(
      :patchwork(:large, u32(4294967295 - seed)),
      Attempt { paint: tiles("r") },
      false,
    )
  }

  tab = open_with_progress("/?wall=1", progress)
  tab.resize(320, 640)
  tab.click("Walls")
  expect not tab.overflows_horizontally(css("html, dialog, .unfinished button"))
  expect tab.bounding_boxes(css(".unfinished button")).count(box => box.height >= 44.0) == 50
  tab.click(css(".unfinished li:last-child button"))
  expect tab.address() == "/?wall=large-4294967295"
}

// This text was recorded from the page, before it saved a patchwork's kind.
test "a patchwork that an earlier version saved as solved isn't listed" {
  stored = `{"attempts":{"small-7":{"paint":[[{"x":2,"y":0},"blue"],[{"x":3,"y":0},"gray"],`
    + `[{"x":2,"y":1},"cyan"],[{"x":3,"y":1},"magenta"],[{"x":1,"y":2},"red"],`
    + `[{"x":1,"y":3},"red"],[{"x":1,"y":0},"green"],[{"x":0,"y":0},"gray"],`
    + `[{"x":1,"y":1},"yellow"],[{"x":0,"y":1},"cyan"],[{"x":0,"y":2},"gray"],`
    + `[{"x":0,"y":3},"blue"]],"landings":[[5,{"x":1,"y":0}],[4,{"x":0,"y":2}]],"notes":[]},`
    + `"medium-9":{"paint":[[{"x":0,"y":1},"red"]],"landings":[],"notes":[]}},`
    + `"solved":[],"latest":"medium-9"}`

  tab = open_with_text("/?wall=1", stored)
  expect listed(tab) == ["Medium patchwork 9 1 tile painted"]
  tab.click("Paint red")
  tab.visit("/?wall=small-7")
  expect is_solved(tab) and listed(tab) == ["Medium patchwork 9 1 tile painted"]
}

test "each wall's number has a line to itself, above its size" {
  tab = open_tab("/")
  tab.resize(each(320, 1280), 800)
  tab.click("Walls")
  (numbers, labels) =
    (tab.bounding_boxes(css(".exhibit b")), tab.bounding_boxes(css(".exhibit span")))
  expect tab.texts(css(".exhibit"))[0].ends_with("1 4 × 3") and numbers.size == 12
  for i, number in numbers {
    expect labels[i].y + labels[i].height >= number.y + number.height + 10.0
  }
}

test "a patchwork that couldn't be saved is listed, and is saved with a move on another wall" {
  (first, second) = (open_tab("/?wall=small-5"), open_tab("/?wall=small-6"))
  first.set_storage_full(true)
  first.click("Paint red")
  first.click("Walls")
  first.click("Wall 1, 4 × 3")
  expect listed(first) == ["Small patchwork 5 1 tile painted"]
  first.set_storage_full(false)
  second.click("Paint red")
  first.click("Paint red")
  expect listed(second) == ["Small patchwork 6 1 tile painted", "Small patchwork 5 1 tile painted"]
}

// Paints red on small-1 and small-50. Those between are saved as the page would, which is quicker.
fn with_fifty_unfinished() -> BrowserTab {
  tab = open_tab("/?wall=small-1")
  tab.click("Paint red")
  var progress = stored_progress(tab)
  for seed in 2..50 {
    progress.record(:patchwork(:small, u32(seed)), Attempt { paint: tiles("r") }, false)
  }

  store_progress(tab, progress)
  tab.visit("/?wall=small-50")
  tab.click("Paint red")
  tab
}

fn seeds_listed(tab: BrowserTab) -> List<Int> {
  listed(tab).filter_map(row => row.words().list()[2].to_int())
}

test "a save that failed on a fifty-first patchwork doesn't cost the oldest its work" {
  set_time_limit(120s)
  second = with_fifty_unfinished()
  first = open_tab("/?wall=small-51")
  first.set_storage_full(true)
  first.click("Paint red")
  expect seeds_listed(first) == List.filled_by(50, i => 51 - i)
  first.set_storage_full(false)
  if each("solve", "start over") == "solve" { solve_by_hints(second) } else { start_over(second) }
  first.click("Paint cyan")
  for tab in [first, second] {
    expect seeds_listed(tab) == [51] + List.filled_by(49, i => 49 - i)
  }

  second.visit("/?wall=small-1")
  expect wall_colors(second).words().list()[1] == "red"
}

test "nor does it in one tab, if the player takes the move back" {
  set_time_limit(120s)
  tab = with_fifty_unfinished()
  tab.visit("/?wall=small-1")
  painted = wall_colors(tab)
  tab.visit("/?wall=small-51")
  tab.set_storage_full(true)
  tab.click("Paint red")
  tab.set_storage_full(false)
  tab.click("Undo")
  tab.visit("/?wall=small-1")
  expect wall_colors(tab) == painted
}

test "a frozen tab counts another's move on the oldest as recent, though it was undone" {
  set_time_limit(120s)
  tab = with_fifty_unfinished()
  tab.set_storage_full(each(false, true))
  tab.click("Paint cyan")
  tab.set_storage_full(false)
  var theirs = stored_progress(tab)
  theirs.record(:patchwork(:small, 1), copy theirs.attempts["small-1"], false)
  theirs.latest = "small-50"
  store_progress(tab, theirs, is_heard: false)
  tab.click("Paint blue")
  expect seeds_listed(tab)[..3] == [50, 1, 49]
}

test "a trial's tiles are counted, and Start over takes the marks" {
  tab = open_after_hints("small-7", 6)
  put_glance(tab, 'E', 1, 2)
  press_keys(tab, "s r")
  expect listed(tab) == ["Small patchwork 7 10 tiles painted"]
  tab.click("Rule out")
  expect listed(tab) == ["Small patchwork 7 6 tiles painted"] and tab.is_visible("Clear marks")
  start_over(tab)
  choose_glance(tab, 'E')
  expect listed(tab).is_empty() and not tab.is_visible("Clear marks")
}

test "a mark alone makes a patchwork unfinished, and Start over takes an open trial too" {
  tab = open_tab("/?wall=small-7")
  put_glance(tab, 'E', 1, 2)
  press_keys(tab, "s x")
  expect listed(tab) == ["Small patchwork 7 0 tiles painted"]
  press_keys(tab, "shift+down s")
  expect tab.is_visible("Drop")
  start_over(tab)
  expect has_no_work(tab) and not tab.is_visible("Drop")
}

test "a place that's marked with one press is shared, saved and listed, until it's unmarked" {
  set_time_limit(120s)
  (first, second) = (open_tab("/?wall=small-7"), open_tab("/?wall=small-7"))
  put_glance(first, 'E', 1, 2)
  press_keys(first, "b l")
  first.reload()
  for tab in [second, first] {
    choose_glance(tab, 'E')
    expect marks_listed(tab) == "Ruled out for glance E: row 1, column 2."
    expect listed(tab) == ["Small patchwork 7 0 tiles painted"]
  }

  put_glance(first, 'E', 1, 2)
  press_keys(first, "b l")
  for tab in [first, second] { expect listed(tab).is_empty() and marks_listed(tab) == "" }
}

test "Walls offers hard patchworks, which are listed and lead on like the others" {
  set_time_limit(120s)
  tab = open_tab("/")
  tab.click("Walls")
  tab.click("Hard, 7 × 7")
  expect tab.address().starts_with("/?wall=hard-")
  tab.visit("/?wall=hard-1")
  tab.click("Paint red")
  expect listed(tab) == ["Hard patchwork 1 1 tile painted"]
  solve_by_hints(tab)
  tab.click("Next wall")
  expect tab.address() == "/?wall=hard-6" and tab.is_visible("Hard patchwork 6")
}

test "each hard patchwork that Walls deals stops a player who takes notes" {
  set_time_limit(120s)
  tab = open_tab("/")
  var dealt = Set<Text>()
  for _ in 0..10 {
    tab.click("Walls")
    tab.click("Hard, 7 × 7")
    key = tab.address().replace("/?wall=", "")
    expect WallId.from_key(key) is some(wall) and not is_solved_with_notes(wall)
    dealt.add(key)
  }

  expect dealt.size == 10 and dealt.all(key => key.starts_with("hard-"))
}

test "Next wall passes over the hard patchworks that notes alone can solve" {
  set_time_limit(120s)
  (from, to) = each(
    ("hard-6", "hard-9"),
    ("hard-9", "hard-10"),
    ("hard-10", "hard-12"),
    ("hard-4294967295", "hard-1"),
    ("small-7", "small-8"),
  )

  wall = WallId.from_key(from) else panic("this names a wall")
  var progress = Progress {}
  progress.record(wall, answer_to(wall), true)
  tab = open_with_progress("/?wall={from}", progress)
  tab.click("Next wall")
  expect tab.address() == "/?wall={to}"
}

// This text and these clues were recorded from the page, when it still dealt hard-0.
test "a hard patchwork that's no longer dealt is still listed, and opens with its work" {
  set_time_limit(120s)
  stored = `{"attempts":{"hard-0":{"paint":[[{"x":2,"y":3},"red"]],"landings":[],"notes":[],`
    + `"marks":[]}},"solved":[],"latest":"hard-0","kinds":{"hard-0":"unfinished"},"cleared":""}`

  tab = open_with_text("/?wall=1", stored)
  tab.click("Walls")
  tab.click("Hard patchwork 0, 1 tile painted")
  expect wall_colors(tab).replace("blank", ".")
    == ". gray . . . cyan .; . . . . . cyan .; . . . . blue . .; . . red . . . .; "
      + ". red . . . . magenta; red . . . . . .; . . . . . . ."
  expect tab.texts(css(".jump")) == ["→4 ↓1", "←3 ↑4", "?", "?", "?", "?", "?", "←3", "?"]
  solve_by_hints(tab)
  tab.click("Next wall")
  expect tab.address() == "/?wall=hard-1"
}

test "a large patchwork opens as it did before there were hard ones" {
  tab = open_tab("/?wall=large-4711")
  tab.click("Paint red")
  painted = wall_colors(tab).replace(";", "").words().list().map(word => Text(word))
  found = List.filled_by(49, i => (i / 7 + 1, i % 7 + 1, painted[i])).filter(it => it.2 != "blank")
  expect found == [(1, 4, "magenta"), (2, 3, "cyan"), (2, 5, "magenta"), (4, 5, "red")]
}
