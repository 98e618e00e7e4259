import test_tabs { css, open_tab }
import ./attempt { Attempt }
import ./player {
  choose_glance, click_tile, has_no_work, listed, press_keys, put_glance, solve_by_hints,
  start_over,
}
import ./progress { Progress }
import ./samples { tiles }
import ./stored { open_after_hints, open_with_progress }

with test_tabs

test "a patchwork is listed just while it has work that doesn't solve it" {
  tab = open_tab("/?wall=small-7")
  expect listed(tab).is_empty()
  solve_by_hints(tab)
  expect listed(tab).is_empty()
  tab.click("Undo")
  expect listed(tab) == ["Small patchwork 7 11 tiles painted"]
  start_over(tab)
  expect listed(tab).is_empty()
}

test "notes, pinned tiles and drawn walls aren't counted, and the keys open a patchwork" {
  tab = open_tab("/?wall=1")
  tab.click("Paint red")
  tab.visit("/?wall=small-100")
  click_tile(tab, 4, 0, 0)
  tab.click("Paint red")
  tab.click("Glance E, not placed")
  tab.click("Paint red")
  tab.visit("/?wall=12")
  expect listed(tab) == ["Small patchwork 100 0 tiles painted"]
  tab.click("Walls")
  press_keys(tab, "tab tab tab tab tab enter")
  expect tab.address() == "/?wall=small-100" and not has_no_work(tab)
}

test "fifty large patchworks fit a phone, and the last can be reached" {
  set_time_limit(120s)
  var progress = Progress {}
  for seed in 0..50 {
    progress.record(
      :patchwork(:large, u32(4294967295 - seed)),
      Attempt { paint: tiles("r") },
      false,
    )
  }

  tab = open_with_progress("/?wall=1", progress)
  tab.resize(320, 640)
  tab.click("Walls")
  expect not tab.overflows_horizontally(css("html, dialog, .unfinished button"))
  expect tab.bounding_boxes(css(".unfinished button")).count(box => box.height >= 44.0) == 50
  tab.click(css(".unfinished li:last-child button"))
  expect tab.address() == "/?wall=large-4294967295"
}

test "each wall's number has a line to itself, above its size" {
  tab = open_tab("/")
  tab.resize(each(320, 1280), 800)
  tab.click("Walls")
  (numbers, labels) =
    (tab.bounding_boxes(css(".exhibit b")), tab.bounding_boxes(css(".exhibit span")))
  expect tab.texts(css(".exhibit"))[0].ends_with("1 4 × 3") and numbers.size == 12
  for i, number in numbers {
    expect labels[i].y + labels[i].height >= number.y + number.height + 10.0
  }
}

test "a trial's tiles are counted, and Start over takes the marks" {
  tab = open_after_hints("small-7", 6)
  put_glance(tab, 'E', 1, 2)
  press_keys(tab, "s r")
  expect listed(tab) == ["Small patchwork 7 10 tiles painted"]
  tab.click("Rule out")
  expect listed(tab) == ["Small patchwork 7 6 tiles painted"] and tab.is_visible("Clear marks")
  start_over(tab)
  choose_glance(tab, 'E')
  expect listed(tab).is_empty() and not tab.is_visible("Clear marks")
}

test "a mark alone makes a patchwork unfinished, and Start over takes an open trial too" {
  tab = open_tab("/?wall=small-7")
  put_glance(tab, 'E', 1, 2)
  press_keys(tab, "s x")
  expect listed(tab) == ["Small patchwork 7 0 tiles painted"]
  press_keys(tab, "shift+down s")
  expect tab.is_visible("Drop")
  start_over(tab)
  expect has_no_work(tab) and not tab.is_visible("Drop")
}
