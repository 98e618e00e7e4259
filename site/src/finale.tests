import test_tabs { BrowserTab, css, open_tab, wait }
import ./pixels { drawn_color }
import ./player { click_chart, paint_all, point_at_tile, solve_by_hints, start_over }

with test_tabs

// These are the steps of the example in README.md.
fn solve_first_wall() -> BrowserTab {
  tab = open_tab("/?wall=1")
  click_chart(tab, 3, 1)
  paint_all(tab, "yellow yellow green")
  tab.click("Go to glance C")
  paint_all(tab, "blue magenta")
  tab.click("Go to glance D")
  paint_all(tab, "green")
  expect not tab.is_visible("Ribbon")
  paint_all(tab, "cyan")
  tab
}

test "the last tile reveals the title, which the gallery then keeps" {
  tab = solve_first_wall()
  expect tab.is_visible("Ribbon")
  expect tab.texts(css("#tally")) == ["You recovered 8 tiles, from 4 glances and 4 true tiles."]
  start_over(tab)
  tab.reload()
  tab.click("Walls")
  expect tab.is_visible("Wall 1, Ribbon") and tab.is_visible("Wall 2, 4 × 4")
  expect drawn_color(tab, css(".exhibits li:nth-child(1) canvas"), 0.06, 0.5) == "yellow"
  expect drawn_color(tab, css(".exhibits li:nth-child(2) canvas"), 0.1, 0.3) == "blank"
}

fn top_left_color(tab: BrowserTab) -> Text { drawn_color(tab, css("#wall"), 0.22, 0.2) }

test "the replay shows what the eye saw, and then the true wall again" {
  tab = solve_first_wall()
  tab.set_frame_rate(10)
  expect top_left_color(tab) == "red"
  wait(2100ms)
  expect top_left_color(tab) == "cyan"
  wait(6s)
  expect top_left_color(tab) == "red"
  tab.click("Glance A, explained")
  wait(900ms)
  expect top_left_color(tab) == "cyan"
}

test "leaving in the middle of a replay stops it" {
  tab = solve_first_wall()
  tab.set_frame_rate(10)
  wait(2s)
  tab.click(each("Next wall", "Undo"))
  tab.click("Glance A, " + (if tab.address() == "/?wall=2" { "open" } else { "explained" }))
  wait(4s)
  expect tab.attribute(css("#glance-1 button"), "aria-pressed") == "true"
}

test "a wall isn't solved until its last glance is put down" {
  tab = open_tab("/?wall=3")
  solve_by_hints(tab)
  expect tab.texts(css("#tally"))
    == ["You recovered 14 tiles and 1 unknown jump, from 5 glances and 6 true tiles."]

  // Undoing the last tile opens the wall again, so that its glance can be lifted.
  tab.click("Undo")
  tab.click("Glance E, open")
  tab.click("Lift off")
  tab.click("Glance A, explained")
  point_at_tile(tab, 5, 0, 3)
  tab.pointer_down()
  tab.pointer_up()
  tab.click("Paint blue")
  tab.click("Glance E, not placed")
  point_at_tile(tab, 5, 1, 2)
  tab.pointer_down()
  expect not tab.is_visible("Heart")
  tab.pointer_up()
  expect tab.is_visible("Heart")
}

test "the stare shows the opposite colors for twenty seconds, and then none" {
  tab = solve_first_wall()
  tab.set_frame_rate(4)
  tab.click("Try it with your own eyes")
  tab.click("Begin")
  wait(19s)
  expect drawn_color(tab, css(".stare canvas"), 0.2, 0.25) == "cyan"
  expect drawn_color(tab, css(".stare canvas"), 0.8, 0.75) == "green"
  wait(1100ms)
  expect drawn_color(tab, css(".stare canvas"), 0.2, 0.25) == "gray"
  tab.click("Close")
  tab.click("Try it with your own eyes")
  expect tab.is_visible("Begin")
}
