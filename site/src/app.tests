// Wall 1 is "rygc ygcb gcbm". The eye starts on its top right four tiles, and jumps to the top
// left.
import test_tabs { css, open_tab }
import ./pixels { drawn_block }
import ./player { bench, click_tile, paint_all, wall_colors }

with test_tabs

test "a tile is painted, undone and redone" {
  tab = open_tab("/")
  tab.click("Paint red")
  expect wall_colors(tab).starts_with("red blank green cyan;")
  tab.click("Undo")
  expect wall_colors(tab).starts_with("blank blank green cyan;") and tab.is_disabled("Undo")
  tab.click("Redo")
  expect wall_colors(tab).starts_with("red blank green cyan;")
}

test "the bench takes a glance apart, in words and in paint" {
  tab = open_tab("/")
  tab.click("Paint red")
  terms: List<Text> = [
    "Under the start: green cyan; cyan blue",
    "Their ghost: magenta red; red yellow",
    "Under glance A: red blank; blank blank",
    "You saw: cyan blue; blue magenta",
  ]

  expect bench(tab) == terms
  for i, term in terms {
    expect term.ends_with(
      ": {drawn_block(tab, css(".sum figure:nth-of-type({i + 1}) canvas"), 2, 2)}"
    )
  }
}

test "the row of glances shows each view and each jump" {
  tab = open_tab("/")
  expect tab.texts(css(".jump")) == ["←2", "→2", "↓1", "←2"]
  expect tab.name_of(css("#glance-3 .jump")) == "a jump of 1 down"
  expect drawn_block(tab, css("#glance-3 canvas"), 2, 2) == "blue magenta; magenta red"
}

test "a wrong color is a clash, and the cursor waits on it" {
  tab = open_tab("/")
  tab.click("Paint blue")
  expect tab.is_visible("Glance A, has a clash")
  paint_all(tab, "red yellow yellow green")
  expect tab.is_visible("Glance A, explained")
}

test "a click on the wall turns to a glance that covers the tile" {
  tab = open_tab("/")
  click_tile(tab, 4, 3, 2)
  expect tab.attribute("Glance C, open", "aria-pressed") == "true"
  tab.click("Paint magenta")
  expect wall_colors(tab).ends_with("; blank blank blank magenta")
  tab.click("Erase")
  click_tile(tab, 4, 3, 2)
  tab.click("Erase")
  expect wall_colors(tab).ends_with("; blank blank blank blank")
}

test "the help's example follows the chart" {
  tab = open_tab("/")
  tab.click("How to play")
  expect tab.texts(css(".help figcaption"))
    == ["Stare at red", "Its ghost is cyan", "Look at yellow", "You see green"]
}

test "the largest wall fits a phone, and its row follows the chosen glance" {
  tab = open_tab("/?wall=12")
  tab.resize(each(320, 390, 860), 800)
  tab.press("p")
  expect not tab.overflows_horizontally(css("html"))
  row = tab.bounding_box(css("#glances"))
  card = tab.bounding_box(css(".glance[aria-pressed=true]"))
  expect row.x <= card.x and card.x + card.width <= row.x + row.width
}

test "random use never breaks the page" {
  set_time_limit(120s)
  open_tab(each("/?wall=4", "/?wall=small-1")).run_random_steps(60)
}

test "the whole chart is in view on a small laptop" {
  tab = open_tab("/?wall=9")
  tab.resize(1366, 660)
  chart = tab.bounding_box(css("#chart"))
  expect chart.y + chart.height <= 660.0
}

test "a click on the bench moves the cursor to that tile" {
  tab = open_tab("/")
  term = css(".sum figure:nth-of-type(3) canvas")
  box = tab.bounding_box(term)
  tab.point_at(term, box.width * 0.25, box.height * 0.75)
  tab.pointer_down()
  tab.pointer_up()
  tab.click("Paint yellow")
  expect wall_colors(tab).starts_with("blank blank green cyan; yellow blank cyan blue;")
}
