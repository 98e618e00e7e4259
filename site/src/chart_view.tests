import test_tabs { css, open_tab }
import ./pixels { drawn_color }
import ./player { advice, click_chart, click_tile, is_on_phone_screen, paint_all, wall_colors }

with test_tabs

test "the lit row is the green tile's, and a click on what was seen paints its column" {
  tab = open_tab("/")
  expect advice(tab).starts_with("The green tile left a magenta ghost, and you saw cyan.")
  row = List.filled_by(7, x => {
    drawn_color(tab, css("#chart canvas"), (124.0 + 40.0 * F64(x)) / 378.0, 210.0 / 356.0)
  })

  expect row == ["magenta", "cyan", "red", "gray", "blue", "green", "yellow"]
  click_chart(tab, 3, 1)
  expect wall_colors(tab).starts_with("red blank green cyan;")
  expect advice(tab).starts_with("The cyan tile left a red ghost, and you saw blue.")
}

test "a clash says what the color would have looked like" {
  tab = open_tab("/")
  click_chart(tab, 3, 5)
  expect advice(tab) == "Through a magenta ghost, blue looks green. But you saw cyan."
}

test "the chart is read backward for a tile that left a ghost" {
  tab = open_tab("/")
  tab.click("Glance B, open")
  expect advice(tab).starts_with("This tile's ghost made a green tile look red.")
  expect tab.name_of(css("#chart canvas")).contains("after red it looks red")
  click_chart(tab, 1, 3)
  expect wall_colors(tab).starts_with("red blank green cyan;")
}

test "a finished glance leads to the next that has something to read" {
  tab = open_tab("/")
  expect not tab.is_visible("Go to glance C")
  paint_all(tab, "red yellow yellow green")
  expect advice(tab).ends_with("just as you saw. All of glance A is explained.")
  tab.click("Go to glance C")
  expect advice(tab).starts_with("The cyan tile left a red ghost, and you saw magenta.")
}

test "a clash with a pinned tile puts the cursor on the tile that can change" {
  tab = open_tab("/")
  tab.click("Paint blue")
  tab.click("Glance B, has a clash")
  tab.click("Paint red")
  expect wall_colors(tab).starts_with("red blank green cyan;")
  click_tile(tab, 4, 2, 0)
  expect advice(tab).starts_with("This tile is pinned.")
}

test "a phone shows the lit row or column with the whole wall, and a pick from it paints" {
  tab = open_tab("/")
  expect not tab.is_visible(css("#lit-line"))
  tab.resize(390, 700)
  expect tab.name_of(css("#lit-line figure canvas")) == "cyan"
  entries = List.filled_by(7, i => css("#lit-line button:nth-of-type({i + 1}) canvas"))
  expect entries.map(entry => drawn_color(tab, entry, 0.76, 0.29)).join(" ")
    == "magenta cyan red gray blue green yellow"
  expect entries.map(entry => drawn_color(tab, entry, 0.68, 0.9)).join(" ")
    == "gray red yellow green cyan blue magenta"
  tab.click("Pick cyan, which paints red")
  expect wall_colors(tab).starts_with("red blank green cyan;")

  tab.visit("/?wall={each("12", "9", "small-7", "hard-4294967295")}")
  expect tab.count(css("#lit-line button")) == 7
  expect is_on_phone_screen(tab, css("#wall")) and is_on_phone_screen(tab, css("#lit-line"))
}

test "a phone's lit column reads backward" {
  tab = open_tab("/?wall=12")
  tab.resize(390, 700)
  expect tab.name_of(css("#lit-line")) == "The chart's lit column"
  tab.click("Pick blue, which paints cyan")
  expect wall_colors(tab).contains("; blank blank cyan blank")
    and tab.count(css(".is-clashing")) == 0
  tab.click("Glance L, not placed")
  expect tab.count(css("#lit-line button")) == 0
}
