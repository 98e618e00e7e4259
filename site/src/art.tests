// Reads the ticks, crosses, frames and outlines back from the page's pixels.
import test_tabs { BrowserTab, TestColor, css, open_tab }
import ./pixels { Picture, chart_picture, picture, wall_picture }
import ./player { paint_all }

with test_tabs

// One of the bench's four terms, on wall 1.
fn term(tab: BrowserTab, number: Int) -> Picture {
  picture(tab, css(".sum figure:nth-of-type({number}) canvas"), 88.0)
}

fn is_chalk(pixel: TestColor) -> Bool {
  min(pixel.r, min(pixel.g, pixel.b)) > 190 and pixel.a > 200
}

fn is_ink(pixel: TestColor) -> Bool { max(pixel.r, max(pixel.g, pixel.b)) < 50 and pixel.a > 200 }
fn is_green(pixel: TestColor) -> Bool { pixel.g > 190 and pixel.r < 160 and pixel.b < 190 }
fn is_red(pixel: TestColor) -> Bool { pixel.r > 170 and pixel.g < 60 and pixel.b < 60 }

// On wall 1, glance A's first tile is right and its second is wrong. The cursor waits on that.
fn one_right_and_one_wrong() -> BrowserTab {
  tab = open_tab("/")
  paint_all(tab, "red blue")
  tab
}

test "a match is drawn as a green tick on black, and a clash as a red cross on white" {
  tab = one_right_and_one_wrong()
  (seen, wall) = (term(tab, 4), wall_picture(tab))
  expect is_green(seen.pixel(34.5, 38.6)) and is_ink(seen.pixel(35.5, 30.0))
  expect is_red(seen.pixel(77.5, 33.5)) and is_chalk(seen.pixel(77.5, 27.0))
  expect is_red(wall.pixel(260.0, 131.0)) and not is_red(wall.pixel(131.0, 131.0))
}

test "the cursor is drawn on its tile, and an outline on the rest of its mixture" {
  tab = one_right_and_one_wrong()
  wall = wall_picture(tab)
  expect is_chalk(wall.pixel(166.0, 50.0)) and not is_chalk(wall.pixel(37.0, 50.0))
  for number in [1, 2, 4] {
    expect is_chalk(term(tab, number).pixel(60.0, 0.9))
    expect not is_chalk(term(tab, number).pixel(16.0, 0.9))
  }
}

// How many of 16 points in a row, down the wall from `y`, are on a frame's line.
fn points_on_line(tab: BrowserTab, x: F64, y: F64) -> Int {
  wall = wall_picture(tab)
  List.filled_by(16, i => wall.pixel(x, y + 2.0 * F64(i))).count(is_chalk)
}

test "the chosen glance's frame is solid, and the one before it is dashed" {
  tab = open_tab("/")
  expect points_on_line(tab, 22.0, 200.0) == 16
  expect 4 <= points_on_line(tab, 538.0, 200.0) <= 12
  expect points_on_line(tab, 22.0, 320.0) == 0
}

// The start is only named by this tag, which is chalk on ink.
test "a frame's tag has writing on it" {
  wall = wall_picture(open_tab("/"))
  across = List.filled_by(30, i => wall.pixel(474.0 + 1.5 * F64(i), 30.0))
  expect across.any(is_chalk) and across.any(is_ink)
}

// The green tile's row is lit. Its gray entry is in the fourth column, and red's is in the second.
test "the chart's lit row is outlined, and the other rows are faded" {
  chart = chart_picture(open_tab("/"))
  expect is_chalk(chart.pixel(214.0, 191.0)) and not is_chalk(chart.pixel(214.0, 111.0))
  expect chart.pixel(234.0, 203.0).r > 150 and chart.pixel(154.0, 123.0).r < 120
}
