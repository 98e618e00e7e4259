// What a player does and reads on the page, for the page tests to share.
import test_tabs { BrowserTab, css, open_tab }
import ./pixels { chart_picture, middle_of }
import ./stored { open_after_hints }

pub fn wall_colors(tab: BrowserTab) -> Text { tab.name_of(css("#wall")).replace("The wall: ", "") }

// The bench's four terms, from the earlier tiles to what was seen.
pub fn bench(tab: BrowserTab) -> List<Text> {
  List.filled_by(4, i => tab.name_of(css(".sum figure:nth-of-type({i + 1}) canvas")))
}

pub fn point_at_tile(tab: BrowserTab, columns: Int, x: Int, y: Int) {
  (left, top) = middle_of(tab, columns, x, y)
  tab.point_at(css("#wall"), left, top)
}

pub fn click_tile(tab: BrowserTab, columns: Int, x: Int, y: Int) {
  point_at_tile(tab, columns, x, y)
  tab.pointer_down()
  tab.pointer_up()
}

// Puts a finger on a tile and keeps it there, which leaves the mouse free.
pub fn touch_tile(tab: BrowserTab, columns: Int, x: Int, y: Int) {
  (left, top) = middle_of(tab, columns, x, y)
  tab.finger_down(css("#wall"), left, top)
}

pub fn slide_to_tile(tab: BrowserTab, columns: Int, x: Int, y: Int) {
  (left, top) = middle_of(tab, columns, x, y)
  tab.finger_move(css("#wall"), left, top)
}

pub fn drag_tile(tab: BrowserTab, columns: Int, from: (Int, Int), to: (Int, Int)) {
  point_at_tile(tab, columns, from.0, from.1)
  tab.pointer_down()
  point_at_tile(tab, columns, to.0, to.1)
  tab.pointer_up()
}

pub fn advice(tab: BrowserTab) -> Text { tab.texts(css("#advice")).join("") }

// Rows and columns are counted from 0, in the order gray, red, yellow, green, cyan, blue, magenta.
pub fn click_chart(tab: BrowserTab, row: Int, column: Int) {
  chart = chart_picture(tab)
  (left, top) = chart.locate(114.0 + 40.0 * F64(column), 92.0 + 40.0 * F64(row))
  tab.point_at(chart.canvas, left, top)
  tab.pointer_down()
  tab.pointer_up()
}

pub fn whereabouts(tab: BrowserTab) -> Text { tab.texts(css("#whereabouts")).join("") }

pub fn paint_all(tab: BrowserTab, colors: Str) {
  for color in colors.words() { tab.click("Paint {color}") }
}

pub fn start_over(tab: BrowserTab) {
  tab.click("Start over")
  tab.click("Clear my work")
}

// Whether all of the target is on a phone's screen, 390 by 700, as it's scrolled now.
pub fn is_on_phone_screen(tab: BrowserTab, target: Str) -> Bool {
  box = tab.bounding_box(target)
  box.x >= 0.0 and box.y >= 0.0 and box.x + box.width <= 390.0 and box.y + box.height <= 700.0
}

pub fn press_keys(tab: BrowserTab, keys: Str) {
  for key in keys.words() { tab.press(key) }
}

pub fn hold(tab: BrowserTab, key: Str, repeats: Int) {
  tab.key_down(key)
  for _ in 0..repeats { tab.key_repeat(key) }
  tab.key_up(key)
}

// The label of the button that marks or unmarks a place, if it shows.
pub fn mark_button(tab: BrowserTab) -> Text { tab.texts(css("#mark-place")).join("") }

pub fn marks_listed(tab: BrowserTab) -> Text { tab.texts(css("#marks")).join("") }

pub fn trial_status(tab: BrowserTab) -> Text { tab.texts(css("#trial")).join("") }

pub fn hint_shown(tab: BrowserTab) -> Text { tab.texts(css("#hint")).join("") }

pub fn choose_glance(tab: BrowserTab, letter: u8) {
  tab.click(css("#glance-{letter - 'A' + 1} button"))
}

// Moves a glance by the keys until its top left corner is at this row and column, counted from 1.
pub fn put_glance(tab: BrowserTab, letter: u8, row: Int, column: Int) {
  choose_glance(tab, letter)
  if whereabouts(tab).starts_with("Where") { tab.press("shift+up") }
  for _ in 0..12 {
    words =
      whereabouts(tab).replace(",", "").replace(".", "").words().list().map(word => word.to_int())
    (some(y), some(x)) = (words[5], words[7]) else panic("the glance has no place")
    if (y, x) == (row, column) { return }
    way = if y < row {
      "down"
    } else if y > row {
      "up"
    } else if x < column {
      "right"
    } else {
      "left"
    }

    tab.press("shift+{way}")
  }

  panic("the glance won't go there")
}

// Wall 9 after nine hints, with glance C at row 4 and in this column.
pub fn wall_9_with_c_in(column: Int) -> BrowserTab {
  tab = open_after_hints("9", 9)
  put_glance(tab, 'C', 4, column)
  tab
}

// Follows hints, two clicks to each, until the wall is solved.
pub fn solve_by_hints(tab: BrowserTab) {
  for _ in 0..400 {
    if is_solved(tab) { return }
    tab.click(css(".hints button"))
  }

  panic("the hints never ended")
}

// What Walls lists as unfinished.
pub fn listed(tab: BrowserTab) -> List<Text> {
  tab.click("Walls")
  rows = tab.texts(css(".unfinished button"))
  expect tab.is_visible("Unfinished patchworks") == not rows.is_empty()
  expect tab.is_visible("The latest 50 are kept.") == not rows.is_empty()
  tab.press("escape")
  rows
}

pub fn has_no_work(tab: BrowserTab) -> Bool { tab.is_disabled("Start over") }

pub fn is_solved(tab: BrowserTab) -> Bool { tab.count(css(".finale")) == 1 }

// Wall 9's colors after nine hints.
pub const wall_9_begun =
  "cyan yellow yellow blank blank blank blank; cyan yellow blue blank blank blank blank; "
    + "red yellow yellow blank blank blank blank; cyan cyan yellow blank blank blank blank; "
    + "blue blue yellow blank blank blank blank; blue blue blue blank blank blank blank"

// Wall 3 with glances A to D read. That leaves just the two tiles in the corner, which only E
// covers.
pub fn wall_3_with_e_left() -> BrowserTab {
  tab = open_tab("/?wall=3")
  paint_all(tab, "red blue red blue")
  tab.click("Go to glance B")
  paint_all(tab, "cyan red cyan")
  tab.click("Go to glance C")
  paint_all(tab, "blue")
  tab.click("Go to glance D")
  paint_all(tab, "cyan red red magenta")
  tab.click("Go to glance E")
  tab
}
