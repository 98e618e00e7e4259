// Reads faces back from the page's pixels, as a player would: what kind, what color, what symbol.
import test_tabs { BrowserTab, TestColor, css, open_tab }
import ./player { click_tile, middle_of, press_keys }

with test_tabs

// Where a face is drawn, in pixels from its canvas's corner.
data Square { canvas: Text, x: F64, y: F64, side: F64 }

// `across` and `down` go from -50 to 50.
fn Square.pixel(self, tab: BrowserTab, across: F64, down: F64) -> TestColor {
  tab.color_at(@canvas, @x + across * @side / 100.0, @y + down * @side / 100.0)
}

fn brightness(pixel: TestColor) -> Int { max(pixel.r, max(pixel.g, pixel.b)) }

// The channels are compared with the brightest, so that a faded face reads the same.
fn hue_name(pixel: TestColor) -> Text {
  least = brightness(pixel) * 78 / 100
  match (pixel.r > least, pixel.g > least, pixel.b > least) {
    (true, false, false) => "red"
    (true, true, false) => "yellow"
    (false, true, false) => "green"
    (false, true, true) => "cyan"
    (false, false, true) => "blue"
    (true, false, true) => "magenta"
    else => "gray"
  }
}

// A symbol is sampled at its middle, its top, its lower left and its lowest point.
const symbol_points = [(0.0, 0.0), (0.0, -16.0), (-18.0, 13.5), (0.0, 21.5)]

table symbol_name(inked: Str) -> Str {
  "#..." => "dash"
  "##.." => "solid circle"
  "###." => "solid triangle"
  "##.#" => "solid diamond"
  ".#.." => "hollow circle"
  ".##." => "hollow triangle"
  ".#.#" => "hollow diamond"
  else   => "no symbol"
}

// Gives words such as "red disc, solid circle".
fn read_face(tab: BrowserTab, square: Square) -> Text {
  ground = square.pixel(tab, 26.0, -4.0)
  samples = symbol_points.map(((across, down)) => square.pixel(tab, across, down))
  brightest = samples.max_by(brightness) else panic("there are samples")
  if brightness(ground) < 40 and brightness(brightest) < 40 { return "blank" }

  inked = samples.map(pixel => {
    if (brightness(pixel) - brightness(ground)).abs() > 35 { "#" } else { "." }
  })

  is_note = brightness(brightest) > 2 * brightness(ground)
  kind = if is_note { "note" } else { filled_kind(tab, square, ground) }
  "{hue_name(if is_note { brightest } else { ground })} {kind}, {symbol_name(inked.join(""))}"
}

fn filled_kind(tab: BrowserTab, square: Square, ground: TestColor) -> Text {
  if ground.a < 250 { return "ghost" }
  if square.pixel(tab, 36.0, 36.0).a < 250 { return "disc" }
  if brightness(square.pixel(tab, 36.5, 0.0)) < brightness(ground) / 2 { return "tentative tile" }

  // These points are off the pins' middles, so a pin that's a mere speck doesn't count.
  has_pins = [(-31.5, -33.0), (31.5, -33.0), (-31.5, 33.0), (31.5, 33.0)].all(((across, down)) => {
    pixel = square.pixel(tab, across, down)
    min(pixel.r, min(pixel.g, pixel.b)) > 220
  })

  if has_pins { "pinned tile" } else { "tile" }
}

// What `read_face` should give for each of these colors. A dash is gray.
fn faces(kind: Str, initials: Str) -> List<Text> {
  initials.bytes.map(initial => {
    color = Color.all.first_where(color => initial == color.name[0] and color != :gray) else :gray
    "{color.name} {kind}, {color.symbol}"
  })
}

fn read_block(tab: BrowserTab, canvas: Str, columns: Int, rows: Int) -> List<Text> {
  side = tab.bounding_box(canvas).width / F64(columns)
  List.filled_by(columns * rows, i => {
    (x, y) = (F64(i % columns) + 0.5, F64(i / columns) + 0.5)
    read_face(tab, Square { canvas, x: x * side, y: y * side, side })
  })
}

// `x` and `y` are the face's middle, in the chart's own units.
fn read_chart(tab: BrowserTab, x: Int, y: Int) -> Text {
  canvas = css("#chart canvas")
  scale = tab.bounding_box(canvas).width / 378.0
  read_face(tab, Square { canvas, x: F64(x) * scale, y: F64(y) * scale, side: 37.0 * scale })
}

// The green row is lit, and the rest are faded.
test "each of the chart's 49 entries has the right color and symbol" {
  tab = open_tab("/")
  for row, initials in "-rygcbm c-grmyb bm-cyrg mcr-bgy rgby-mc ybcmg-r gymbrc-".words().list() {
    entries = List.filled_by(7, column => read_chart(tab, 114 + 40 * column, 92 + 40 * row))
    expect entries == faces("disc", initials)
  }
}

test "the chart's margins have each color's symbol, as a tile and as a ghost" {
  tab = open_tab("/")
  expect List.filled_by(7, i => read_chart(tab, 114 + 40 * i, 42)) == faces("tile", "-rygcbm")
  expect List.filled_by(7, i => read_chart(tab, 24, 92 + 40 * i)) == faces("tile", "-rygcbm")
  expect List.filled_by(7, i => read_chart(tab, 64, 92 + 40 * i)) == faces("ghost", "-cbmryg")
}

test "each glance's discs have their symbols, in the row and on the bench" {
  tab = open_tab("/?wall=3")
  for i, seen in "---y-- m-mb-b g-m-yy m-g-rb m-gyc-".words().list() {
    expect read_block(tab, css("#glance-{i + 1} canvas"), 3, 2) == faces("disc", seen)
  }

  tab.click("Glance E, not placed")
  expect read_block(tab, css(".sum figure:nth-of-type(4) canvas"), 3, 2) == faces("disc", "m-gyc-")
}

test "the help's example is drawn as its captions say" {
  tab = open_tab("/")
  tab.click("How to play")
  drawn =
    List.filled_by(4, i => read_block(tab, css(".help figure:nth-of-type({i + 1}) canvas"), 1, 1))
  expect drawn == [faces("tile", "r"), faces("ghost", "c"), faces("tile", "y"), faces("disc", "g")]
}

test "a note has its own color's symbol" {
  tab = open_tab("/?wall=3")
  tab.click("Glance E, not placed")
  canvas = css(".sum figure:nth-of-type(3) canvas")
  side = tab.bounding_box(canvas).width / 3.0
  notes = Color.all.map(color => {
    tab.click("Paint {color.name}")
    read_face(tab, Square { canvas, x: 2.5 * side, y: 1.5 * side, side })
  })

  expect notes == faces("note", "-rygcbm")
}

test "a true tile has pins, and one that the player painted has none" {
  tab = open_tab("/")
  tab.click("Paint green")
  side = middle_of(tab, 4, 1, 0).0 - middle_of(tab, 4, 0, 0).0
  top_row = List.filled_by(4, column => {
    (x, y) = middle_of(tab, 4, column, 0)
    read_face(tab, Square { canvas: css("#wall"), x, y, side })
  })

  expect top_row == faces("tile", "g") + ["blank"] + faces("pinned tile", "gc")
}

test "a tile that a trial has painted looks tentative, and keeps its symbol" {
  set_time_limit(120s)
  tab = open_tab("/?wall=3")
  press_keys(tab, "p shift+down s")
  (x, y) = middle_of(tab, 5, 4, 3)
  corner = Square { canvas: css("#wall"), x, y, side: x - middle_of(tab, 5, 3, 3).0 }
  drawn = Color.all.map(color => {
    click_tile(tab, 5, 4, 3)
    tab.click("Paint {color.name}")
    read_face(tab, corner)
  })

  expect drawn == faces("tentative tile", "-rygcbm")
  tab.click("Keep")
  expect [read_face(tab, corner)] == faces("tile", "m")
}
