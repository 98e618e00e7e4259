// Reads faces back from the page's pixels, as a player would: what kind, what color, what symbol.
import test_tabs { BrowserTab, TestColor, css, open_tab }
import ./pixels { Picture, chart_picture, color_of, picture, tile_area, wall_picture }
import ./player { click_tile, press_keys }

with test_tabs

// Where a face's middle is and how wide it is, in its picture's units.
data Square { picture: Picture, x: F64, y: F64, side: F64 }

// `across` and `down` go from -50 to 50.
fn Square.pixel(self, across: F64, down: F64) -> TestColor {
  @picture.pixel(@x + across * @side / 100.0, @y + down * @side / 100.0)
}

// The squares of a canvas that's just a block of faces, in reading order.
fn block_squares(tab: BrowserTab, canvas: Str, columns: Int, rows: Int) -> List<Square> {
  block = picture(tab, canvas, F64(columns))
  List.filled_by(columns * rows, i => {
    Square { picture: block, x: F64(i % columns) + 0.5, y: F64(i / columns) + 0.5, side: 1.0 }
  })
}

fn wall_square(tab: BrowserTab, columns: Int, x: Int, y: Int) -> Square {
  tile = tile_area(columns, x, y)
  Square { picture: wall_picture(tab), x: tile.middle().x, y: tile.middle().y, side: tile.width }
}

fn brightness(pixel: TestColor) -> Int { max(pixel.r, max(pixel.g, pixel.b)) }

// A symbol is sampled at its middle, its top, its lower left and its lowest point.
fn symbol_samples(square: Square) -> List<TestColor> {
  points = [(0.0, 0.0), (0.0, -16.0), (-18.0, 13.5), (0.0, 21.5)]
  points.map(((across, down)) => square.pixel(across, down))
}

fn read_symbol(samples: [TestColor], is_inked: fn(TestColor) -> Bool) -> Text {
  match samples.map(pixel => if is_inked(pixel) { "#" } else { "." }).join("") {
    "#..." => "dash"
    "##.." => "solid circle"
    "###." => "solid triangle"
    "##.#" => "solid diamond"
    ".#.." => "hollow circle"
    ".##." => "hollow triangle"
    ".#.#" => "hollow diamond"
    else => "no symbol"
  }
}

// Gives words such as "red disc, solid circle".
fn read_face(square: Square) -> Text {
  (ground, samples) = (square.pixel(26.0, -4.0), symbol_samples(square))
  brightest = samples.max_by(brightness) else panic("there are samples")
  if brightness(ground) < 40 and brightness(brightest) < 40 { return "blank" }

  symbol = read_symbol(samples, pixel => (brightness(pixel) - brightness(ground)).abs() > 35)
  is_note = brightness(brightest) > 2 * brightness(ground)
  (kind, colored) = if is_note {
    ("note", brightest)
  } else {
    (filled_kind(square, ground), ground)
  }

  // The channels are compared with the brightest, so that a faded face reads the same.
  "{color_of(colored, dim: brightness(colored) * 78 / 100)} {kind}, {symbol}"
}

fn filled_kind(square: Square, ground: TestColor) -> Str {
  if ground.a < 250 { return "ghost" }
  if square.pixel(36.0, 36.0).a < 250 { return "disc" }
  if brightness(square.pixel(36.5, 0.0)) < brightness(ground) / 2 { return "tentative tile" }

  // These points are off the pins' middles, so a pin that's a mere speck doesn't count.
  has_pins = [(-31.5, -33.0), (31.5, -33.0), (-31.5, 33.0), (31.5, 33.0)].all(((across, down)) => {
    pixel = square.pixel(across, down)
    min(pixel.r, min(pixel.g, pixel.b)) > 220
  })

  if has_pins { "pinned tile" } else { "tile" }
}

// What `read_face` should give for each of these colors. A dash is gray.
fn faces(kind: Str, initials: Str) -> List<Text> {
  initials.bytes.map(initial => {
    color = Color.all.first_where(color => initial == color.name[0] and color != :gray) else :gray
    "{color.name} {kind}, {color.symbol}"
  })
}

fn read_block(tab: BrowserTab, canvas: Str, columns: Int, rows: Int) -> List<Text> {
  block_squares(tab, canvas, columns, rows).map(read_face)
}

// `x` and `y` are the face's middle, in the chart's own units.
fn read_chart(tab: BrowserTab, x: Int, y: Int) -> Text {
  read_face(Square { picture: chart_picture(tab), x: F64(x), y: F64(y), side: 37.0 })
}

// The green row is lit, and the rest are faded.
test "each of the chart's 49 entries has the right color and symbol" {
  tab = open_tab("/")
  for row, initials in "-rygcbm c-grmyb bm-cyrg mcr-bgy rgby-mc ybcmg-r gymbrc-".words().list() {
    entries = List.filled_by(7, column => read_chart(tab, 114 + 40 * column, 92 + 40 * row))
    expect entries == faces("disc", initials)
  }
}

test "the chart's margins have each color's symbol, as a tile and as a ghost" {
  tab = open_tab("/")
  expect List.filled_by(7, i => read_chart(tab, 114 + 40 * i, 42)) == faces("tile", "-rygcbm")
  expect List.filled_by(7, i => read_chart(tab, 24, 92 + 40 * i)) == faces("tile", "-rygcbm")
  expect List.filled_by(7, i => read_chart(tab, 64, 92 + 40 * i)) == faces("ghost", "-cbmryg")
}

test "each glance's discs have their symbols, in the row and on the bench" {
  tab = open_tab("/?wall=3")
  for i, seen in "---y-- m-mb-b g-m-yy m-g-rb m-gyc-".words().list() {
    expect read_block(tab, css("#glance-{i + 1} canvas"), 3, 2) == faces("disc", seen)
  }

  tab.click("Glance E, not placed")
  expect read_block(tab, css(".sum figure:nth-of-type(4) canvas"), 3, 2) == faces("disc", "m-gyc-")
}

test "the help's example is drawn as its captions say" {
  tab = open_tab("/")
  tab.click("How to play")
  drawn =
    List.filled_by(4, i => read_block(tab, css(".help figure:nth-of-type({i + 1}) canvas"), 1, 1))
  expect drawn == [faces("tile", "r"), faces("ghost", "c"), faces("tile", "y"), faces("disc", "g")]
}

test "a note has its own color's symbol" {
  tab = open_tab("/?wall=3")
  tab.click("Glance E, not placed")
  last_cell = block_squares(tab, css(".sum figure:nth-of-type(3) canvas"), 3, 2)[5]
  notes = Color.all.map(color => {
    tab.click("Paint {color.name}")
    read_face(last_cell)
  })

  expect notes == faces("note", "-rygcbm")
}

test "a true tile has pins, and one that the player painted has none" {
  tab = open_tab("/")
  tab.click("Paint green")
  top_row = List.filled_by(4, column => read_face(wall_square(tab, 4, column, 0)))
  expect top_row == faces("tile", "g") + ["blank"] + faces("pinned tile", "gc")
}

test "a tile that a trial has painted looks tentative, and keeps its symbol" {
  set_time_limit(120s)
  tab = open_tab("/?wall=3")
  press_keys(tab, "p shift+down s")
  corner = wall_square(tab, 5, 4, 3)
  drawn = Color.all.map(color => {
    click_tile(tab, 5, 4, 3)
    tab.click("Paint {color.name}")
    read_face(corner)
  })

  expect drawn == faces("tentative tile", "-rygcbm")
  tab.click("Keep")
  expect [read_face(corner)] == faces("tile", "m")
}

test "each paint is drawn with its own symbol, in a dark ink" {
  tab = open_tab("/")
  symbols = List.filled_by(7, i => {
    paint = block_squares(tab, css(".paints button:nth-of-type({i + 1}) canvas"), 1, 1)[0]
    read_symbol(symbol_samples(paint), pixel => color_of(pixel) == "blank")
  })

  expect symbols == [
    "dash", "solid circle", "solid triangle", "solid diamond", "hollow circle", "hollow triangle",
    "hollow diamond",
  ]
}
