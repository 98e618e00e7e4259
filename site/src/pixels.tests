// Finds things on the page's canvases and reads their pixels, for the page tests to share. The
// sizes here were worked out by hand, and don't come from the code that draws.
import test_tabs { BrowserTab, TestColor, css }
import ./scene { Area }

// A canvas as it's shown now. `scale` is how many pixels it has to one of its scene's units, which
// are what its methods take.
pub data Picture { tab: BrowserTab, canvas: Text, scale: F64 }

pub fn picture(tab: BrowserTab, canvas: Str, units_across: F64) -> Picture {
  Picture { tab, canvas, scale: tab.bounding_box(canvas).width / units_across }
}

pub fn wall_picture(tab: BrowserTab) -> Picture { picture(tab, css("#wall"), 560.0) }

pub fn chart_picture(tab: BrowserTab) -> Picture { picture(tab, css("#chart canvas"), 378.0) }

// Where a point is, in pixels from the canvas's corner.
pub fn Picture.locate(self, x: F64, y: F64) -> (F64, F64) { (x * @scale, y * @scale) }

pub fn Picture.pixel(self, x: F64, y: F64) -> TestColor {
  (left, top) = @locate(x, y)
  @tab.color_at(@canvas, left, top)
}

// Pixels from all over an area.
pub fn Picture.pixels_in(self, area: Area) -> List<TestColor> {
  List.filled_by(49, i => {
    @pixel(area.x + area.width * F64(i % 7) / 6.0, area.y + area.height * F64(i / 7) / 6.0)
  })
}

// A tile of a wall that has this many columns. `x` and `y` are counted from 0.
pub fn tile_area(columns: Int, x: Int, y: Int) -> Area {
  pitch = 516.0 / F64(columns)
  Area { x: 22.0 + F64(x) * pitch, y: 22.0 + F64(y) * pitch, width: pitch, height: pitch }
}

// The middle of a tile, in pixels from the wall's corner.
pub fn middle_of(tab: BrowserTab, columns: Int, x: Int, y: Int) -> (F64, F64) {
  middle = tile_area(columns, x, y).middle()
  wall_picture(tab).locate(middle.x, middle.y)
}

// The rows and columns of wall 9's tiles that have a mark drawn in their top left corner.
pub fn marks_drawn(tab: BrowserTab) -> List<(Int, Int)> {
  wall = wall_picture(tab)
  List.filled_by(20, i => (i / 5 + 1, i % 5 + 1)).filter(((row, column)) => {
    tile = tile_area(7, column - 1, row - 1)
    bar = wall.pixel(tile.x + 15.0, tile.y + 15.0)
    (bar.r, bar.g, bar.b) == (255, 196, 107)
  })
}

// The channels that are brighter than `dim` tell the hues apart, whatever their exact shades.
pub fn color_of(pixel: TestColor, dim: Int = 150) -> Text {
  match (pixel.r > dim, pixel.g > dim, pixel.b > dim) {
    (true, true, true) => "gray"
    (true, false, false) => "red"
    (true, true, false) => "yellow"
    (false, true, false) => "green"
    (false, true, true) => "cyan"
    (false, false, true) => "blue"
    (true, false, true) => "magenta"
    (false, false, false) => "blank"
  }
}

// Names the color that's drawn `across` and `down` the canvas, as fractions of its size.
pub fn drawn_color(tab: BrowserTab, canvas: Str, across: F64, down: F64) -> Text {
  box = tab.bounding_box(canvas)
  color_of(tab.color_at(canvas, box.width * across, box.height * down))
}

// The colors of a canvas that's just a block of faces, sampled beside each one's symbol.
pub fn drawn_block(tab: BrowserTab, canvas: Str, columns: Int, rows: Int) -> Text {
  List
    .filled_by(rows, y => {
      List
        .filled_by(columns, x => {
          drawn_color(tab, canvas, (F64(x) + 0.76) / F64(columns), (F64(y) + 0.46) / F64(rows))
        })
        .join(" ")
    })
    .join("; ")
}
