// A wall in its true colors.
import ./color { Color }
import ./grid { Extent, Side, Spot }

pub data Mosaic { extent: Extent, tiles: Map<Spot, Color> }

// Reads a picture such as "ry. bmg", which has a word for each row. A letter is a color's initial,
// and a dot is gray.
pub fn read_picture(picture: Str) -> Mosaic {
  rows = picture.words().list()
  var tiles = Map<Spot, Color>()
  for y, row in rows {
    if row.size != rows[0].size { panic("a picture's rows differ in length") }
    for x, letter in row.bytes { tiles[Spot { x, y }] = color_of(letter) }
  }

  Mosaic { extent: Extent { width: Side(rows[0].size), height: Side(rows.size) }, tiles }
}

fn color_of(letter: u8) -> Color {
  match letter {
    '.' => :gray
    'r' => :red
    'y' => :yellow
    'g' => :green
    'c' => :cyan
    'b' => :blue
    'm' => :magenta
    else => panic("a picture has an unknown color")
  }
}
