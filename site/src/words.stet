// What the page says about a puzzle.
import ./color { Color }
import ./grid { Extent, Spot }
import ./work { Work }

// Colors in reading order, with a semicolon after each row but the last.
pub fn describe_block(extent: Extent, color_at: fn(Spot) -> Color?) -> Text {
  names = extent.spots().map(spot => Text(color_at(spot)?.name else "blank"))
  names.chunks(extent.width).map(row => row.join(" ")).join("; ")
}

pub fn describe_wall(work: Work) -> Text {
  "The wall: {describe_block(work.puzzle().wall, spot => work.board.tiles.get(spot))}"
}
