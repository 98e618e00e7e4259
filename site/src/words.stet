// What the page says about a puzzle.
import ./color { Color }
import ./grid { Extent, Spot }
import ./work { Work }

pub fn glance_letter(number: Int) -> Text {
  if number == 0 { "Start" } else { "{Char(u8(Int('A') + number - 1))}" }
}

pub fn glance_name(number: Int) -> Text {
  if number == 0 { "the start" } else { "glance {glance_letter(number)}" }
}

pub fn describe_jump(jump: Spot?) -> Text {
  move = jump else return "an unknown jump"
  var parts = List<Text>()
  if move.x != 0 {
    parts.push("{move.x.abs()} {if move.x < 0 { "left" } else { "right" }}")
  }

  if move.y != 0 {
    parts.push("{move.y.abs()} {if move.y < 0 { "up" } else { "down" }}")
  }

  "a jump of {parts.join(" and ")}"
}

// Colors in reading order, with a semicolon after each row but the last.
pub fn describe_block(extent: Extent, color_at: fn(Spot) -> Color?) -> Text {
  names = extent.spots().map(spot => Text(color_at(spot)?.name else "blank"))
  names.chunks(extent.width).map(row => row.join(" ")).join("; ")
}

pub fn describe_wall(work: Work) -> Text {
  "The wall: {describe_block(work.puzzle().wall, spot => work.board.tiles.get(spot))}"
}
