test "the chart is the one that was worked out by hand" {
  // A row for each ghost and a column for each tile, with "-" for gray.
  rows = Color.all.map(ghost => Color.all.map(tile => initial(mix(tile, ghost))).join(""))
  expect rows == ["-rygcbm", "rgby-mc", "ybcmg-r", "gymbrc-", "c-grmyb", "bm-cyrg", "mcr-bgy"]
}

fn initial(color: Color) -> Text {
  if color == :gray { "-" } else { color.name.first_bytes(1) }
}

test "a red tile leaves a cyan ghost, under which yellow looks green" {
  expect opposite(:red) == :cyan
  expect tinted(:red, :yellow) == :green
  expect tile_now(:red, :green) == :yellow
  expect tile_before(:yellow, :green) == :red
}
