test "a tile in the chart's margin picks itself, and the gaps pick nothing" {
  role = each(Role.all)
  expect picked_color(Point { x: 200.0, y: 40.0 }, role) == :yellow
  expect picked_color(Point { x: 20.0, y: 290.0 }, role) == :blue
  expect picked_color(Point { x: 60.0, y: 290.0 }, role) is none
  expect picked_color(Point { x: 20.0, y: 40.0 }, role) is none
  expect picked_color(Point { x: 200.0, y: 5.0 }, role) is none
}

test "the entry that's drawn at a point is the mixture of the colors that a click there picks" {
  var entries = 0
  for mark in chart_scene(:nothing).marks {
    :face(:seen(seen)) = mark.shape else continue
    before = picked_color(mark.area.middle(), :before) else panic("an entry has a row")
    now = picked_color(mark.area.middle(), :now) else panic("an entry has a column")
    expect seen == tinted(before, now)
    entries += 1
  }

  expect entries == 49
}
