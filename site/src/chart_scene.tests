test "a tile in the chart's margin picks itself, and the gaps pick nothing" {
  role = each(Role.all)
  expect picked_color(Point { x: 200.0, y: 40.0 }, role) == :yellow
  expect picked_color(Point { x: 20.0, y: 290.0 }, role) == :blue
  expect picked_color(Point { x: 60.0, y: 290.0 }, role) is none
  expect picked_color(Point { x: 20.0, y: 40.0 }, role) is none
  expect picked_color(Point { x: 200.0, y: 5.0 }, role) is none
}

test "the entry that's drawn at a point is the mixture of the colors that a click there picks" {
  var entries = 0
  for layer in chart_scene(:nothing).layers {
    :face(:seen(seen)) = layer.shape else continue
    before = picked_color(layer.area.middle(), :before) else panic("an entry has a row")
    now = picked_color(layer.area.middle(), :now) else panic("an entry has a column")
    expect seen == tinted(before, now)
    entries += 1
  }

  expect entries == 49
}

// The faces that are inside the lit band, from left to right or from top to bottom.
fn faces_in_band(lit: Lit) -> List<Face> {
  layers = chart_scene(lit).layers
  outline = layers.first_where(layer => layer.shape == :band)?.area else panic("nothing is lit")
  layers.filter_map(layer => {
    :face(face) = layer.shape else return none
    Point { x, y } = layer.area.middle()
    is_inside = 0.0 < x - outline.x < outline.width and 0.0 < y - outline.y < outline.height
    if is_inside { face } else { none }
  })
}

test "a lit row begins with its tile and that tile's ghost, and a lit column with its tile" {
  row = faces_in_band(:row(:red))
  expect row.size == 9 and row[..4] == [:tile(:red), :ghost(:cyan), :seen(:cyan), :seen(:gray)]
  column = faces_in_band(:column(:yellow))
  expect column.size == 8 and column[..3] == [:tile(:yellow), :seen(:yellow), :seen(:green)]
}
