// The model of vision: seven colors, their opposites, and the one chart that mixes them.

import json { Json }

// Mixing adds the colors' strengths, and wraps round at seven. The strengths are chosen so that
// opposites cancel to gray, and any two hues that flank a third mix to it, as red and green light
// make yellow.
pub table Color | strength: Int | symbol: Str {
  gray          | 0             | "dash"
  red           | 1             | "solid circle"
  yellow        | 3             | "solid triangle"
  green         | 2             | "solid diamond"
  cyan          | 6             | "hollow circle"
  blue          | 4             | "hollow triangle"
  magenta       | 5             | "hollow diamond"
}

pub Color is Json

// No two colors share a symbol.
claim every a: Color {
  every b: Color { a == b or a.symbol != b.symbol }
}

table with_strength(strength: Int) -> Color {
  1    => :red
  2    => :green
  3    => :yellow
  4    => :blue
  5    => :magenta
  6    => :cyan
  else => :gray
}

// The ghost that a tile leaves behind.
pub table opposite(color: Color) -> Color {
  :gray    => :gray
  :red     => :cyan
  :yellow  => :blue
  :green   => :magenta
  :cyan    => :red
  :blue    => :yellow
  :magenta => :green
}

// The mixing chart.
pub fn mix(tile: Color, ghost: Color) -> Color {
  with_strength((tile.strength + ghost.strength) % 7)
}

// How the tile `now` looks to an eye that has just left the tile `before`.
pub fn tinted(before: Color, now: Color) -> Color { mix(now, opposite(before)) }

// Reads the chart along a row: which tile looks like `seen`, after `before`?
pub fn tile_now(before: Color, seen: Color) -> Color {
  claim every now: Color { (tinted(before, now) == seen) == (now == result) }

  mix(seen, before)
}

// Reads the chart down a column: which tile's ghost makes `now` look like `seen`?
pub fn tile_before(now: Color, seen: Color) -> Color {
  claim every before: Color { (tinted(before, now) == seen) == (before == result) }

  mix(now, opposite(seen))
}

pub proof fn opposites_cancel(color: Color) {
  claim opposite(opposite(color)) == color and mix(color, opposite(color)) == :gray
}

// The help offers this as a shortcut.
pub proof fn gray_means_alike(before: Color, now: Color) {
  claim (tinted(before, now) == :gray) == (before == now)
}

// Shifting every tile by one color changes no glance. That's why a puzzle needs true tiles.
pub proof fn a_shift_is_invisible(before: Color, now: Color, shift: Color) {
  claim tinted(mix(before, shift), mix(now, shift)) == tinted(before, now)
}
