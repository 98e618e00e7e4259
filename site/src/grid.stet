// Positions on a wall, counted in tiles from its top left corner.

import json { Json }

// A tile's position, or a move from one position to another.
pub data Spot { x: Int, y: Int }

pub Spot is Json

pub fn Spot.plus(self, move: Spot) -> Spot { Spot { x: @x + move.x, y: @y + move.y } }
pub fn Spot.minus(self, move: Spot) -> Spot { Spot { x: @x - move.x, y: @y - move.y } }

// A longer wall wouldn't fit on a phone.
pub type Side = Int where 1 <= it <= 12

pub data Extent { width: Side, height: Side }

pub fn Extent.holds(self, inner: Extent) -> Bool {
  inner.width <= @width and inner.height <= @height
}

pub fn Extent.has(self, spot: Spot) -> Bool { 0 <= spot.x < @width and 0 <= spot.y < @height }

// Every spot, in reading order.
pub fn Extent.spots(self) -> List<Spot> {
  claim every spot: Spot { result.has(spot) == @has(spot) }

  var spots = List<Spot>()
  for y in 0..@height {
    for x in 0..@width { spots.push(Spot { x, y }) }
  }

  spots
}

// The spots where the top left corner of `inner` can be, with all of it inside this extent.
pub fn Extent.room_for(self, inner: Extent) -> Extent {
  require @holds(inner)
  claim every corner: Spot {
    result.has(corner)
      == (corner.x >= 0
        and corner.y >= 0
        and corner.x + inner.width <= @width
        and corner.y + inner.height <= @height)
  }

  Extent { width: @width - inner.width + 1, height: @height - inner.height + 1 }
}
