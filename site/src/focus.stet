// What the player is looking at: one glance, and the one tile that a color would go on.
import ./attempt { Attempt, Slot }
import ./color { Color }
import ./deduce { Role }
import ./grid { Spot }
import ./work { Mixture, Work, slot_for }

// A cursor that's in the glance moves with it. Where a glance overlaps the one before, a tile is in
// two mixtures, and `role` says which is meant.
pub type Cursor = in_glance(cell: Spot, role: Role) | on_wall(Spot)

pub data Focus { number: Int, cursor: Cursor }

// Turns to a glance, with the cursor on a tile that needs attention.
pub fn focus_on(work: Work, number: Int) -> Focus {
  slots = work.slots(number)
  slot = slots.first_where(slot => work.mixture(slot).verdict() == :clashes)
    else slots.first_where(slot => work.mixture(slot).verdict() == :readable)
    else slots[0]

  mixture = work.mixture(slot)
  is_backward = if mixture.before is none { mixture.now is not none } else { work.is_pinned(slot) }
  Focus { number, cursor: :in_glance(slot.cell, if is_backward { :before } else { :now }) }
}

// Where to begin: the first glance that has something to read, or else the first that's unfinished.
pub fn first_focus(work: Work) -> Focus {
  numbers = work.puzzle().seen_glances()
  number = numbers.first_where(number => has_reading(work, number))
    else numbers.first_where(number => work.standing(number) != :explained)
    else 1

  focus_on(work, number)
}

// The glance to suggest once this one has nothing more to read. It's the next that has a clash, or
// else one to read, or else one to place.
pub fn next_glance(work: Work, number: Int) -> Int? {
  if has_reading(work, number) or work.standing(number) is :clashing | :unplaced { return none }
  numbers = work.puzzle().seen_glances()
  others = numbers.filter(other => other > number) + numbers.filter(other => other < number)
  others.first_where(other => work.standing(other) == :clashing)
    else others.first_where(other => has_reading(work, other))
    else others.first_where(other => work.standing(other) == :unplaced)
}

fn has_reading(work: Work, number: Int) -> Bool {
  work.slots(number).any(slot => work.mixture(slot).verdict() == :readable)
}

// Moves the cursor to a tile of the wall. If the present glance has nothing to do with that tile,
// this turns to one that covers it.
pub fn Focus.at_tile(self, work: Work, spot: Spot) -> Focus {
  if cursor_in(work, @number, spot) is some(cursor) { return Focus { number: @number, cursor } }
  for number in work.puzzle().seen_glances() {
    if cell_at(work, number, spot) is some(cell) {
      return Focus { number, cursor: :in_glance(cell, :now) }
    }
  }

  Focus { number: @number, cursor: :on_wall(spot) }
}

// The same tile, but in a glance if one has come to cover it.
pub fn Focus.settled(self, work: Work) -> Focus {
  if @cursor is :on_wall(spot) { @at_tile(work, spot) } else { self }
}

// Of a tile's two mixtures in one glance, this prefers one whose other tile is known.
fn cursor_in(work: Work, number: Int, spot: Spot) -> Cursor? {
  as_before = cell_at(work, number - 1, spot).map(cell => Cursor.in_glance(cell, :before))
  cell = cell_at(work, number, spot) else return as_before
  has_ghost = work.mixture(Slot { number, cell }).before is not none
  if as_before is some(:in_glance(other, _))
      and not has_ghost
      and work.mixture(Slot { number, cell: other }).now is not none {
    return as_before
  }

  :in_glance(cell, :now)
}

// Which cell of a glance lies over this tile.
pub fn cell_at(work: Work, number: Int, spot: Spot) -> Spot? {
  cell = spot.minus(try work.board.places.get(number))
  if work.puzzle().view.has(cell) { cell } else { none }
}

// The mixture that the cursor is in.
pub fn Focus.mixture(self, work: Work) -> Mixture? {
  :in_glance(cell, _) = @cursor else return none
  work.mixture(Slot { number: @number, cell })
}

pub fn Focus.role(self) -> Role {
  if @cursor is :in_glance(_, role) { role } else { :now }
}

// The cursor's tile, unless that's in a glance with no place.
pub fn Focus.spot(self, work: Work) -> Spot? {
  match @cursor {
    :in_glance(cell, role) => work.spot_of(slot_for(Slot { number: @number, cell }, role))
    :on_wall(spot) => spot
  }
}

// Moves the cursor over the wall, or among the notes of a glance that has no place.
pub fn Focus.moved(self, work: Work, move: Spot) -> Focus {
  if @spot(work) is some(spot) {
    if work.puzzle().wall.has(spot.plus(move)) { return @at_tile(work, spot.plus(move)) }
  } else if @cursor is :in_glance(cell, role) and work.puzzle().view.has(cell.plus(move)) {
    return Focus { number: @number, cursor: :in_glance(cell.plus(move), role) }
  }

  self
}

// Moves the cursor to the other tile of its mixture.
pub fn Focus.at_other_tile(self) -> Focus {
  :in_glance(cell, role) = @cursor else return self
  Focus { number: @number, cursor: :in_glance(cell, if role == :now { :before } else { :now }) }
}

// The attempt with a color at the cursor, or with that tile erased.
pub fn Focus.painted(self, work: Work, color: Color?) -> Attempt {
  match @cursor {
    :in_glance(cell, role) => work.with_slot(slot_for(Slot { number: @number, cell }, role), color)
    :on_wall(spot) => work.with_tile(spot, color)
  }
}

// After a color that matches, the cursor goes on to the next tile that this glance can tell.
pub fn Focus.advanced(self, work: Work) -> Focus {
  is_right = @mixture(work)?.verdict() == :matches
  if is_right and has_reading(work, @number) { focus_on(work, @number) } else { self }
}
