// A level and an attempt at it, read together: what's in each mixture, and whether it's solved.
import ./attempt { Attempt, Slot, run_of }
import ./color { Color, tinted }
import ./deduce { Role }
import ./grid { Spot }
import ./level { Level }
import ./puzzle { Board, Puzzle, solves }

pub type Work {
  pub readonly level: Level,
  pub readonly attempt: Attempt,
  pub readonly board: Board,
}
  // Nothing that the player does can change a true tile.
  claim every spot, color in @level.puzzle.given { @board.tiles.get(spot) == color }

pub fn Work.new(level: Level, attempt: Attempt) -> Work {
  Work { level, attempt, board: attempt.board(level.puzzle) }
}

pub fn Work.puzzle(self) -> read Puzzle { @level.puzzle }

// The player wins with the right colors and the right path, and with nothing else.
pub fn Work.is_solved(self) -> Bool {
  claim result == @board.includes(@level.answer)

  prove if solves(@level.puzzle, @board) { @board.includes(@level.answer) }
  @level.puzzle.is_solved_by(@board)
}

// The tile that's under a slot, if its glance is on the wall.
pub fn Work.spot_of(self, slot: Slot) -> Spot? {
  @board.places.get(slot.number).map(place => place.plus(slot.cell))
}

// The wall's color, or else the note's.
pub fn Work.color_in(self, slot: Slot) -> Color? {
  if @spot_of(slot) is some(spot) and @board.tiles.get(spot) is some(color) { return color }
  @attempt.notes.get(slot)
}

// The three colors that the chart ties together in one cell of a glance.
pub data Mixture { before: Color?, now: Color?, seen: Color }

// A mixture is `readable` if just one of its tiles is known, so that the chart gives the other.
pub type Verdict = unknown | readable | matches | clashes

pub fn Work.mixture(self, slot: Slot) -> Mixture {
  Mixture {
    before: @color_in(slot_for(slot, :before)),
    now: @color_in(slot),
    seen: @puzzle().glances[slot.number].seen[slot.cell],
  }
}

// Where one of a mixture's two tiles is kept.
pub fn slot_for(mixture: Slot, role: Role) -> Slot {
  if role == :now { mixture } else { Slot { ..mixture, number: mixture.number - 1 } }
}

pub fn Mixture.tile(self, role: Role) -> Color? {
  if role == :now { @now } else { @before }
}

pub fn Mixture.verdict(self) -> Verdict {
  match (@before, @now) {
    (some(before), some(now)) => if tinted(before, now) == @seen { :matches } else { :clashes }
    (none, none) => :unknown
    else => :readable
  }
}

pub fn Work.slots(self, number: Int) -> List<Slot> {
  @puzzle().view.spots().map(cell => Slot { number, cell })
}

pub table Standing | label: Str {
  unplaced         | "not placed"
  open             | "open"
  clashing         | "has a clash"
  explained        | "explained"
}

// A glance is only explained by colors that are on the wall, and not by notes.
pub fn Work.standing(self, number: Int) -> Standing {
  if @slots(number).any(slot => @mixture(slot).verdict() == :clashes) { return :clashing }
  if not @board.places.has(number) { return :unplaced }
  is_on_wall = (@slots(number - 1) + @slots(number)).all(slot => @is_painted(slot))
  if is_on_wall { :explained } else { :open }
}

pub fn Work.is_pinned(self, slot: Slot) -> Bool {
  @spot_of(slot) is some(spot) and @puzzle().given.has(spot)
}

fn Work.is_painted(self, slot: Slot) -> Bool {
  @spot_of(slot) is some(spot) and @board.tiles.has(spot)
}

// The notes that lie over blank tiles, by where they lie.
pub fn Work.loose_notes(self) -> Map<Spot, Color> {
  var loose = Map<Spot, Color>()
  for slot, color in @attempt.notes {
    if @spot_of(slot) is some(spot) and not @board.tiles.has(spot) { loose[spot] = color }
  }

  loose
}

// Whether a glance's run has notes that are ready to be painted in.
pub fn Work.can_copy_notes(self, number: Int) -> Bool { @with_notes_copied(number) != @attempt }

// The attempt with a tile painted, or erased if `color` is none.
pub fn Work.with_tile(self, spot: Spot, color: Color?) -> Attempt {
  var attempt = copy @attempt
  if @puzzle().given.has(spot) { return attempt }
  if color is some(paint) { attempt.paint[spot] = paint } else { attempt.paint.swap_remove(spot) }

  // A note that stayed would show through the erased tile.
  attempt.notes.retain((slot, _) => @spot_of(slot) != spot)
  attempt
}

// The same for a slot, whose color is a note until its glance has a place.
pub fn Work.with_slot(self, slot: Slot, color: Color?) -> Attempt {
  if @spot_of(slot) is some(spot) { return @with_tile(spot, color) }
  var attempt = copy @attempt
  if color is some(note) { attempt.notes[slot] = note } else { attempt.notes.swap_remove(slot) }
  attempt
}

// The attempt with the notes of a glance's run painted on the blank tiles under them. The notes are
// kept, in case the run is in the wrong place.
pub fn Work.with_notes_copied(self, number: Int) -> Attempt {
  var attempt = copy @attempt
  run = run_of(@puzzle(), number)
  for slot, color in @attempt.notes {
    spot = @spot_of(slot) else continue
    if run.offsets.has(slot.number) and not @board.tiles.has(spot) { attempt.paint[spot] = color }
  }

  attempt
}
