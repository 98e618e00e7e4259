// A level and an attempt at it, read together: what's in each mixture, and whether it's solved.
import ./attempt { Attempt, Slot, leader, run_of }
import ./color { Color, mix, opposite, tinted }
import ./deduce { Role }
import ./grid { Spot }
import ./level { Level }
import ./puzzle { Board, Puzzle, explains, keeps_jumps, solves }

pub type Work {
  pub readonly level: Level,
  pub readonly attempt: Attempt,
  pub readonly board: Board,
}
  claim @attempt.gives(@level.puzzle, @board) and @attempt.is_in_bounds(@level.puzzle)
  // Nothing that the player does can change a true tile, the start or a given jump.
  claim every spot, color in @level.puzzle.given { @board.tiles.get(spot) == color }
  claim @board.places.get(0) == @level.puzzle.start
  claim keeps_jumps(@level.puzzle, @board)
  // No glance is ever off the wall.
  claim every _, place in @board.places { @level.puzzle.room().has(place) }

pub fn Work.new(level: Level, attempt: Attempt) -> Work {
  require attempt.suits(level.puzzle)

  Work { level, attempt, board: attempt.board(level.puzzle) }
}

pub fn Work.puzzle(self) -> read Puzzle { @level.puzzle }

// The player wins with the right colors and the right path, and with nothing else.
pub fn Work.is_solved(self) -> Bool {
  claim result == @board.includes(@level.answer)

  prove if solves(@level.puzzle, @board) { @board.includes(@level.answer) }
  @level.puzzle.is_solved_by(@board)
}

// The tile that's under a slot, if its glance is on the wall.
pub fn Work.spot_of(self, slot: Slot) -> Spot? {
  @board.places.get(slot.number).map(place => place.plus(slot.cell))
}

// The wall's color, or else the note's.
pub fn Work.color_in(self, slot: Slot) -> Color? {
  if @spot_of(slot) is some(spot) and @board.tiles.get(spot) is some(color) { return color }
  @attempt.notes.get(slot)
}

// The three colors that the chart ties together in one cell of a glance.
pub data Mixture { before: Color?, now: Color?, seen: Color }

// A mixture is `readable` if just one of its tiles is known, so that the chart gives the other.
pub type Verdict = unknown | readable | matches | clashes

pub fn Work.mixture(self, slot: Slot) -> Mixture {
  require 1 <= slot.number < @level.puzzle.glances.size and @level.puzzle.view.has(slot.cell)
  claim never panics
  claim result.before == @showing(slot.number - 1, slot.cell)
  claim result.now == @showing(slot.number, slot.cell)
  claim @level.puzzle.glances[slot.number].seen.get(slot.cell) == result.seen

  Mixture {
    before: @color_in(slot_for(slot, :before)),
    now: @color_in(slot),
    seen: @puzzle().glances[slot.number].seen[slot.cell],
  }
}

// Where one of a mixture's two tiles is kept.
pub fn slot_for(mixture: Slot, role: Role) -> Slot {
  if role == :now { mixture } else { Slot { ..mixture, number: mixture.number - 1 } }
}

pub fn Mixture.tile(self, role: Role) -> Color? {
  if role == :now { @now } else { @before }
}

pub fn Mixture.verdict(self) -> Verdict {
  claim (result == :matches)
    == (@before is some(before) and @now is some(now) and @seen == mix(now, opposite(before)))
  claim (result == :clashes)
    == (@before is some(before) and @now is some(now) and @seen != mix(now, opposite(before)))
  claim (result == :unknown) == (@before is none and @now is none)

  match (@before, @now) {
    (some(before), some(now)) => if tinted(before, now) == @seen { :matches } else { :clashes }
    (none, none) => :unknown
    else => :readable
  }
}

pub fn Work.slots(self, number: Int) -> List<Slot> {
  claim every slot: Slot {
    result.has(slot) == (slot.number == number and @level.puzzle.view.has(slot.cell))
  }

  @puzzle().view.spots().map(cell => Slot { number, cell })
}

pub table Standing | label: Str {
  unplaced         | "not placed"
  open             | "open"
  clashing         | "has a clash"
  explained        | "explained"
}

// A glance is only explained by colors that are on the wall, and not by notes.
pub fn Work.standing(self, number: Int) -> Standing {
  require 1 <= number < @level.puzzle.glances.size

  // A card's tick is the very rule that decides a win.
  claim (result == :explained) == explains(@level.puzzle, @board, number)
  claim (result == :clashing) == @has_cross(number)
  claim (result == :unplaced) == (not @has_cross(number) and not @board.places.has(number))

  prove every cell, _ in @level.puzzle.glances[number].seen {
    @slots(number).has(Slot { number, cell })
      and @slots(number - 1).has(Slot { number: number - 1, cell })
  }

  if @slots(number).any(slot => @mixture(slot).verdict() == :clashes) { return :clashing }
  prove not @has_cross(number)
  if not @board.places.has(number) { return :unplaced }
  is_on_wall = (@slots(number - 1) + @slots(number)).all(slot => @is_painted(slot))
  prove every cell, _ in @level.puzzle.glances[number].seen {
    if is_on_wall {
      @is_painted(Slot { number, cell }) and @is_painted(Slot { number: number - 1, cell })
    }
  }

  prove if is_on_wall { @board.places.has(number - 1) } by {
    prove @slots(number - 1).has(Slot { number: number - 1, cell: Spot { x: 0, y: 0 } })
  }

  if is_on_wall { :explained } else { :open }
}

// The glances whose cards have a cross.
pub fn Work.crossed(self) -> List<Int> {
  claim every number in 1..@level.puzzle.glances.size { result.has(number) == @has_cross(number) }

  claim every number in result { 1 <= number < @level.puzzle.glances.size }

  @puzzle().seen_glances().filter(number => @standing(number) == :clashing)
}

pub fn Work.is_pinned(self, slot: Slot) -> Bool {
  @spot_of(slot) is some(spot) and @puzzle().given.has(spot)
}

// Whether the tile has a color that it didn't have when the trial began.
pub fn Work.is_tentative(self, spot: Spot) -> Bool {
  trial = @attempt.trial else return false
  @attempt.paint.get(spot) is some(color) and trial.paint.get(spot) != color
}

fn Work.is_painted(self, slot: Slot) -> Bool {
  @spot_of(slot) is some(spot) and @board.tiles.has(spot)
}

// The notes that lie over blank tiles, by where they lie.
pub fn Work.loose_notes(self) -> Map<Spot, Color> {
  var loose = Map<Spot, Color>()
  for slot, color in @attempt.notes {
    if @spot_of(slot) is some(spot) and not @board.tiles.has(spot) { loose[spot] = color }
  }

  loose
}

// Whether a glance's run has notes that are ready to be painted in.
pub fn Work.can_copy_notes(self, number: Int) -> Bool {
  claim if result { @board.places.has(number) }

  @with_notes_copied(number) != @attempt
}

// The attempt with a tile painted, or erased if `color` is none. The notes over it are kept, since
// their glances may yet move, unless they're all that there is to erase.
pub fn Work.with_tile(self, spot: Spot, color: Color?) -> Attempt {
  require @level.puzzle.wall.has(spot)
  claim result.is_in_bounds(@level.puzzle) and identical(result.landings, @attempt.landings)
  claim result.has_trial_and_marks_of(@attempt)
  claim @level.puzzle.given.has(spot) or result.paint.get(spot) == color
  claim if @level.puzzle.given.has(spot) { identical(result, @attempt) }
  claim every other: Spot {
    other == spot or result.paint.get(other) == @attempt.paint.get(other)
  }

  claim every slot, note in result.notes { @attempt.notes.get(slot) == note }
  claim every slot, _ in @attempt.notes { result.notes.has(slot) or @rubs_out(spot, color, slot) }

  var attempt = copy @attempt
  if @puzzle().given.has(spot) { return attempt }
  match color {
    some(paint) => attempt.paint[spot] = paint
    none if @board.tiles.has(spot) => attempt.paint.swap_remove(spot)
    none => attempt.notes.retain((slot, _) => @spot_of(slot) != spot)
  }

  attempt
}

// The same for a slot, whose color is a note until its glance has a place.
pub fn Work.with_slot(self, slot: Slot, color: Color?) -> Attempt {
  require 0 <= slot.number < @level.puzzle.glances.size and @level.puzzle.view.has(slot.cell)
  claim result.is_in_bounds(@level.puzzle) and identical(result.landings, @attempt.landings)
  claim result.has_trial_and_marks_of(@attempt)
  claim if not @board.places.has(slot.number) {
    result.notes.get(slot) == color and identical(result.paint, @attempt.paint)
  }

  claim every spot, _ in @level.puzzle.given { result.paint.get(spot) == @attempt.paint.get(spot) }

  // No other cell loses its note, unless that's what the player is erasing from the wall.
  claim every other, note in @attempt.notes {
    other == slot
      or result.notes.get(other) == note
      or (@spot_of(slot) is some(spot) and @rubs_out(spot, color, other))
  }

  if @is_pinned(slot) { return @attempt }
  if @spot_of(slot) is some(spot) {
    // The cell's own note is superseded, and would show through if the tile were erased.
    var painted = @with_tile(spot, color)
    painted.notes.swap_remove(slot)
    return painted
  }

  var attempt = copy @attempt
  if color is some(note) { attempt.notes[slot] = note } else { attempt.notes.swap_remove(slot) }
  attempt
}

// The attempt with the notes of a glance's run painted on the blank tiles under them. The notes are
// kept, in case the run is in the wrong place.
pub fn Work.with_notes_copied(self, number: Int) -> Attempt {
  require 0 <= number < @level.puzzle.glances.size
  claim result.is_in_bounds(@level.puzzle)
  claim identical(result.landings, @attempt.landings) and identical(result.notes, @attempt.notes)
  claim result.has_trial_and_marks_of(@attempt)
  claim @board.places.has(number) or identical(result, @attempt)
  claim every spot: Spot {
    result.paint.get(spot) == @attempt.paint.get(spot)
      or @is_loose_note(spot, result.paint.get(spot))
  }

  claim every slot, _ in @attempt.notes {
    if leader(@level.puzzle, slot.number) == leader(@level.puzzle, number)
        and @spot_of(slot) is some(spot) {
      @board.tiles.has(spot) or result.paint.has(spot)
    }
  }

  var attempt = copy @attempt
  run = run_of(@puzzle(), number)
  for slot, color in @attempt.notes {
    spot = @spot_of(slot) else continue
    if run.offsets.has(slot.number) and not @board.tiles.has(spot) { attempt.paint[spot] = color }
  }

  attempt
}

// The player has won just when every glance is explained, which is when its card has a tick. So
// there's no way to tick every card and leave a tile blank.
pub proof fn all_ticks_is_a_win(work: Work) {
  claim work.is_solved() == every number in 1..work.level.puzzle.glances.size {
    explains(work.level.puzzle, work.board, number)
  }
}

// A wall that breaks a rule always gets a cross.
pub proof fn a_clash_shows_a_cross(work: Work) {
  require work.level.puzzle.has_clash(work.board)
  claim any number in 1..work.level.puzzle.glances.size { work.has_cross(number) }
}

// A cross is never a false alarm: some color or place that the player has is wrong.
pub proof fn a_cross_means_a_mistake(work: Work, number: Int) {
  require work.level.answer.includes(work.board)
  require every slot, _ in work.attempt.notes { work.shows_the_truth(slot) }
  claim not work.has_cross(number)
}

// Whether the player has the color that was really in this cell of a glance.
pub spec fn Work.shows_the_truth(self, slot: Slot) -> Bool {
  @level.answer.places.get(slot.number) is some(place)
    and @showing(slot.number, slot.cell) == @level.answer.tiles.get(place.plus(slot.cell))
}

// The color that the player has in one cell of a glance: the wall's, or else a note's.
pub spec fn Work.showing(self, number: Int, cell: Spot) -> Color? {
  if @board.places.get(number) is some(place)
      and @board.tiles.get(place.plus(cell)) is some(color) {
    return color
  }

  @attempt.notes.get(Slot { number, cell })
}

// Whether the player has two colors in one of this glance's mixtures that the chart doesn't allow.
pub spec fn Work.has_cross(self, number: Int) -> Bool {
  glance = @level.puzzle.glances.get(number) else return false
  number > 0
    and (any cell, seen in glance.seen {
      @showing(number - 1, cell) is some(before)
        and @showing(number, cell) is some(now)
        and seen != mix(now, opposite(before))
    })
}

// Whether this tile is blank, and a note of this color lies over it.
pub spec fn Work.is_loose_note(self, spot: Spot, color: Color?) -> Bool {
  not @board.tiles.has(spot)
    and (any slot, note in @attempt.notes { @spot_of(slot) == spot and color == note })
}

// Whether this is an erasure of a tile that has no paint, and shows this slot's note instead.
pub spec fn Work.rubs_out(self, spot: Spot, color: Color?, slot: Slot) -> Bool {
  color is none and not @board.tiles.has(spot) and @spot_of(slot) == spot
}
