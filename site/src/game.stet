// The state of play, and the moves that change it.
import extra/undo
import ./attempt { Attempt }
import ./catalog { WallId }
import ./color { Color }
import ./deduce { Role }
import ./focus { Focus, first_focus, focus_on }
import ./grid { Spot }
import ./work { Work }

pub var wall = WallId.exhibit(1)
var level = @wall.level()
var attempt = Attempt {}
pub var history = undo.History<Attempt>.new()

pub live work = Work(@level, @attempt)
pub var focus = first_focus(@work)

fn change(next: Attempt) {
  if next == @attempt { return }
  @history.record(@attempt)
  @attempt = next
}

pub fn undo_move() { @history.undo(edit @attempt) }
pub fn redo_move() { @history.redo(edit @attempt) }

pub fn choose_glance(number: Int) { @focus = focus_on(@work, number) }

pub fn choose_cell(cell: Spot, role: Role) {
  if @work.puzzle().view.has(cell) { @focus.cursor = :in_glance(cell, role) }
}

pub fn choose_tile(spot: Spot) {
  if @work.puzzle().wall.has(spot) { @focus = @focus.at_tile(@work, spot) }
}

// Paints at the cursor, or erases there if `color` is none.
pub fn paint(color: Color?) {
  next = @focus.painted(@work, color)
  if next == @attempt { return }
  change(next)
  @focus = @focus.advanced(@work)
}
