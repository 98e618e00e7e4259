// The state of play, and the moves that change it.
import router
import extra/undo
import widgets/dialog
import widgets/toasts
import ./attempt { Attempt }
import ./catalog { WallId }
import ./color { Color }
import ./deduce { Role }
import ./drag { Drag }
import ./focus { Focus, cell_at, first_focus, focus_on }
import ./grid { Spot }
import ./hint { Hint, hint_for }
import ./marks { mark_here, mark_toggled, marks_cleared }
import ./progress { Progress }
import ./reading
import ./store { store }
import ./trial
import ./work { Work }

live saved = store(on.outside_change: take_outside_work(value))
pub live progress = @saved.progress
pub live shows_save_warning = @saved.shows_warning

pub fn dismiss_save_warning() { @saved.dismiss_warning() }

// The address names the wall, so Back and shared links work.
live addressed = WallId.from_key(router.query("wall") else "")

pub var wall = @addressed else WallId.from_key(@progress.latest) else WallId.exhibit(1)
var level = @wall.level()
var attempt = @progress.attempt_at(@wall, @level)
pub var history = undo.History<Attempt>.new()

var drag: Drag? = none
pub var hint: Hint? = none

// What's proved of a hint only holds for the attempt that it was made for.
tested claim if @hint is some(shown) { hint_for(Work(@level, @attempt)) == shown }

pub var last_reading: reading.Report? = none

pub live work = Work(@level, @drag?.dropped(@level.puzzle, @attempt) else @attempt)

// A glance that's only passing over its true place hasn't been put there yet.
pub live is_solved = @drag is none and @work.is_solved()

// The focus is derived, since Undo, a drag or another tab can bring a glance over the chosen tile.
var chosen = first_focus(@work)
pub live focus = @chosen.settled(@work)

// The page says of such a cursor that no glance covers its tile.
tested claim if @focus.cursor is :on_wall(spot) {
  @level.puzzle.seen_glances().all(number => cell_at(@work, number, spot) is none)
}

// Whether the chosen glance's place has a mark, if it can be marked. A press ends a drag, so this
// is about where the glance was put down, and not where it's being held.
pub live is_marked =
  mark_here(@level.puzzle, @attempt, @focus.number).map(mark => @attempt.marks.has(mark))

pub live is_asking = ask_to_start_over.running

task follow_address {
  restart on router.url

  if @addressed is some(wanted) {
    if wanted != @wall { open(wanted) }
  } else {
    if router.query("wall") is not none {
      toasts.show("That address names no wall, so here's {@wall.label()}.")
    }

    router.replace("?wall={@wall.key()}")
  }
}

pub fn go_to(next: WallId) {
  if next != @wall { router.push("?wall={next.key()}") }
}

fn open(next: WallId) {
  forget_passing_state()
  @wall = next
  @level = next.level()
  @attempt = @progress.attempt_at(next, @level)
  @history.clear()
  @chosen = first_focus(@work)
  @saved.change(it => it.latest = next.key())
}

// Another tab has saved. If it was on this wall, Undo would now erase its work.
fn take_outside_work(was: Progress) {
  theirs = @progress.attempt_at(@wall, @level)
  if theirs == @attempt or @progress.fate_of(@wall.key(), was) == :dropped { return }
  forget_passing_state()
  @attempt = theirs
  @history.clear()
}

type Footing = up_to_date | overtaken

// A tab that was frozen hasn't heard what the others saved, so this takes that in before each move.
// If the wall has changed, the move was meant for the old one, and saving it would erase their
// work. The player is then told that it wasn't made.
fn catch_up_before_move() -> Footing {
  shown = copy @attempt
  @saved.catch_up()
  if @attempt == shown { return :up_to_date }
  toasts.show("Another tab had changed this wall, so that move wasn't made.")
  :overtaken
}

// A drag, a hint, a reading or a question is about the attempt as it was.
fn forget_passing_state() {
  @drag = none
  @hint = none
  @last_reading = none
  ask_to_start_over.stop()
}

fn save() {
  forget_passing_state()
  (id, latest, has_won) = (copy @wall, copy @attempt, @is_solved)
  @saved.change(it => it.record(id, latest, has_won))
}

fn make_move(next: Attempt) {
  if next == @attempt or catch_up_before_move() == :overtaken { return }
  @history.record(@attempt)
  @attempt = if next.trial is none { next } else { trial.concluded(Work(@level, next)) }
  save()
}

// What a key or a button can ask for.
pub type Order =
  | paint(Color?)
  | move_cursor(Spot)
  | other_tile
  | move_glance(Spot)
  | turn(by: Int)
  | copy_notes
  | lift
  | suppose
  | read_on
  | keep
  | drop
  | rule_out
  | toggle_mark
  | clear_marks
  | hint
  | undo
  | redo

// Every order comes through here. `work` has a glance where it's being held, so the drag is ended
// first, and no order's function has to think of it. To add a move, give it an order and a private
// function, which works out the next attempt, passes it to `make_move`, and then moves the focus.
pub fn carry_out(order: Order) {
  cancel_drag()
  match order {
    :paint(color) => paint(color)
    :move_cursor(move) => move_cursor(move)
    :other_tile => choose_other_tile()
    :move_glance(move) => move_glance(move)
    :turn(by) => turn(by)
    :copy_notes => copy_notes()
    :lift => lift_glance()
    :suppose => suppose()
    :read_on => read_on()
    :keep => keep_trial()
    :drop => drop_trial()
    :rule_out => rule_out()
    :toggle_mark => toggle_mark()
    :clear_marks => clear_marks()
    :hint => take_hint()
    :undo => undo_move()
    :redo => redo_move()
  }
}

fn undo_move() {
  if catch_up_before_move() == :overtaken { return }
  if @history.undo(edit @attempt) { save() }
}

fn redo_move() {
  if catch_up_before_move() == :overtaken { return }
  if @history.redo(edit @attempt) { save() }
}

// Turns to a later or an earlier glance, going round at the ends.
fn turn(by: Int) {
  choose_glance((@focus.number - 1 + by).floor_mod(@level.puzzle.seen_glances().size) + 1)
}

fn move_cursor(move: Spot) { @chosen = @focus.moved(@work, move) }

fn choose_other_tile() { @chosen = @focus.at_other_tile() }

// A glance that has no place begins in the top left corner.
fn move_glance(move: Spot) {
  number = @focus.number
  place = @work.board.places.get(number)?.plus(move) else Spot { x: 0, y: 0 }
  var next = copy @attempt
  next.land(@level.puzzle, number, place)
  if next == @attempt { return }
  make_move(next)
  choose_glance(number)
}

fn lift_glance() {
  number = @focus.number
  if not @attempt.can_move(@level.puzzle, number) { return }
  var next = copy @attempt
  next.lift(@level.puzzle, number)
  make_move(next)
  choose_glance(number)
}

fn copy_notes() {
  make_move(@work.with_notes_copied(@focus.number))
  choose_glance(@focus.number)
}

// Paints at the cursor, or erases there if `color` is none.
fn paint(color: Color?) {
  next = @focus.painted(@work, color)
  if next == @attempt { return }
  make_move(next)
  @chosen = @focus.advanced(@work)
}

fn suppose() { make_move(trial.supposed(@work, @focus.number)) }

// If it paints up to a cross, it turns to that glance. It reports even when it paints nothing, so
// it has to catch up before it knows whether there's a move.
fn read_on() {
  if @attempt.trial is none or catch_up_before_move() == :overtaken { return }
  next = reading.read_on(@level.puzzle, @attempt)
  tiles_painted = next.paint.size - @attempt.paint.size
  make_move(next)
  crossed = @work.crossed()
  if tiles_painted > 0 { choose_glance(crossed.first() else @focus.number) }
  @last_reading = reading.Report { tiles_painted, crossed }
}

fn keep_trial() { make_move(trial.kept(@attempt)) }

fn drop_trial() { make_move(trial.dropped(@attempt)) }

// It turns to the supposed glance, so that the new mark shows.
fn rule_out() {
  number = @attempt.trial?.number else return
  make_move(trial.ruled_out(@work))
  choose_glance(number)
}

fn toggle_mark() {
  make_move(mark_toggled(@level.puzzle, @attempt, @focus.number))
}

fn clear_marks() { make_move(marks_cleared(@work, @focus.number)) }

// Asks for a hint, or follows the one that's showing.
fn take_hint() {
  if @attempt.trial is not none { return }
  if @hint is none { ask_for_hint() } else { follow_hint() }
}

fn ask_for_hint() {
  found = hint_for(@work) else panic("outside a trial, an unsolved wall always has a hint")
  @chosen = found.focus(@work, @focus)
  @hint = found
}

fn follow_hint() {
  advised = copy (@hint else return)
  make_move(advised.followed(@work))
  @chosen = advised.focus(@work, @focus)
}

// Start over is no order, so that no key can reach it. It has to end a drag for itself.
pub action ask_to_start_over() {
  skip if running

  cancel_drag()
  if @attempt == (Attempt {}) or catch_up_before_move() == :overtaken { return }
  has_agreed = await dialog.confirm(
    "Start over on {@wall.label()}?",
    detail: "This clears your tiles, your notes, your marks, any trial and the glances that you've placed. Undo brings them back, until you reload or leave this wall.",
    accept: "Clear my work",
    decline: "Keep my work",
    is_destructive: true,
  )

  if has_agreed { start_over() }
}

// This is one move, so Undo brings the work back.
pub fn start_over() {
  make_move(Attempt {})
  @chosen = first_focus(@work)
}

// A click on a card or on the bench is no order, and a drag goes on through it.
pub fn choose_glance(number: Int) { @chosen = focus_on(@work, number) }

pub fn choose_cell(cell: Spot, role: Role) {
  if @work.puzzle().view.has(cell) { @chosen = Focus { ..@focus, cursor: :in_glance(cell, role) } }
}

pub fn press_wall(pointer: Int, spot: Spot) {
  if @drag is none and @level.puzzle.wall.has(spot) {
    @drag = Drag.begin(@work, @focus.number, pointer, spot)
  }
}

pub fn move_on_wall(pointer: Int, spot: Spot) {
  if edit @drag is some(held) and held.pointer == pointer and held.spot != spot { held.spot = spot }
}

// A press that moved no glance chooses the tile under it.
pub fn release_wall(pointer: Int) {
  held = copy (@drag else return)
  if held.pointer != pointer { return }
  @drag = none
  next = held.dropped(@level.puzzle, @attempt)
  if next != @attempt {
    make_move(next)
    choose_glance(held.number)
  } else if @level.puzzle.wall.has(held.spot) {
    @chosen = @focus.at_tile(@work, held.spot)
  }
}

pub fn cancel_drag() { @drag = none }
