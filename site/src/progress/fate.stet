// What became of a wall's work while a page wasn't looking.
part of progress

// A wall with no work can have come to that in three ways, and only a dropped one may stay on a
// page that has it open.
pub type Fate =
  // It has the work that it had, which may be none.
  | unchanged
  // It has other work.
  | changed
  // It's a patchwork that a move is known to have cleared.
  | cleared
  // It's a patchwork that no move has cleared, so any work that it had was dropped as too old.
  | dropped
  // Its work has gone, and no record says why. That counts as cleared. It's a drawn wall, which is
  // never dropped, or else the page has missed too many clearings to tell.
  | vanished

// `was` is what storage held when the page last looked.
pub fn Progress.fate_of(self, key: Str, was: Progress) -> Fate {
  if @attempts.get(key) is some(work) {
    return if was.attempts.get(key) == work { :unchanged } else { :changed }
  }

  if @names_as_cleared(key, was) { return :cleared }
  if @clearings.since(was.clearings.count) is some(missed) {
    if missed.has(key) { return :cleared }
    if is_patchwork(key) { return :dropped }
  }

  if was.attempts.has(key) { :vanished } else { :unchanged }
}
