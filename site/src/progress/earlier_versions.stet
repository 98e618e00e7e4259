// The care of earlier versions of the page. What they saved has to open, and a tab may still be
// running one.
part of progress

// Some saved no kinds, so those are worked out from the puzzles.
pub fn Progress.with_kinds(self) -> Progress {
  var progress = copy self
  for key, _ in @attempts {
    wall = WallId.from_key(key) else continue
    if wall is :exhibit(_) or @kinds.has(key) { continue }
    level = wall.level()
    attempt = @attempt_at(wall, level)
    if attempt == (Attempt {}) {
      progress.put(key, none)
    } else {
      progress.kinds[key] = if Work(level, attempt).is_solved() { :solved } else { :unfinished }
    }
  }

  progress
}

// Some know nothing of `clearings`, and save and read `cleared` instead. That's the last patchwork
// that a move left with no work, until it has some again. Nothing else writes it.
fn Progress.update_cleared(edit self, just_cleared: Str? = none) {
  if just_cleared is some(key) { @cleared = key }
  if @attempts.has(@cleared) { @cleared = "" }
}

// A clearing in such a tab only shows here.
fn Progress.names_as_cleared(self, key: Str, was: Progress) -> Bool {
  @cleared == key and was.cleared != key
}
