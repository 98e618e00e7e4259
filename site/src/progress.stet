// What the browser keeps between visits.
import json { Json }
import ./attempt { Attempt, has_room, leader, runs_are_rigid }
import ./catalog { WallId }
import ./level { Level }
import ./work { Work }

// There's no end to the patchworks, so only the latest of each kind are kept.
pub table Kind | kept: Size {
  unfinished   | 50
  solved       | 20
}

pub Kind is Json

// Walls are known by their keys, and `attempts` ends with the latest. A drawn wall stays in
// `solved` even if it's played again. `cleared` is the last patchwork that a move left with no
// work, until it has some again. Each patchwork's kind is saved, since setting its puzzle is slow.
pub data Progress {
  attempts: Map<Text, Attempt> = Map(),
  solved: List<Text> = [],
  latest: Text = "",
  kinds: Map<Text, Kind> = Map(),
  cleared: Text = "",
}

pub Progress is Json

pub fn Progress.record(edit self, wall: WallId, attempt: Attempt, is_solved: Bool) {
  // What's saved for this wall is the work that was given, and solving a drawn wall earns its
  // title.
  claim (@attempts.get(wall.key()) else Attempt {}) == attempt and @latest == wall.key()
  claim if is_solved and wall is :exhibit(_) { @solved.has(wall.key()) }

  // No other wall's work is altered, though an old patchwork's may be dropped.
  claim every other, kept in @attempts { other == wall.key() or (old @attempts).get(other) == kept }

  // Playing one wall never loses the work on another drawn wall, or any drawn wall's title.
  claim every other, kept in old @attempts {
    if other != wall.key() and WallId.from_key(other) is some(:exhibit(_)) {
      @attempts.get(other) == kept
    }
  }

  claim every other in old @solved { @solved.has(other) }

  // A title is only given away once its wall is solved.
  claim every other in @solved {
    (old @solved).has(other) or (is_solved and other == wall.key())
  }

  key = wall.key()
  @latest = key
  @attempts.retain((other, _) => other != key)
  if attempt != (Attempt {}) { @attempts[key] = attempt }
  if wall is :patchwork(_, _) {
    @kinds[key] = if is_solved { :solved } else { :unfinished }
    if attempt == (Attempt {}) { @cleared = key }
  }

  if is_solved and wall is :exhibit(_) and not @solved.has(key) { @solved.push(key) }

  @tidy()
}

// For a tab that has work which it couldn't save. Storage has gone from `was` to `now` since this
// tab's last move, so what the other tabs did there is the later, and stands.
pub fn Progress.take_in(edit self, was: Progress, now: Progress) {
  for key, earlier in was.attempts {
    if now.attempts.has(key) { continue }
    is_only_here = now.has_forgotten(key) and @attempts.get(key) != earlier
    if not is_only_here { @attempts.retain((other, _) => other != key) }
  }

  for key, theirs in now.attempts {
    if was.attempts.get(key) == theirs { continue }
    @attempts.retain((other, _) => other != key)
    @attempts[key] = theirs
    if now.kinds.get(key) is some(kind) { @kinds[key] = kind }
  }

  for key in now.solved {
    if not @solved.has(key) { @solved.push(key) }
  }

  if now.cleared != was.cleared { @cleared = now.cleared }
  @tidy()
}

fn Progress.tidy(edit self) {
  if @attempts.has(@cleared) { @cleared = "" }
  @keep_latest(:unfinished)
  @keep_latest(:solved)
  @kinds.retain((key, _) => @attempts.has(key))
}

fn Progress.keep_latest(edit self, kind: Kind) {
  keys = @patchworks(kind)
  oldest = keys[..max(keys.size - kind.kept, 0)]
  @attempts.retain((key, _) => not oldest.has(key))
}

// The keys of the patchworks of one kind, ending with the one that was last moved on.
fn Progress.patchworks(self, kind: Kind) -> List<Text> {
  @attempts.keys().filter(key => is_patchwork(key) and @kinds.get(key) == kind)
}

pub data Unfinished { wall: WallId, tiles_painted: Size }

// The latest comes first. No move paints a pinned tile, so all of the paint is the player's.
pub fn Progress.unfinished(self) -> List<Unfinished> {
  @patchworks(:unfinished).reversed().map(key => Unfinished {
    wall: WallId.from_key(key) else panic("a patchwork's key names it"),
    tiles_painted: @attempts[key].paint.size,
  })
}

fn is_patchwork(key: Str) -> Bool { WallId.from_key(key) is some(:patchwork(_, _)) }

// Earlier versions of the page saved no kinds, so those are worked out from the puzzles.
pub fn Progress.with_kinds(self) -> Progress {
  var progress = copy self
  for key, _ in @attempts {
    wall = WallId.from_key(key) else continue
    if wall is :exhibit(_) or @kinds.has(key) { continue }
    level = wall.level()
    attempt = @attempt_at(wall, level)
    if attempt == (Attempt {}) {
      progress.attempts.retain((other, _) => other != key)
    } else {
      progress.kinds[key] = if Work(level, attempt).is_solved() { :solved } else { :unfinished }
    }
  }

  progress
}

// Whether this patchwork may have been dropped to make room, and not started over.
pub fn Progress.has_forgotten(self, key: Str) -> Bool {
  is_patchwork(key) and not @attempts.has(key) and @cleared != key
}

// The saved work on a wall, or a fresh start if there's none that suits it.
pub fn Progress.attempt_at(self, wall: WallId, level: Level) -> Attempt {
  claim result.is_in_bounds(level.puzzle)
  claim if @attempts.get(wall.key()) is some(saved) and saved.is_in_bounds(level.puzzle) {
    result == saved
  }

  // The first run is on the wall, since it's where the answer has it.
  prove every number in 0..level.puzzle.glances.size {
    leader(level.puzzle, number) > 0 or has_room(level.puzzle, number, level.puzzle.start)
  } by {
    runs_are_rigid(level.puzzle, level.answer, number)
  }

  saved = @attempts.get(wall.key()) else return Attempt {}
  if saved.suits(level.puzzle) { saved } else { Attempt {} }
}
