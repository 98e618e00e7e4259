// What the browser keeps between visits. The parts in progress/ tell what became of a wall, merge
// tabs, and take care of earlier versions.
import json { Json }
import ./attempt { Attempt, has_room, leader, runs_are_rigid }
import ./catalog { WallId }
import ./clearings { Clearings }
import ./level { Level }
import ./work { Work }

part progress/earlier_versions, progress/fate, progress/merging, proofs/progress

// There's no end to the patchworks, so only the latest of each kind are kept.
pub table Kind | kept: Size {
  unfinished   | 50
  solved       | 20
}

pub Kind is Json

// Walls are known by their keys, and `attempts` ends with the latest. A drawn wall stays in
// `solved` even if it's played again. Each patchwork's kind is saved, since setting its puzzle is
// slow. `cleared` is only there for earlier versions of the page.
pub data Progress {
  attempts: Map<Text, Attempt> = Map(),
  solved: List<Text> = [],
  latest: Text = "",
  kinds: Map<Text, Kind> = Map(),
  cleared: Text = "",
  clearings: Clearings = Clearings {},
}

pub Progress is Json

pub fn Progress.record(edit self, wall: WallId, attempt: Attempt, is_solved: Bool) {
  // What's saved for this wall is the work that was given, and solving a drawn wall earns its
  // title.
  claim (@attempts.get(wall.key()) else Attempt {}) == attempt and @latest == wall.key()
  claim if is_solved and wall is :exhibit(_) { @solved.has(wall.key()) }

  // Playing one wall never alters or loses the work on another, or any drawn wall's title.
  claim every other: Text {
    other == wall.key() or @attempts.get(other) == (old @attempts).get(other)
  }

  claim every other in old @solved { @solved.has(other) }

  // A patchwork is unfinished just when its work doesn't solve it.
  claim if wall is :patchwork(_, _) and attempt != (Attempt {}) {
    @kinds.get(wall.key()) == (if is_solved { Kind.solved } else { Kind.unfinished })
  }

  claim every other, _ in @attempts {
    other == wall.key() or @kinds.get(other) == (old @kinds).get(other)
  }

  // A move makes its wall the most recent, and leaves the others in their order.
  claim every first: Text {
    every second: Text {
      if first != wall.key() and @is_later(first, second) {
        second != wall.key() and (old self).is_later(first, second)
      }
    }
  }

  // No page that misses this move takes a patchwork that it cleared for one that was dropped.
  claim every was: Progress {
    if attempt == (Attempt {}) and was.clearings.count <= old @clearings.count {
      @fate_of(wall.key(), was) != :dropped
    }
  }

  // A title is only given away once its wall is solved.
  claim every other in @solved {
    (old @solved).has(other) or (is_solved and other == wall.key())
  }

  key = wall.key()
  @latest = key
  @put(key, if attempt == (Attempt {}) { none } else { attempt })
  if wall is :patchwork(_, _) {
    @kinds[key] = if is_solved { :solved } else { :unfinished }
    if attempt == (Attempt {}) { @note_clearing(key) }
  }

  if is_solved and wall is :exhibit(_) and not @solved.has(key) { @solved.push(key) }
}

fn Progress.note_clearing(edit self, key: Str) {
  @clearings.add(key)
  @update_cleared(just_cleared: key)
}

// Replaces a wall's work, which is then the most recent.
fn Progress.put(edit self, key: Str, take attempt: Attempt?) {
  claim identical(self, Progress { ..old self, attempts: @attempts })
  claim identical(@attempts.get(key), attempt)
  claim every other: Text {
    other == key or identical(@attempts.get(other), (old @attempts).get(other))
  }

  claim every first: Text {
    every second: Text {
      if first != key and @is_later(first, second) {
        second != key and (old self).is_later(first, second)
      }
    }
  }

  @attempts.retain((other, _) => other != key)
  if attempt is some(work) { @attempts[key] = work }
}

// Drops the patchworks that are too old, and what's noted about walls that no longer need it. It's
// only for a copy that's about to be saved, since a move that isn't saved mustn't cost any work.
pub fn Progress.tidy(edit self) {
  // An unfinished patchwork is dropped only if 50 others are kept, and all are more recent.
  claim every key, _ in old @attempts {
    if (old @kinds).get(key) == :unfinished and not @attempts.has(key) {
      @patchworks(:unfinished).size >= 50
        and (every later in @patchworks(:unfinished) { (old self).is_later(later, key) })
    }
  }

  claim identical(@solved, old @solved) and @latest == old @latest
  claim every key, _ in @attempts {
    identical(@attempts.get(key), (old @attempts).get(key))
      and @kinds.get(key) == (old @kinds).get(key)
  }

  claim every key, _ in old @attempts {
    @attempts.has(key)
      or (is_patchwork(key)
        and (old @kinds).get(key) is some(kind)
        and @patchworks(kind).size >= kind.kept
        and (every later in @patchworks(kind) { (old self).is_later(later, key) }))
  }

  claim every first: Text {
    every second: Text {
      if @is_later(first, second) { (old self).is_later(first, second) }
    }
  }

  spec before = self
  @update_cleared()
  too_old = @oldest(:unfinished) + @oldest(:solved)
  @attempts.retain((key, _) => not too_old.has(key))
  @kinds.retain((key, _) => @attempts.has(key))
  @clearings.forget_oldest()
  proof the_newest_remain(before, self, :unfinished)
  proof the_newest_remain(before, self, :solved)
}

fn Progress.oldest(self, kind: Kind) -> List<Text> {
  keys = @patchworks(kind)
  keys[..max(keys.size - kind.kept, 0)]
}

// The keys of the patchworks of one kind, ending with the one that was last moved on.
fn Progress.patchworks(self, kind: Kind) -> List<Text> {
  claim every key: Text {
    result.has(key) == (@attempts.has(key) and is_patchwork(key) and @kinds.get(key) == kind)
  }

  claim every i in 0..result.size {
    every j in 0..i { @is_later(result[i], result[j]) }
  }

  @attempts.keys().filter(key => is_patchwork(key) and @kinds.get(key) == kind)
}

pub data Unfinished { wall: WallId, tiles_painted: Size }

// Those that a save would keep, latest first. No move paints a pinned tile, so all of the paint is
// the player's.
pub fn Progress.unfinished(self) -> List<Unfinished> {
  keys = @patchworks(:unfinished).reversed()
  keys[..min(keys.size, Kind.unfinished.kept)].map(key => Unfinished {
    wall: WallId.from_key(key) else panic("a patchwork's key names it"),
    tiles_painted: @attempts[key].paint.size,
  })
}

fn is_patchwork(key: Str) -> Bool { WallId.from_key(key) is some(:patchwork(_, _)) }

// The saved work on a wall, or a fresh start if there's none that suits it.
pub fn Progress.attempt_at(self, wall: WallId, level: Level) -> Attempt {
  claim result.is_in_bounds(level.puzzle)
  claim if @attempts.get(wall.key()) is some(saved) and saved.is_in_bounds(level.puzzle) {
    result == saved
  }

  // The first run is on the wall, since it's where the answer has it.
  prove every number in 0..level.puzzle.glances.size {
    leader(level.puzzle, number) > 0 or has_room(level.puzzle, number, level.puzzle.start)
  } by {
    runs_are_rigid(level.puzzle, level.answer, number)
  }

  saved = @attempts.get(wall.key()) else return Attempt {}
  if saved.suits(level.puzzle) { saved } else { Attempt {} }
}

// Whether the first wall was moved on after the second.
spec fn Progress.is_later(self, first: Text, second: Text) -> Bool {
  @attempts.position(first) is some(a) and @attempts.position(second) is some(b) and a > b
}
