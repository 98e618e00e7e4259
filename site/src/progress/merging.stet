// How a tab that has work which it couldn't save takes in what the other tabs have saved. In each
// function, `self` is this tab's progress, and storage has gone from `was` to `now`.
part of progress

// What the other tabs did came after this tab's last move, so it stands.
pub fn Progress.take_in(edit self, was: Progress, now: Progress) {
  // What another tab saved stands.
  claim every key, theirs in now.attempts {
    if was.attempts.get(key) != theirs { @attempts.get(key) == theirs }
  }

  // So does this tab's work on any wall that the others left alone.
  claim every key, own in old @attempts {
    if was.attempts.get(key) == now.attempts.get(key) and now.fate_of(key, was) != :cleared {
      @attempts.get(key) == own
    }
  }

  // What another tab cleared is gone.
  claim every key: Text {
    if now.fate_of(key, was) is :cleared | :vanished { not @attempts.has(key) }
  }

  claim every key: Text {
    @solved.has(key) == ((old @solved).has(key) or now.solved.has(key))
  }

  var merged = Progress {
    ..now,
    attempts: Map(),
    solved: @solved_with(now),
    latest: @latest,
    kinds: @kinds_with(was, now),
  }

  played_here = @played_since(was)
  order = @order_with(was, now, played_here)
  for at, key in order {
    invariant identical(merged.solved, @solved_with(now))
    invariant every other: Text {
      if order[..at].has(other) {
        identical(merged.attempts.get(other), @work_that_stands(other, was, now, played_here))
      } else {
        not merged.attempts.has(other)
      }
    }

    merged.put(key, @work_that_stands(key, was, now, played_here))
  }

  // This tab's own clearings come after storage's, unless another tab has had the last word.
  for key in @clearings.unsaved(was.clearings).latest {
    if now.fate_of(key, was) is not (:changed | :cleared) { merged.note_clearing(key) }
  }

  self = merged
}

// A patchwork that storage has dropped is still the player's if this tab has played it since.
fn Progress.work_that_stands(
  self,
  key: Str,
  was: Progress,
  now: Progress,
  played_here: [Text],
) -> Attempt? {
  match now.fate_of(key, was) {
    :unchanged => @attempts.get(key)
    :changed => now.attempts.get(key)
    :dropped if played_here.has(key) => @attempts.get(key)
    :dropped | :cleared | :vanished => none
  }
}

// The order decides which patchworks are dropped first. It's storage's, with the walls that were
// played here in their places among those that nobody has played. A wall that's listed twice
// belongs in its later place.
fn Progress.order_with(self, was: Progress, now: Progress, played_here: [Text]) -> List<Text> {
  claim every key, _ in now.attempts { result.has(key) }
  claim every key, _ in @attempts { result.has(key) or not played_here.has(key) }

  played_there = now.played_since(was)
  var order = List<Text>(), rest = now.attempts.keys()
  for key, _ in @attempts {
    if played_here.has(key) {
      order.push(key)
    } else if not played_there.has(key) and rest.find(key) is some(at) {
      order.extend(rest[..at + 1])
      rest.remove_range(0, at + 1)
    }
  }

  order + rest
}

// The walls with work that have been moved on since `was`. A move that was undone leaves the same
// work, and only shows in their order.
fn Progress.played_since(self, was: Progress) -> List<Text> {
  claim every key, _ in @attempts { was.attempts.has(key) or result.has(key) }

  var played = List<Text>(), furthest = 0
  for key, work in @attempts {
    if was.attempts.get(key) == work and was.attempts.position(key) is some(at) and at >= furthest {
      furthest = at
    } else {
      played.push(key)
    }
  }

  played
}

// A title that either tab has earned is kept.
fn Progress.solved_with(self, now: Progress) -> List<Text> {
  claim every key: Text { result.has(key) == (@solved.has(key) or now.solved.has(key)) }

  var solved = copy @solved
  for key in now.solved {
    if not solved.has(key) { solved.push(key) }
  }

  solved
}

// A patchwork's kind goes with the work that stands.
fn Progress.kinds_with(self, was: Progress, now: Progress) -> Map<Text, Kind> {
  var kinds = copy @kinds
  for key, _ in now.attempts {
    if now.fate_of(key, was) == :changed and now.kinds.get(key) is some(kind) { kinds[key] = kind }
  }

  kinds
}
