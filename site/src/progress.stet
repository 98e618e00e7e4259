// What the browser keeps between visits.
import json { Json }
import ./attempt { Attempt }
import ./catalog { WallId }
import ./level { Level }

// There's no end to the patchworks, so only the latest few are kept.
const patchworks_kept = 20

// Walls are known by their keys, and `attempts` ends with the latest. A drawn wall stays in
// `solved` even if it's played again.
pub data Progress {
  attempts: Map<Text, Attempt> = Map(),
  solved: List<Text> = [],
  latest: Text = "",
}

pub Progress is Json

pub fn Progress.record(edit self, wall: WallId, attempt: Attempt, is_solved: Bool) {
  key = wall.key()
  @latest = key
  @attempts.retain((other, _) => other != key)
  if attempt != (Attempt {}) { @attempts[key] = attempt }
  if is_solved and wall is :exhibit(_) and not @solved.has(key) { @solved.push(key) }

  patchworks = @attempts.keys().filter(other => WallId.from_key(other) is not some(:exhibit(_)))
  oldest = patchworks[..max(patchworks.size - patchworks_kept, 0)]
  @attempts.retain((other, _) => not oldest.has(other))
}

// The saved work on a wall, or a fresh start if there's none that suits it.
pub fn Progress.attempt_at(self, wall: WallId, level: Level) -> Attempt {
  saved = @attempts.get(wall.key()) else return Attempt {}
  if saved.suits(level.puzzle) { saved } else { Attempt {} }
}
