import ./catalog { ExhibitNumber }
import ./samples { painted, tiles }

fn small(seed: Int) -> WallId { :patchwork(:small, u32(seed)) }

fn small_keys(from: Int, to: Int) -> List<Text> {
  List.filled_by(to - from + 1, i => "small-{from + i}")
}

test "solved patchworks are forgotten after twenty, and push out nothing else" {
  var progress = Progress {}
  progress.record(:exhibit(2), painted(), true)
  progress.record(:patchwork(:large, 1), painted(), false)
  for seed in 1..=25 { progress.record(small(seed), painted(), true) }
  progress.tidy()
  expect progress.attempts.keys() == ["2", "large-1"] + small_keys(6, 25)
  expect progress.solved == ["2"]
}

test "unfinished patchworks are forgotten after fifty, and push out nothing else" {
  var progress = Progress {}
  progress.record(:exhibit(2), painted(), false)
  progress.record(:patchwork(:large, 1), painted(), true)
  for seed in 1..=50 { progress.record(small(seed), painted(), false) }
  progress.record(small(1), drawn("b"), false)
  progress.record(small(51), painted(), false)
  progress.tidy()
  expect progress.attempts.keys() == ["2", "large-1"] + small_keys(3, 50) + ["small-1", "small-51"]
}

type Move = leave_unfinished | solve | clear
type Seed = Int where 0 <= it < 80

// Both kinds begin at their limits, since random moves would seldom get there.
test "the patchworks that are kept match two plain queues" (moves: List<(Seed, Move)>) {
  var progress = Progress {}, unfinished = List<Text>(), solved = List<Text>()
  filling =
    List.filled_by(70, i => (Seed(i), if i % 7 < 5 { Move.leave_unfinished } else { :solve }))
  for (seed, move) in filling + moves {
    progress.record(
      small(seed),
      if move == :clear { Attempt {} } else { drawn("r") },
      move == :solve,
    )
    progress.tidy()
    key = "small-{seed}"
    unfinished.retain(other => other != key)
    solved.retain(other => other != key)
    if move == :leave_unfinished { unfinished.push(key) }
    if move == :solve { solved.push(key) }
    if unfinished.size > 50 { _ = unfinished.remove(0) }
    if solved.size > 20 { _ = solved.remove(0) }
  }

  expect progress.patchworks(:unfinished) == unfinished and progress.patchworks(:solved) == solved
  expect progress.attempts.size == unfinished.size + solved.size
  expect progress.kinds.size == progress.attempts.size
}

test "a patchwork that was saved with no kind gets one, unless its work is no use" {
  level = small(1).level()
  var progress = Progress {}
  progress.attempts["small-1"] = Attempt {
    paint: level.answer.tiles,
    landings: level.answer.places,
  }

  progress.attempts["small-2"] = Attempt { paint: small(2).level().answer.tiles }
  progress.attempts["small-3"] = drawn("rrrrrrrrr")
  progress.attempts["4"] = drawn("r")
  upgraded = progress.with_kinds()
  expect upgraded.kinds == Map.of_pairs([("small-1", :solved), ("small-2", :unfinished)])
  expect upgraded.attempts.keys() == ["small-1", "small-2", "4"]
}

test "a wall that's cleared stays solved" {
  var progress = Progress {}
  progress.record(:exhibit(2), painted(), true)
  progress.record(:exhibit(2), Attempt {}, false)
  expect progress.attempts.is_empty() and progress.solved == ["2"]
}

fn drawn(color: Str) -> Attempt { Attempt { paint: tiles(color) } }

test "work that couldn't be saved is kept, unless another tab has played its wall since" {
  var was = Progress {}
  for number in 1..=4 {
    was.record(:exhibit(ExhibitNumber(number)), drawn("r"), false)
  }

  var mine = copy was, now = copy was
  for number in 1..=3 {
    mine.record(:exhibit(ExhibitNumber(number)), drawn("y"), number == 1)
  }

  now.record(:exhibit(2), drawn("b"), true)
  now.record(:exhibit(3), Attempt {}, false)
  mine.take_in(was, now)
  expect mine.attempts.into_list() == [("4", drawn("r")), ("1", drawn("y")), ("2", drawn("b"))]
  expect mine.solved == ["1", "2"]
}

test "a patchwork that couldn't be saved is older than those that another tab has played since" {
  others = each(49, 50)
  var mine = Progress {}, now = Progress {}
  mine.record(small(0), painted(), false)
  for seed in 1..=others { now.record(small(seed), painted(), false) }
  mine.take_in(Progress {}, now)
  mine.tidy()
  expect mine.patchworks(:unfinished) == small_keys(others - 49, others)
}

test "a tab that has missed too much gives up the work that was stored, and keeps the rest" {
  var was = Progress {}
  was.record(small(1), drawn("r"), false)
  var mine = copy was, now = copy was
  for seed in 1..=2 { mine.record(small(seed), drawn("ry"), false) }
  for seed in 1..=102 {
    if seed != 2 { now.record(small(seed), Attempt {}, false) }
  }

  now.tidy()
  mine.take_in(was, now)
  expect mine.attempts.keys() == ["small-2"]
}

test "a wall's fate says whether its work stayed, changed, was cleared or was dropped" {
  var was = Progress {}
  for wall in [WallId.exhibit(1), :exhibit(2), :exhibit(3), small(1), small(2)] {
    was.record(wall, drawn("r"), false)
  }

  var now = copy was
  now.record(:exhibit(2), drawn("b"), false)
  for wall in [WallId.exhibit(3), small(1)] { now.record(wall, Attempt {}, false) }
  for seed in 11..=60 { now.record(small(seed), drawn("r"), false) }
  now.tidy()
  expect ["1", "2", "3", "4", "small-1", "small-2"].map(key => now.fate_of(key, was))
    == [:unchanged, :changed, :vanished, :unchanged, :cleared, :dropped]

  // With over 100 clearings missed, there's no telling the last two apart.
  for seed in 101..=200 { now.record(small(seed), Attempt {}, false) }
  now.tidy()
  expect ["small-1", "small-2"].map(key => now.fate_of(key, was)) == [:vanished, :vanished]
}
