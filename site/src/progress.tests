import ./catalog { ExhibitNumber }
import ./samples { painted, tiles }

test "old patchworks are forgotten, but no drawn wall is" {
  var progress = Progress {}
  progress.record(:exhibit(2), painted(), true)
  for seed in 0..25 {
    progress.record(:patchwork(:small, u32(seed)), painted(), true)
  }

  progress.record(:patchwork(:small, 5), painted(), false)
  progress.record(:patchwork(:large, 1), painted(), false)
  keys = progress.attempts.keys()
  expect keys.size == 21 and keys[..2] == ["2", "small-7"] and keys[19..] == ["small-5", "large-1"]
  expect progress.solved == ["2"]
}

test "a wall that's cleared stays solved" {
  var progress = Progress {}
  progress.record(:exhibit(2), painted(), true)
  progress.record(:exhibit(2), Attempt {}, false)
  expect progress.attempts.is_empty() and progress.solved == ["2"]
}

fn drawn(color: Str) -> Attempt { Attempt { paint: tiles(color) } }

test "work that couldn't be saved is kept, unless another tab has played its wall since" {
  var was = Progress {}
  for number in 1..=4 {
    was.record(:exhibit(ExhibitNumber(number)), drawn("r"), false)
  }

  var mine = copy was, now = copy was
  for number in 1..=3 {
    mine.record(:exhibit(ExhibitNumber(number)), drawn("y"), number == 1)
  }

  now.record(:exhibit(2), drawn("b"), true)
  now.record(:exhibit(3), Attempt {}, false)
  mine.take_in(was, now)
  expect mine.attempts.into_list() == [("4", drawn("r")), ("1", drawn("y")), ("2", drawn("b"))]
  expect mine.solved == ["1", "2"]
}
