import ./samples { painted }

test "old patchworks are forgotten, but no drawn wall is" {
  var progress = Progress {}
  progress.record(:exhibit(2), painted(), true)
  for seed in 0..25 {
    progress.record(:patchwork(:small, u32(seed)), painted(), true)
  }

  progress.record(:patchwork(:small, 5), painted(), false)
  progress.record(:patchwork(:large, 1), painted(), false)
  keys = progress.attempts.keys()
  expect keys.size == 21 and keys[..2] == ["2", "small-7"] and keys[19..] == ["small-5", "large-1"]
  expect progress.solved == ["2"]
}

test "a wall that's cleared stays solved" {
  var progress = Progress {}
  progress.record(:exhibit(2), painted(), true)
  progress.record(:exhibit(2), Attempt {}, false)
  expect progress.attempts.is_empty() and progress.solved == ["2"]
}
