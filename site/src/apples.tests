import ./units { minutes }

fn juice_between(load: Load, from_minute: Int, to_minute: Int) -> Int {
  load.drips[minutes(from_minute)..minutes(to_minute)].sum()
}

fn sample(variety: Variety, ripeness: Ripeness, seed: u16) -> Load {
  var rng = random.new(seed)
  Load.grown(variety, ripeness, edit rng)
}

test "juice comes quickly, and then slowly" (variety: Variety, ripeness: Ripeness, seed: u16) {
  load = sample(variety, ripeness, seed)
  for start in 0..16 by 4 {
    expect juice_between(load, start, start + 4) > juice_between(load, start + 4, start + 8)
  }

  expect 40_000 < juice_between(load, 0, 20) < 100_000
}

test "soft fruit is slower to start than firm, and has more left" (variety: Variety, seed: u16) {
  (firm, soft) = (sample(variety, :firm, seed), sample(variety, :soft, seed))
  expect juice_between(soft, 0, 1) < juice_between(firm, 0, 1)
  expect juice_between(soft, 5, 20) > juice_between(firm, 5, 20)
}

test "a Gravenstein gives more than a Golden Russet" (ripeness: Ripeness, seed: u16) {
  expect juice_between(sample(:gravenstein, ripeness, seed), 0, 20)
    > juice_between(sample(:golden_russet, ripeness, seed), 0, 20)
}

expect Load([900, 400]).drip(1) == 400
expect Load([900, 400]).drip(2) == 0
