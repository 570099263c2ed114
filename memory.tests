test curve {
  day, 0                    => 65_536
  day, day                  => 58_982  // 90%
  day, 9 * day              => 32_768  // 50%
  day, 14 * day             => 25_644  // 39%
  1, last_minute            => 0
  max_strength, 1           => 65_535
  max_strength, last_minute => 20_051
}

test "the curve is the real-valued one, rounded down" (strength: Strength, elapsed: Minute) {
  exact = 65_536.0 / (1.0 + F64(elapsed) / (9.0 * F64(strength)))
  expect -0.000_001 < exact - F64(curve(strength, elapsed)) < 1.000_001
}

test "a card falls due when its strength has passed" {
  memory = Memory { strength: 3 * day, last_review: day }
  expect not memory.is_due(4 * day - 1) and memory.is_due(4 * day)
}

test "a review that's dated in the future counts as just done" {
  memory = Memory { strength: 1, last_review: last_minute }
  expect memory.recall(0) == certain and not memory.is_due(0)
}
