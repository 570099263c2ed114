test curve {
  day, 0                    => 65_536
  day, day                  => 58_982  // 90%
  day, 9 * day              => 32_768  // 50%
  day, 14 * day             => 25_644  // 39%
  1, last_minute            => 0
  max_strength, 1           => 65_535
  max_strength, last_minute => 20_051
}

test "the curve is the real-valued one, rounded down" (strength: Strength, elapsed: Minute) {
  exact = 65_536.0 / (1.0 + F64(elapsed) / (9.0 * F64(strength)))
  expect -0.000_001 < exact - F64(curve(strength, elapsed)) < 1.000_001
}

test "a card falls due when its strength has passed" {
  memory = Memory { difficulty: 5, strength: 3 * day, last_review: day }
  expect not memory.is_due(4 * day - 1) and memory.is_due(4 * day)
}

test "a review that's dated in the future counts as just done" {
  memory = Memory { difficulty: 5, strength: 1, last_review: last_minute }
  expect memory.recall(0) == certain and not memory.is_due(0)
}

fn learned(difficulty: Difficulty, strength: Strength) -> Memory {
  Memory { difficulty, strength, last_review: 0 }
}

test "each answer to a ten-day card, on the day that it's due" {
  memory = learned(5, 10 * day)
  expect memory.strength_after(:forgot, 10 * day) == 5 * day / 2
  expect memory.strength_after(:hard, 10 * day) == 18 * day
  expect memory.strength_after(:good, 10 * day) == 26 * day
  expect memory.strength_after(:easy, 10 * day) == 34 * day
}

test "an easier card gains more" {
  expect learned(1, 10 * day).strength_after(:good, 10 * day) == 34 * day
  expect learned(10, 10 * day).strength_after(:good, 10 * day) == 16 * day
}

test "a card that's remembered late gains more, and one that's repeated at once gains nothing" {
  memory = learned(5, 10 * day)
  expect memory.strength_after(:good, 90 * day) == 90 * day
  expect memory.strength_after(:easy, 0) == 10 * day
}

test "strengths stay within their limits" {
  expect learned(5, 1).strength_after(each(Answer.all), day) == day / 2
  expect learned(5, max_strength).strength_after(:forgot, day) == 7 * day
  expect learned(1, max_strength).strength_after(:easy, last_minute) == max_strength
}
