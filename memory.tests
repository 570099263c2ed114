test curve {
  day, 0                    => 65_536
  day, day                  => 58_982  // 90%
  day, 9 * day              => 32_768  // 50%
  day, 14 * day             => 25_644  // 39%
  1, last_minute            => 0
  max_strength, 1           => 65_535
  max_strength, last_minute => 20_051
}

test "the curve is the real-valued one, rounded down" (strength: Strength, elapsed: Minute) {
  exact = 65_536.0 / (1.0 + F64(elapsed) / (9.0 * F64(strength)))
  expect -0.000_001 < exact - F64(curve(strength, elapsed)) < 1.000_001
}

test "a card falls due when its strength has passed" {
  memory = Memory { difficulty: 5, strength: 3 * day, last_review: day, answer_ms: 6000 }
  expect not memory.is_due(4 * day - 1) and memory.is_due(4 * day)
}

test "a review that's dated in the future counts as just done" {
  memory = Memory { difficulty: 5, strength: 1, last_review: last_minute, answer_ms: 6000 }
  expect memory.recall(0) == certain and not memory.is_due(0)
}

fn learned(difficulty: Difficulty, strength: Strength) -> Memory {
  Memory { difficulty, strength, last_review: 0, answer_ms: 6000 }
}

test "each answer to a ten-day card, on the day that it's due" {
  memory = learned(5, 10 * day)
  expect memory.strength_after(:forgot, 10 * day) == 5 * day / 2
  expect memory.strength_after(:hard, 10 * day) == 18 * day
  expect memory.strength_after(:good, 10 * day) == 26 * day
  expect memory.strength_after(:easy, 10 * day) == 34 * day
}

test "an easier card gains more" {
  expect learned(1, 10 * day).strength_after(:good, 10 * day) == 34 * day
  expect learned(10, 10 * day).strength_after(:good, 10 * day) == 16 * day
}

test "a card that's remembered late gains more, and one that's repeated at once gains nothing" {
  memory = learned(5, 10 * day)
  expect memory.strength_after(:good, 90 * day) == 90 * day
  expect memory.strength_after(:easy, 0) == 10 * day
}

test "strengths stay within their limits" {
  expect learned(5, 1).strength_after(each(Answer.all), day) == day / 2
  expect learned(5, max_strength).strength_after(:forgot, day) == 7 * day
  expect learned(1, max_strength).strength_after(:easy, last_minute) == max_strength
}

// The benefit in real numbers, with times in days. It shares nothing with the fixed-point code.
fn real_benefit(difficulty: F64, strength: F64, elapsed: F64) -> F64 {
  recall = real_curve(strength, elapsed)
  remembered = (strength * (1.0 + (26.0 - 2.0 * difficulty) * (1.0 - recall))).clamp(0.5, 36_525.0)
  forgotten = (strength / 4.0).clamp(0.5, 7.0)
  with_review = recall * real_curve(remembered, 30.0) + (1.0 - recall) * real_curve(forgotten, 30.0)
  with_review - real_curve(strength, elapsed + 30.0)
}

fn real_curve(strength: F64, elapsed: F64) -> F64 { 1.0 / (1.0 + elapsed / (9.0 * strength)) }

// The largest error is in a weak card's gain, which is counted in steps of up to 24 minutes.
test "the benefit is within half a percentage point of the real-valued one" {
  for difficulty in [Difficulty(1), 5, 10] {
    for strength in spread(max_strength) {
      for now in spread(last_minute) {
        exact = real_benefit(F64(difficulty), F64(strength) / 1440.0, F64(now) / 1440.0)
        benefit = learned(difficulty, Strength(strength)).benefit(Minute(now))
        expect (F64(benefit) / 65_536.0 - exact).abs() < 0.005
      }
    }
  }
}

// Numbers from 1 to `last`, each about a fifth more than the one before.
fn spread(last: Int) -> List<Int> {
  var numbers: List<Int> = [last], n = 1
  while n < last {
    numbers.push(n)
    n += 1 + n / 5
  }

  numbers
}

// A session passes over scores of 0, so a due card that had one would never be shown again.
test "a due card is worth reviewing, however weak or overdue it is" (memory: Memory) {
  for now in spread(last_minute) {
    expect not memory.is_due(Minute(now)) or memory.benefit(Minute(now)) >= certain / 100
  }
}

test "a card that was just reviewed gains nothing from another review" (memory: Memory) {
  now = memory.last_review
  expect memory.reviewed(each(Answer.all), now).score(now) == 0
}

test "the score is the benefit for each minute, down to answers of a second" {
  memory = learned(5, 3 * day)
  benefit = memory.benefit(14 * day)
  expect benefit > 0 and memory.score(14 * day) == 10 * benefit
  expect Memory { ..memory, answer_ms: 120_000 }.score(14 * day) == benefit / 2
  expect Memory { ..memory, answer_ms: each(AnswerMs(1), 1000) }.score(14 * day) == 60 * benefit
}
