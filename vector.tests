import random
import ./memory { AnswerMs, Difficulty, last_minute, max_answer_ms }
import ./tests/scales { any_scale }

fn columns_of(states: [Memory]) -> Columns {
  var memories = Columns.new()
  for state in states { memories.put(memories.size, state) }
  memories
}

fn expect_exact(states: [Memory], now: Minute) {
  found = estimates(columns_of(states), now)
  expect found.recall == states.map(state => u32(state.recall(now)))
  expect found.score == states.map(state => state.score(now))
}

test "generated cards get the plain version's numbers" (states: List<Memory>, now: Minute) {
  expect_exact(states, now)
}

test "every combination of extremes gets the plain version's numbers" {
  var states = List<Memory>()
  for strength in [
    Strength(1),
    2,
    719,
    720,
    2884,
    40_324,
    65_535,
    65_536,
    (1 << 24) + 1,
    max_strength,
  ] {
    for elapsed in [0, 1, Int(strength), 9 * Int(strength), last_minute] {
      for answer_ms in [AnswerMs(1), 1000, 1001, max_answer_ms] {
        for difficulty in [Difficulty(1), 10] {
          states.push(Memory {
            difficulty,
            strength,
            last_review: Minute(last_minute - elapsed),
            answer_ms,
          })
        }
      }
    }
  }

  expect_exact(states, each(Minute(0), last_minute - 1, last_minute))
}

test "decks that end on either side of a vector get the plain version's numbers" (seed: u32) {
  var rng = random.new(seed), states = List<Memory>()
  for _ in 0..each(0, 1, 15, 16, 17, 127, 128, 129, 384) {
    states.push(Memory {
      difficulty: Difficulty(1 + rng.below(10)),
      strength: Strength(any_scale(edit rng, max_strength)),
      last_review: Minute(last_minute - any_scale(edit rng, last_minute)),
      answer_ms: AnswerMs(any_scale(edit rng, max_answer_ms)),
    })
  }

  expect_exact(states, last_minute)
}

// The estimate is worst for the largest quotients, which come from the quickest answers.
test "the division is exact for every benefit" {
  answer_ms = each(u32(1000), 1001, 1003, 1023, max_answer_ms - 1)
  for benefit in 0..=certain {
    expect scaled_quotient(u32(benefit), ms_per_minute, answer_ms)
      == benefit * ms_per_minute / answer_ms
  }
}

// Rounding could only go wrong where the curve is about to step down.
test "the curve is exact on both sides of its steps" (strength: Strength) {
  for recall in 1..=certain by 97 {
    step = 9 * Int(strength) * (certain - recall) / recall
    if step >= last_minute + horizon { continue }
    for elapsed in [u32(step), u32(step + 1)] {
      expect curve(strength, elapsed) == memory.curve(strength, elapsed)
    }
  }
}

test "the chance at the horizon is the curve's" {
  var strength = 1
  while strength <= max_strength {
    expect at_horizon(Strength(strength)) == memory.curve(Strength(strength), horizon)
    strength += 1 + strength / 20_000
  }
}
