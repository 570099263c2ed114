import random
import ./memory { Difficulty, Strength, day, last_minute, max_strength }

fn expect_covered(card: Memory, span: Span, now: Minute) {
  is_left_out = now < card.last_review or (span.pool is :due_cards and not card.is_due(now))
  expect is_left_out or F32(card.score(now)) <= ceiling(card, span)
}

test "no score in a span is above its ceiling" (
  card: Memory,
  first: Minute,
  minutes: u16,
  seed: u32,
) {
  var rng = random.new(seed)
  span = Span { first, last: Minute(min(first + minutes, last_minute)), pool: :due_cards }
  for now in [span.first, span.last, Minute(first + rng.below(span.last - first + 1))] {
    expect_covered(card, span, now)
    expect_covered(card, Span { first: now, last: now, pool: :all_cards }, now)
  }
}

// The quickest answers magnify an error the most. Some of these spans have the benefit's peak.
test "no score is above its ceiling, at any scale of strength and time" {
  difficulty = each(Difficulty(1), 5, 10)
  var strength = 1
  while strength <= max_strength {
    card = Memory { difficulty, strength: Strength(strength), last_review: 0, answer_ms: 1000 }
    var first = 0
    while first < last_minute / 2 {
      for length in [0, day, 5 * day, first / 4, first] {
        span = Span { first: Minute(first), last: Minute(first + length), pool: :due_cards }
        for part in 0..=4 {
          expect_covered(card, span, Minute(first + length * part / 4))
        }
      }

      expect_covered(
        card,
        Span { first: Minute(first), last: Minute(first), pool: :all_cards },
        Minute(first),
      )
      first += 1 + first / 2
    }

    strength += 1 + strength / 3
  }
}

// A search of every strength up to 14,000 minutes found these. Each has a benefit above
// `least_benefit`, to which rounding adds over 3 parts.
test "no score is above its ceiling where rounding adds the most" {
  (strength, now) = each((2500, 686), (1720, 540), (2425, 725), (3776, 1067))
  card = Memory { difficulty: 1, strength: Strength(strength), last_review: 0, answer_ms: 1000 }
  span = Span { first: Minute(now), last: Minute(now), pool: :all_cards }
  expect_covered(card, span, Minute(now))
}

// Rounding adds more to a small benefit, where a ceiling is raised to `least_benefit` anyway.
test "the rounding margin is enough without the least benefit's help" {
  for strength in 2000..=9000 by 7 {
    card = Memory { difficulty: 1, strength: Strength(strength), last_review: 0, answer_ms: 1000 }
    for now in 0..60 {
      expect F32(card.benefit(Minute(now))) / 65_536.0
        < real_benefit(card, F32(now)) + rounding_margin
    }
  }
}

// The benefit peaks in the middle of this span, by three quarters of what `bulge` allows.
test "a ceiling covers the sharpest peak" {
  card = Memory { difficulty: 1, strength: 1166, last_review: 0, answer_ms: 1000 }
  span = Span { first: 3142, last: 6197, pool: :due_cards }
  for now in span.first..=span.last { expect_covered(card, span, Minute(now)) }
}

test "a ceiling is close to the score, and is 0 for a card that won't be due" {
  card = Memory { difficulty: 5, strength: 10 * day, last_review: 0, answer_ms: 6000 }
  expect ceiling(card, Span { first: 20 * day, last: 25 * day, pool: :due_cards })
    < 1.1 * F32(card.score(20 * day))
  expect ceiling(card, Span { first: 0, last: 10 * day - 1, pool: :due_cards }) == 0.0
}

// Otherwise weak ones would crowd the shortlist, though no session can have them.
test "a card from the future has a ceiling of 0" {
  card = Memory { difficulty: 5, strength: 10, last_review: 2, answer_ms: 5000 }
  expect ceiling(card, Span { first: 1, last: 1, pool: :all_cards }) == 0.0
  expect ceiling(card, Span { first: 2, last: 2, pool: :all_cards }) > F32(card.score(2))
}
