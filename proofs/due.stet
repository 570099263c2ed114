// Why reviewing a due card always helps, by enough that even an hour's answer has a score.

part of memory

spec fn real_curve(strength: F64, elapsed: F64) -> F64 {
  9.0 * strength / (9.0 * strength + elapsed)
}

// The benefit in real numbers, if a good answer leaves a strength of `grown`, and forgetting leaves
// a chance of `low` at the horizon.
spec fn real_rise(s: F64, elapsed: F64, grown: F64, low: F64) -> F64 {
  recall = real_curve(s, elapsed)
  recall * real_curve(grown, 43_200.0) + (1.0 - recall) * low - real_curve(s, elapsed + 43_200.0)
}

spec fn is_really_due(s: F64, elapsed: F64) -> Bool {
  1.0 <= s <= 6e7 and 1.0 <= elapsed <= 2e9 and s <= elapsed
}

// A very weak or a strong card would be worth reviewing even if a good answer added no strength.
proof fn rises_without_growth(s: F64, elapsed: F64, low: F64) {
  require is_really_due(s, elapsed), 0.0 <= low <= 1.0
  require (s <= 720.0 and low >= 0.13) or low >= 0.27

  claim real_rise(s, elapsed, s, low) >= 0.0012

  spec kept = real_curve(s, 43_200.0)
  prove kept * (1.0 - kept) <= low - 0.015 by { spread_is_small(kept) }
}

proof fn spread_is_small(chance: F64) {
  require 0.0 <= chance <= 1.001

  claim chance * (1.0 - chance) <= 0.2501
  claim if chance <= 0.131 { chance * (1.0 - chance) <= 0.114 }
}

// If a good answer adds the time that has passed to the half-life, that alone beats waiting.
proof fn rises_with_growth(s: F64, elapsed: F64, grown: F64) {
  require is_really_due(s, elapsed), 1.0 <= grown <= 6e7, 9.0 * grown >= 9.0 * s + elapsed

  claim real_rise(s, elapsed, grown, 0.13) >= 0.0012
}

proof fn rises_when_long_overdue(s: F64, elapsed: F64) {
  require is_really_due(s, elapsed), elapsed >= 41.0 * s

  claim real_rise(s, elapsed, 4176.0, 0.13) >= 0.0012
}

proof fn middling_card_grows(card: Memory, now: Minute) {
  require 720 <= card.strength <= 7200, card.is_due(now)

  spec grown = card.strength_after(:good, now)

  claim if card.elapsed(now) <= 41 * card.strength {
    9 * grown > 9 * card.strength + card.elapsed(now)
  }

  claim if card.elapsed(now) > 41 * card.strength { grown >= 4176 }
}

proof fn mean_is_at_least(weight: u32, high: u32, low: u32, recall: F64, a: F64, b: F64) {
  require weight <= certain, high <= certain, low <= certain
  require 0.0 <= recall <= 1.001, 0.0 <= a <= 1.001, 0.0 <= b <= 1.0
  require recall - 1.53e-5 <= fraction(weight) <= recall + 1e-9
  require a - 1.53e-5 <= fraction(high), b <= fraction(low)

  claim F64(mean(weight, high, low)) / 65_536.0 >= recall * a + (1.0 - recall) * b - 1e-4
}

proof fn rounding_keeps_the_rise(
  strength: Strength,
  elapsed: Minute,
  grown: Strength,
  high: Chance,
  low: Chance,
  least: F64,
) {
  require curve(grown, horizon) <= high, 0.0 <= least <= 1.0, least <= fraction(low)
  require real_rise(F64(strength), F64(elapsed), F64(grown), least) >= 0.0012

  claim mean(curve(strength, elapsed), high, low) >= curve(strength, elapsed + horizon) + 60

  curve_is_close(strength, elapsed)
  curve_is_close(grown, horizon)
  curve_is_close(strength, elapsed + horizon)
  prove fraction(curve(strength, elapsed + horizon))
    <= real_curve(F64(strength), F64(elapsed) + 43_200.0) + 1e-8
  mean_is_close(curve(strength, elapsed), high, low)
  mean_is_at_least(
    curve(strength, elapsed),
    high,
    low,
    real_curve(F64(strength), F64(elapsed)),
    real_curve(F64(grown), 43_200.0),
    least,
  )
  prove F64(mean(curve(strength, elapsed), high, low)) / 65_536.0
    >= fraction(curve(strength, elapsed + horizon)) + 0.001
}

proof fn due_card_has_a_benefit(card: Memory, now: Minute) {
  require card.is_due(now)

  claim card.benefit(now) >= 60

  spec (strength, elapsed) = (card.strength, card.elapsed(now))
  spec (good, forgot) = (card.strength_after(:good, now), card.strength_after(:forgot, now))
  spec (high, low) = (curve(good, horizon), curve(forgot, horizon))
  if strength <= 720 {
    rises_without_growth(F64(strength), F64(elapsed), 0.13)
    rounding_keeps_the_rise(strength, elapsed, strength, high, low, 0.13)
  } else if strength >= 7200 {
    // A lapse leaves at least 1,800 minutes, and so a chance of over 0.27.
    rises_without_growth(F64(strength), F64(elapsed), 0.27)
    rounding_keeps_the_rise(strength, elapsed, strength, high, low, 0.27)
  } else if elapsed <= 41 * strength {
    middling_card_grows(card, now)
    rises_with_growth(F64(strength), F64(elapsed), F64(good))
    rounding_keeps_the_rise(strength, elapsed, good, high, low, 0.13)
  } else {
    middling_card_grows(card, now)
    strength_never_hurts(4176, good, horizon)
    rises_when_long_overdue(F64(strength), F64(elapsed))
    rounding_keeps_the_rise(strength, elapsed, 4176, high, low, 0.13)
  }
}
