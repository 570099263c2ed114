// Why `rounding_margin` is enough. One part in `certain` is 1.53e-5.

part of ceilings

proof fn recall_is_close(card: Memory, elapsed: Minute) {
  spec recall = real_recall(card, to_float(elapsed))

  claim 0.0 <= recall <= 1.000_001
  claim fraction(memory.curve(card.strength, elapsed)) <= F64(recall) + 1e-6
}

proof fn fading_is_close(strength: Strength, elapsed: Minute) {
  spec s = F64(strength)
  spec recall = memory.curve(strength, elapsed)
  spec faded = strength * (certain - recall) / certain

  claim 0 <= faded <= strength
  claim F64(faded) <= s * F64(elapsed) / (9.0 * s + F64(elapsed)) + 1.54e-5 * s + 2e-6

  memory.curve_is_close(strength, elapsed)
  prove F64(faded) <= s * (1.0 - fraction(recall)) + 1e-6
}

proof fn gain_is_close(card: Memory, elapsed: Minute, faded: u32, after: Strength) {
  spec s = F64(card.strength)
  spec real_faded = s * F64(elapsed) / (9.0 * s + F64(elapsed))
  spec grown = if_remembered(card, to_float(elapsed))

  require faded <= card.strength, F64(faded) <= real_faded + 1.54e-5 * s + 2e-6
  require after <= card.strength + 2 * (faded * (13 - card.difficulty))

  claim F64(grown) >= 9.0 * F64(after) + 43_199.9 - 0.0036 * s

  spec gain = 26.0 - 2.0 * F64(card.difficulty)
  prove gain * F64(faded) <= gain * real_faded + 3.7e-4 * s + 1e-4 by { cases card.difficulty }
  prove F64(after) <= s + gain * F64(faded) + 1e-4 by { cases card.difficulty }
  prove F64(grown) >= 9.0 * (s + gain * real_faded) + 43_199.95 - 2.6e-4 * s
}

// Rounding recall down overstates the strength that a review adds, by up to 24 parts of the old
// one.
proof fn growth_is_close(card: Memory, now: Minute) {
  spec s = F64(card.strength)
  spec after = card.strength_after(:good, now)
  spec grown = if_remembered(card, to_float(card.elapsed(now)))

  claim 49_680.0 <= grown <= 1e11
  claim F64(grown) >= 9.0 * F64(after) + 43_199.9 - 0.0036 * s

  if after > refreshed_strength {
    spec faded = card.strength * (certain - card.recall(now)) / certain
    fading_is_close(card.strength, card.elapsed(now))
    gain_is_close(card, card.elapsed(now), u32(faded), after)
  }
}

// A small change to a strength moves a chance by at most a quarter as many parts.
proof fn slope_is_gentle(strength: Strength) {
  spec s = F64(strength)

  claim 43_200.0 / (8.9964 * s + 43_199.89) <= 1.0 - 9.0 * s / (9.0 * s + 43_200.0) + 1.09e-4

  // It's steepest where the half-life is the horizon.
  prove (s - 4800.0) * (s - 4800.0) >= 0.0
}

proof fn remembering_is_close(strength: Strength, after: Strength, grown: F32) {
  require strength <= after, 49_680.0 <= grown <= 1e11
  require F64(grown) >= 9.0 * F64(after) + 43_199.9 - 0.0036 * F64(strength)

  claim fraction(memory.curve(after, horizon)) <= 1.0 - 43_200.0 / F64(grown) + 1.1e-4

  spec lowest = 8.9964 * F64(after) + 43_199.89
  memory.curve_is_close(after, horizon)
  prove F64(grown) >= lowest
  prove 43_200.0 / F64(grown) <= 43_200.0 / lowest + 1e-9
  slope_is_gentle(after)
}

proof fn forgetting_is_close(card: Memory, now: Minute) {
  spec after = card.strength_after(:forgot, now)

  claim 49_680.0 <= if_forgotten(card) <= 140_000.0
  claim fraction(memory.curve(after, horizon)) <= 1.0 - 43_200.0 / F64(if_forgotten(card)) + 2e-6

  memory.curve_is_close(after, horizon)
}

proof fn waiting_is_close(card: Memory, elapsed: Minute) {
  spec waited = to_float(elapsed) + ahead
  spec unreviewed = half_life(card) + ahead + to_float(elapsed)

  claim 43_000.0 <= waited <= 2e9 and 43_000.0 <= unreviewed <= 2e9
  claim F64(waited) / F64(unreviewed) <= 1.001
  claim fraction(memory.curve(card.strength, elapsed + horizon))
    >= 1.0 - F64(waited) / F64(unreviewed) - 1.7e-5
}

proof fn one_division_is_close(waited: F32, unreviewed: F32, recall: F32, grown: F32, lapsed: F32) {
  require 43_000.0 <= waited <= 2e9, 43_000.0 <= unreviewed <= 2e9
  require F64(waited) / F64(unreviewed) <= 1.001
  require 0.0 <= recall <= 1.000_001, 49_680.0 <= grown <= 1e11, 49_680.0 <= lapsed <= 140_000.0

  spec fall = fall_in_forgetting(waited, unreviewed, recall, grown, lapsed)
  spec exact = F64(waited) / F64(unreviewed)
    - F64(recall) * (43_200.0 / F64(grown))
    - (1.0 - F64(recall)) * (43_200.0 / F64(lapsed))

  claim -2.0 <= fall <= 2.0
  claim exact - 5e-6 <= F64(fall) <= exact + 5e-6
}

// `a` and `b` are the real chances of forgetting that go with `high` and `low`.
proof fn mean_keeps_bounds(weight: F64, high: F64, low: F64, recall: F64, a: F64, b: F64) {
  require 0.0 <= weight <= 1.0, 0.0 <= low <= high <= 1.0
  require 0.0 <= recall <= 1.000_002, 0.0 <= a <= 1.0, 0.0 <= b <= 1.0
  require weight <= recall + 1e-6, high <= 1.0 - a + 1.1e-4, low <= 1.0 - b + 2e-6

  claim weight * high + (1.0 - weight) * low <= 1.0 - recall * a - (1.0 - recall) * b + 1.16e-4
}

proof fn rounded_mean_keeps_bounds(weight: u32, high: u32, low: u32, recall: F64, a: F64, b: F64) {
  require weight <= certain, low <= high <= certain
  require 0.0 <= recall <= 1.000_002, 0.0 <= a <= 1.0, 0.0 <= b <= 1.0
  require fraction(weight) <= recall + 1e-6
  require fraction(high) <= 1.0 - a + 1.1e-4, fraction(low) <= 1.0 - b + 2e-6

  claim F64(memory.mean(weight, high, low)) / 65_536.0
    <= 1.0 - recall * a - (1.0 - recall) * b + 1.17e-4

  memory.mean_is_close(weight, high, low)
  mean_keeps_bounds(fraction(weight), fraction(high), fraction(low), recall, a, b)
}

proof fn reviewing_is_close(card: Memory, now: Minute) {
  spec recall = F64(real_recall(card, to_float(card.elapsed(now))))
  spec grown = if_remembered(card, to_float(card.elapsed(now)))
  spec a = 43_200.0 / F64(grown)
  spec b = 43_200.0 / F64(if_forgotten(card))

  claim 0 <= card.with_review(now) <= certain
  claim F64(card.with_review(now)) / 65_536.0 <= 1.0 - recall * a - (1.0 - recall) * b + 1.17e-4

  spec good = card.strength_after(:good, now)
  spec forgot = card.strength_after(:forgot, now)
  spec high = memory.curve(good, horizon)
  spec low = memory.curve(forgot, horizon)
  recall_is_close(card, card.elapsed(now))
  growth_is_close(card, now)
  remembering_is_close(card.strength, good, grown)
  forgetting_is_close(card, now)
  memory.strength_never_hurts(forgot, good, horizon)
  rounded_mean_keeps_bounds(card.recall(now), high, low, recall, a, b)
}

// `lost`, `a` and `b` are real chances of forgetting: with no review, and after each answer.
proof fn errors_add_up(
  with_one: Int,
  without: u32,
  benefit: u32,
  fall: F32,
  lost: F64,
  a: F64,
  b: F64,
) {
  require 0 <= with_one <= certain, without <= certain, benefit == with_one - without
  require 0.0 <= lost <= 2.0, -1.0 <= a <= 2.0, -1.0 <= b <= 2.0, -2.0 <= fall <= 2.0
  require F64(with_one) / 65_536.0 <= 1.0 - a - b + 1.17e-4
  require fraction(without) >= 1.0 - lost - 1.7e-5
  require F64(fall) >= lost - a - b - 5e-6

  claim fraction(benefit) <= F64(fall) + 1.4e-4
}

proof fn benefit_is_close(card: Memory, now: Minute) {
  spec elapsed = to_float(card.elapsed(now))

  claim -2.0 <= real_benefit(card, elapsed) <= 2.0
  claim card.benefit(now) == 0
    or fraction(card.benefit(now)) <= F64(real_benefit(card, elapsed)) + 1.4e-4

  recall_is_close(card, card.elapsed(now))
  growth_is_close(card, now)
  forgetting_is_close(card, now)
  reviewing_is_close(card, now)
  waiting_is_close(card, card.elapsed(now))
  one_division_is_close(
    elapsed + ahead,
    half_life(card) + ahead + elapsed,
    real_recall(card, elapsed),
    if_remembered(card, elapsed),
    if_forgotten(card),
  )
  spec without = memory.curve(card.strength, card.elapsed(now) + horizon)
  spec recall = F64(real_recall(card, elapsed))
  prove card.benefit(now) == max(card.with_review(now) - without, 0)
  if card.benefit(now) > 0 {
    errors_add_up(
      card.with_review(now),
      without,
      card.benefit(now),
      real_benefit(card, elapsed),
      F64(elapsed + ahead) / F64(half_life(card) + ahead + elapsed),
      recall * (43_200.0 / F64(if_remembered(card, elapsed))),
      (1.0 - recall) * (43_200.0 / F64(if_forgotten(card))),
    )
  }
}

proof fn score_is_covered(card: Memory, now: Minute, benefit: F32) {
  require least_benefit <= benefit <= 1e21, fraction(card.benefit(now)) + 1e-5 <= F64(benefit)

  claim is_above(per_minute(benefit, card), card.score(now))
}
