// Why `bulge` is enough: the code's floats are close to the real numbers of peaks.stet.

part of ceilings

spec fn exact_benefit_at(card: Memory, elapsed: Minute) -> F64 {
  h = 9.0 * F64(card.strength)
  exact_benefit(
    h,
    26.0 - 2.0 * F64(card.difficulty),
    43_200.0 / F64(if_forgotten(card)),
    fallen(h, F64(elapsed)),
  )
}

proof fn kept_is_the_curve(h: F64, elapsed: F64) {
  require 9.0 <= h <= 5e8, 0.0 <= elapsed <= 2e9

  claim (kept(43_200.0 / h, 1.0 - fallen(h, elapsed)) - h / (h + 43_200.0 + elapsed)).abs() <= 1e-8
}

proof fn waiting_is_near_exact(card: Memory, elapsed: Minute) {
  spec h = 9.0 * F64(card.strength)
  spec lost = F64(to_float(elapsed) + ahead) / F64(half_life(card) + ahead + to_float(elapsed))

  claim (1.0 - kept(43_200.0 / h, 1.0 - fallen(h, F64(elapsed))) - lost).abs() <= 1e-6

  spec exact = h / (h + 43_200.0 + F64(elapsed))
  kept_is_the_curve(h, F64(elapsed))
  prove (1.0 - exact - lost).abs() <= 9e-7
}

proof fn product_is_close(product: F64, x: F64, recall: F64, exact: F64, found: F64) {
  require is_small(product), is_share(x), is_small(recall), is_share(exact), is_share(found)
  require (product - (1.0 - x) * exact).abs() <= 1e-9
  require (1.0 - x - recall).abs() <= 1e-6, (found - exact).abs() <= 1.5e-6

  claim (product - recall * found).abs() <= 3e-6
}

proof fn refreshing_is_near_exact(grown: F32, exact: F64, recall: F64, x: F64) {
  require 43_000.0 <= grown <= 1e11, 43_000.0 <= exact <= 1e11, is_share(x), is_small(recall)
  require (1.0 - x - recall).abs() <= 1e-6,
    (43_200.0 / F64(grown) - 43_200.0 / exact).abs() <= 1.4e-6

  spec refreshed = min((1.0 - x) * (43_200.0 / exact), (1.0 - x) * (43_200.0 / 49_680.0))

  claim (refreshed - recall * (43_200.0 / F64(at_least(grown, if_refreshed)))).abs() <= 3e-6

  spec lost = min(43_200.0 / exact, 43_200.0 / 49_680.0)
  prove (refreshed - (1.0 - x) * lost).abs() <= 1e-9 by { cases exact > 49_680.0 }
  prove (
    43_200.0 / F64(at_least(grown, if_refreshed)) - min(43_200.0 / F64(grown), 43_200.0 / 49_680.0)
  ).abs() <= 1e-9
  product_is_close(refreshed, x, recall, lost, 43_200.0 / F64(at_least(grown, if_refreshed)))
}

proof fn remembering_is_near_exact(card: Memory, elapsed: Minute) {
  spec h = 9.0 * F64(card.strength)
  spec gain = 26.0 - 2.0 * F64(card.difficulty)
  spec x = fallen(h, F64(elapsed))
  spec recall = F64(real_recall(card, to_float(elapsed)))
  spec lost = 43_200.0 / F64(if_remembered(card, to_float(elapsed)))

  claim (1.0 - x - recall).abs() <= 1e-6
  claim (refreshed_risk(h, gain, x) - recall * lost).abs() <= 3e-6

  spec grown = (to_float(u32(card.difficulty)).mul_add(-2.0, 26.0) * to_float(elapsed)).mul_add(
    real_recall(card, to_float(elapsed)),
    half_life(card) + ahead,
  )
  prove (1.0 - x - recall).abs() <= 1e-6
  prove (43_200.0 / F64(grown) - 43_200.0 / (gain * h * x + h + 43_200.0)).abs() <= 1.4e-6 by {
    cases card.difficulty
  }

  refreshing_is_near_exact(grown, gain * h * x + h + 43_200.0, recall, x)
}

spec fn is_close(found: F32, exact: F64) -> Bool {
  -2.0 <= found <= 2.0 and is_small(exact) and (F64(found) - exact).abs() <= 1.2e-5
}

// Each pair has a number that the code finds, and the exact one that goes with it.
proof fn roundings_add_up(fall: F32, p: (F64, F64), q: (F64, F64), r: (F64, F64), lost: F64) {
  require is_small(p.0), is_small(p.1), (1.0 - p.1 - p.0).abs() <= 1e-6
  require is_small(q.0), is_small(q.1), (q.1 - q.0).abs() <= 3e-6
  require is_small(r.0), is_small(r.1), (1.0 - r.1 - r.0).abs() <= 1e-6
  require -2.0 <= fall <= 2.0, is_share(lost)
  require p.0 - q.0 - (1.0 - r.0) * lost - 5e-6
    <= F64(fall)
    <= p.0 - q.0 - (1.0 - r.0) * lost + 5e-6

  claim is_close(fall, 1.0 - p.1 - q.1 - r.1 * lost)
}

proof fn floats_are_close(card: Memory, elapsed: Minute) {
  claim is_close(real_benefit(card, to_float(elapsed)), exact_benefit_at(card, elapsed))

  spec waited = to_float(elapsed)
  recall_is_close(card, elapsed)
  waiting_is_close(card, elapsed)
  one_division_is_close(
    waited + ahead,
    half_life(card) + ahead + waited,
    real_recall(card, waited),
    if_remembered(card, waited),
    if_forgotten(card),
  )
  waiting_is_near_exact(card, elapsed)
  remembering_is_near_exact(card, elapsed)
  spec h = 9.0 * F64(card.strength)
  spec x = fallen(h, F64(elapsed))
  roundings_add_up(
    real_benefit(card, waited),
    (F64(waited + ahead) / F64(half_life(card) + ahead + waited), kept(43_200.0 / h, 1.0 - x)),
    (
      F64(real_recall(card, waited)) * (43_200.0 / F64(if_remembered(card, waited))),
      refreshed_risk(h, 26.0 - 2.0 * F64(card.difficulty), x),
    ),
    (F64(real_recall(card, waited)), x),
    43_200.0 / F64(if_forgotten(card)),
  )
}

proof fn rounding_keeps_the_peak(found: (F32, F32, F32), exact: (F64, F64, F64), spread: F64) {
  require is_close(found.0, exact.0), is_close(found.1, exact.1), is_close(found.2, exact.2)
  require 0.0 <= spread <= 200.0, exact.1 <= max(exact.0, exact.2) + 0.0196 * spread + 1e-6

  claim F64(found.1) <= F64(at_least(found.0, found.2)) + 0.0196 * spread + 2.6e-5
}

proof fn peak_is_near_the_ends(card: Memory, early: Minute, now: Minute, late: Minute) {
  require 1 <= early < now < late, spread_of(F64(early), F64(late)) <= 200.0

  claim F64(real_benefit(card, to_float(now)))
    <= F64(at_least(real_benefit(card, to_float(early)), real_benefit(card, to_float(late))))
      + 0.0196 * spread_of(F64(early), F64(late))
      + 2.6e-5

  spec h = 9.0 * F64(card.strength)
  spec (a, x, b) = (F64(early), F64(now), F64(late))
  times_become_falls(h, a, x, b)
  benefit_is_near_its_line(
    h,
    26.0 - 2.0 * F64(card.difficulty),
    43_200.0 / F64(if_forgotten(card)),
    fallen(h, a),
    fallen(h, x),
    fallen(h, b),
    way_along(h, a, x, b),
    spread_of(a, b),
  )
  floats_are_close(card, early)
  floats_are_close(card, now)
  floats_are_close(card, late)
  rounding_keeps_the_peak(
    (
      real_benefit(card, to_float(early)),
      real_benefit(card, to_float(now)),
      real_benefit(card, to_float(late)),
    ),
    (exact_benefit_at(card, early), exact_benefit_at(card, now), exact_benefit_at(card, late)),
    spread_of(a, b),
  )
}

proof fn spread_is_close(early: Minute, late: Minute) {
  require early <= late

  spec found = spread_between(to_float(early), to_float(late))

  claim 0.0 <= found <= 1e22
  claim if early == 0 and late > 0 { found >= 190.0 }
  claim if early > 0 { F64(found) >= 0.99 * spread_of(F64(early), F64(late)) - 1e-5 }
}

spec fn is_within_bulge(real: F32, at_ends: F32, apart: F32) -> Bool {
  F64(real) <= F64(at_ends) + 0.0199 * F64(apart) + 2.7e-5
}

proof fn found_spread_is_enough(real: F32, at_ends: F32, apart: F32, exact: F64) {
  require -2.0 <= real <= 2.0, -2.0 <= at_ends <= 2.0, 0.0 <= apart <= 190.0, 0.0 <= exact <= 200.0
  require real <= at_ends
    or (F64(apart) >= 0.99 * exact - 1e-5 and F64(real) <= F64(at_ends) + 0.0196 * exact + 2.6e-5)

  claim is_within_bulge(real, at_ends, apart)
}

// Ends that are 190 apart get a ceiling that's above any benefit.
proof fn margins_are_enough(benefit: u32, real: F32, at_ends: F32, apart: F32) {
  require benefit <= certain, -2.0 <= real <= 2.0, -2.0 <= at_ends <= 2.0, 0.0 <= apart <= 1e22
  require benefit == 0 or fraction(benefit) <= F64(real) + 1.4e-4
  require apart >= 190.0 or is_within_bulge(real, at_ends, apart)

  spec bound = with_margins(at_ends, apart)

  claim least_benefit <= bound <= 1e21 and fraction(benefit) + 1e-5 <= F64(bound)
}

proof fn span_is_covered(card: Memory, early: Minute, now: Minute, late: Minute) {
  require early <= card.elapsed(now) <= late

  spec at_ends = at_least(real_benefit(card, to_float(early)), real_benefit(card, to_float(late)))
  spec apart = spread_between(to_float(early), to_float(late))

  claim is_above(per_minute(with_margins(at_ends, apart), card), card.score(now))

  spec real = real_benefit(card, to_float(card.elapsed(now)))
  benefit_is_close(card, now)
  floats_are_close(card, early)
  floats_are_close(card, late)
  spread_is_close(early, late)
  if 1 <= early < card.elapsed(now) < late and apart < 190.0 {
    peak_is_near_the_ends(card, early, card.elapsed(now), late)

    // `bulge` has room for the code's spread to be 1% short of the real one.
    found_spread_is_enough(real, at_ends, apart, spread_of(F64(early), F64(late)))
  } else if apart < 190.0 {
    prove real <= at_ends
    found_spread_is_enough(real, at_ends, apart, 0.0)
  }

  margins_are_enough(card.benefit(now), real, at_ends, apart)
  score_is_covered(card, now, with_margins(at_ends, apart))
}
