// A ceiling is a number that a card's score stays below for some days. It costs less than one day's
// score, and sessions only need the scores of the few cards whose ceilings are highest.

must only panic explicitly

import cpu/simd512
import ./columns { Sheet }
import ./memory {
  Memory, Minute, certain, horizon, max_strength_after_lapse, min_scored_ms, ms_per_minute,
  refreshed_strength,
}
import ./vector { to_float }

// The times that a ceiling covers. With `is_due_only`, it leaves out those when its card isn't due.
pub data Span { first: Minute, last: Minute, is_due_only: Bool } where first <= last

// How soon after its last review a card may be in a session. A loop that chose between the strength
// and 0 with an `if` wouldn't be vectorized.
pub inline fn shortest_wait(card: Memory, is_due_only: Bool) -> u32 {
  card.strength & if is_due_only { u32.max_value() } else { 0 }
}

// Rounding makes the fixed-point benefit at most 7 parts in `certain` more than the real one. Six
// of those come from rounding recall down, which overstates the strength that a review adds. The
// rest of this covers the rounding of floats.
const rounding_margin: F32 = 10.0 / 65_536.0

// Against the logarithm of the time since a review, the benefit's second derivative is never below
// -0.14. So between two times, it's less than 0.14 / 8 * ln(late / early)^2 above the higher of its
// ends, and that logarithm's square is less than (late - early)^2 / (late * early).
const bulge: F32 = 0.02

// The end of a session is filled by quick cards, even if they have little benefit. Counting on this
// much gives them high ceilings, so that they're seldom left off a shortlist.
const least_benefit: F32 = 0.12

// A card's ceiling is 0 if the span has no time for it, and otherwise over 100.
pub simd fn fill(edit ceilings: [F32], cards: Sheet, span: Span) {
  require ceilings.size == cards.size()

  simd512.enable()
  for at in 0..cards.size() { ceilings[at] = ceiling(cards.get(at), span) }
}

inline fn ceiling(card: Memory, span: Span) -> F32 {
  shortest = shortest_wait(card, span.is_due_only)
  early = to_float(max(card.elapsed(span.first), shortest))
  late = to_float(card.elapsed(span.last))
  at_ends = at_least(real_benefit(card, early), real_benefit(card, late))
  spread = (late - early) * (late - early) / late.mul_add(early, 1.0)
  benefit = at_least(spread.mul_add(bulge, at_ends + rounding_margin), least_benefit)
  score = benefit * F32(certain * ms_per_minute) / to_float(max(u32(card.answer_ms), min_scored_ms))
  if card.elapsed(span.last) >= shortest { score } else { 0.0 }
}

// `Memory.benefit` in real numbers, as a fraction of 1. It leaves out the limit on a strength,
// which can only make it larger.
//
// A card is forgotten by the horizon with a chance of `horizon / (half_life + horizon)`. `grown`
// and `lapsed` are that denominator after each answer, and the three chances share one division.
inline fn real_benefit(card: Memory, elapsed: F32) -> F32 {
  ahead = F32(horizon)
  half_life = 9.0 * to_float(card.strength)
  gain = to_float(u32(card.difficulty)).mul_add(-2.0, 26.0)
  recall = half_life / (half_life + elapsed)

  least = F32(9 * refreshed_strength + horizon)
  grown = at_least((gain * elapsed).mul_add(recall, half_life + ahead), least)
  lapsed = at_most(
    at_least(half_life.mul_add(0.25, ahead), least),
    F32(9 * max_strength_after_lapse + horizon),
  )

  // Without a review, the chance of forgetting is `(elapsed + ahead) / unreviewed`. With one, it's
  // `mixed / both`.
  unreviewed = half_life + ahead + elapsed
  mixed = recall.mul_add(lapsed - grown, grown)
  both = grown * (lapsed * (1.0 / ahead))
  (elapsed + ahead).mul_add(both, -(mixed * unreviewed)) / (both * unreviewed)
}

// Each of these is one instruction, unlike `min` and `max`, which have to look for NaNs.
inline fn at_least(x: F32, low: F32) -> F32 {
  if x > low { x } else { low }
}

inline fn at_most(x: F32, high: F32) -> F32 {
  if x < high { x } else { high }
}
