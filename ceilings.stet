// A ceiling is a number that a card's score stays below for some days. It costs less than one day's
// score, and sessions only need the scores of the few cards whose ceilings are highest.

must only panic explicitly

part proofs/bends, proofs/ceilings, proofs/peaks, proofs/spans

import cpu/simd512
import ./columns { Sheet }
import ./memory {
  Memory, Minute, Pool, Strength, certain, fraction, horizon, max_strength_after_lapse,
  min_scored_ms, ms_per_minute, refreshed_strength,
}
import ./vector { to_float }

// The times that a ceiling covers. It leaves out those before its card's last review, and with
// `:due_cards`, those when its card isn't due.
pub data Span { first: Minute, last: Minute, pool: Pool } where first <= last

pub spec fn Span.has(self, now: Minute) -> Bool { @first <= now <= @last }

// How soon after its last review a card may be in a session. A loop that chose between the strength
// and 0 with an `if` wouldn't be vectorized.
inline fn shortest_wait(card: Memory, pool: Pool) -> u32 {
  card.strength & if pool is :due_cards { u32.max_value() } else { 0 }
}

pub inline fn has_waited(card: Memory, now: Minute, pool: Pool) -> Bool {
  claim result == card.is_in_pool(now, pool)

  now >= card.last_review + shortest_wait(card, pool)
}

// Rounding makes the fixed-point benefit at most 7 parts in `certain` more than the real one. Six
// of those come from rounding recall down, which overstates the strength that a review adds. The
// rest of this covers the rounding of floats.
const rounding_margin: F32 = 12.0 / 65_536.0

// Between two times, the benefit is at most this much above the higher of its ends, for each unit
// of `spread_between` them.
const bulge: F32 = 0.02

// The end of a session is filled by quick cards, even if they have little benefit. Counting on this
// much gives them high ceilings, so that they're seldom left off a shortlist.
const least_benefit: F32 = 0.12

// This leaves room for a score to be rounded as it's converted to an F32.
pub spec fn is_above(bound: F32, score: u32) -> Bool {
  bound > 0.0 and F64(bound) >= 1.000_001 * F64(score)
}

pub spec fn covers(bound: F32, card: Memory, span: Span) -> Bool {
  opaque
  every now: Minute {
    if span.has(now) and card.is_in_pool(now, span.pool) { is_above(bound, card.score(now)) }
  }
}

// A card's ceiling is 0 if the span has no time for it, and otherwise over 100.
pub simd fn fill(edit ceilings: [F32], cards: Sheet, span: Span) {
  require ceilings.size == cards.size()

  claim every at in 0..cards.size() { covers(ceilings[at], cards.get(at), span) }
  claim every found in ceilings { not 0.0 < found < 100.0 }

  simd512.enable()
  for at in 0..cards.size() { ceilings[at] = ceiling(cards.get(at), span) }
}

inline fn ceiling(card: Memory, span: Span) -> F32 {
  claim covers(result, card, span)
  claim not 0.0 < result < 100.0

  shortest = shortest_wait(card, span.pool)
  soonest = max(card.elapsed(span.first), shortest)
  (early, late) = (to_float(soonest), to_float(card.elapsed(span.last)))
  at_ends = at_least(real_benefit(card, early), real_benefit(card, late))
  score = per_minute(with_margins(at_ends, spread_between(early, late)), card)
  prove every now: Minute {
    if span.has(now) and card.elapsed(now) >= shortest { is_above(score, card.score(now)) }
  } by {
    if span.has(now) and card.elapsed(now) >= shortest {
      span_is_covered(card, Minute(soonest), now, card.elapsed(span.last))
    }
  }

  if has_waited(card, span.last, span.pool) { score } else { 0.0 }
}

// The 0.001 is for a card that has just been reviewed, where this would divide by 0.
inline fn spread_between(early: F32, late: F32) -> F32 {
  (late - early) * (late - early) / late.mul_add(early, 0.001)
}

inline fn with_margins(at_ends: F32, spread: F32) -> F32 {
  at_least(spread.mul_add(bulge, at_ends + rounding_margin), least_benefit)
}

inline fn per_minute(benefit: F32, card: Memory) -> F32 {
  benefit * F32(certain * ms_per_minute) / to_float(max(u32(card.answer_ms), min_scored_ms))
}

const ahead = F32(horizon)

// `Memory.benefit` in real numbers, as a fraction of 1. It leaves out the limit on a strength,
// which can only make it larger.
inline fn real_benefit(card: Memory, elapsed: F32) -> F32 {
  fall_in_forgetting(
    elapsed + ahead,
    half_life(card) + ahead + elapsed,
    real_recall(card, elapsed),
    if_remembered(card, elapsed),
    if_forgotten(card),
  )
}

inline fn half_life(card: Memory) -> F32 { 9.0 * to_float(card.strength) }

inline fn real_recall(card: Memory, elapsed: F32) -> F32 {
  half_life(card) / (half_life(card) + elapsed)
}

// A card is forgotten by the horizon with a chance of `horizon / (half_life + horizon)`. These are
// that denominator after each answer, and the least that either can be.
const if_refreshed = F32(9 * refreshed_strength + horizon)

inline fn if_remembered(card: Memory, elapsed: F32) -> F32 {
  gain = to_float(u32(card.difficulty)).mul_add(-2.0, 26.0)
  grown = (gain * elapsed).mul_add(real_recall(card, elapsed), half_life(card) + ahead)
  at_least(grown, if_refreshed)
}

inline fn if_forgotten(card: Memory) -> F32 {
  at_most(
    at_least(half_life(card).mul_add(0.25, ahead), if_refreshed),
    F32(9 * max_strength_after_lapse + horizon),
  )
}

// Without a review, the chance of forgetting is `waited / unreviewed`. With one, it's
// `mixed / both`. The two share one division.
inline fn fall_in_forgetting(
  waited: F32,
  unreviewed: F32,
  recall: F32,
  grown: F32,
  lapsed: F32,
) -> F32 {
  mixed = recall.mul_add(lapsed - grown, grown)
  both = grown * (lapsed * (1.0 / ahead))
  waited.mul_add(both, -(mixed * unreviewed)) / (both * unreviewed)
}

// Each of these is one instruction, unlike `min` and `max`, which have to look for NaNs.
inline fn at_least(x: F32, low: F32) -> F32 {
  if x > low { x } else { low }
}

inline fn at_most(x: F32, high: F32) -> F32 {
  if x < high { x } else { high }
}
