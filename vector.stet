// The recall and the score of every card, by SIMD. It gives exactly the numbers that memory.stet
// does, but keeps every value in a 32-bit lane, where there's no integer division.

must only panic explicitly

import cpu/simd512
import ./columns { Columns }
import ./memory {
  Memory, Minute, Strength, certain, horizon, max_strength, max_strength_after_lapse, min_scored_ms,
  ms_per_minute, refreshed_strength,
}

// Each list has a number for each card, in the deck's order.
pub data Estimates {
  recall: List<u32>,  // The chance of recall, from 0 to `certain`.
  score: List<u32>,   // The benefit of a review for each minute. `certain` is one card a minute.
} where recall.size == score.size

pub fn plain_estimates(memories: Columns, now: Minute) -> Estimates {
  Estimates {
    recall: List.filled_by(memories.size, at => u32(memories.get(at).recall(now))),
    score: List.filled_by(memories.size, at => memories.get(at).score(now)),
  }
}

pub simd fn estimates(memories: Columns, now: Minute) -> Estimates {
  tested claim same as plain_estimates

  simd512.enable()
  cards = memories.sheet()
  var recall = List.filled(cards.size(), u32(0)), score = List.filled(cards.size(), u32(0))
  for at in 0..cards.size() {
    found = estimate(cards.get(at), now)
    recall[at] = found.recall
    score[at] = found.score
  }

  Estimates { recall, score }
}

// `grown` is the strength after a good answer.
pub data Estimate { recall: u32, grown: Strength, score: u32 }

// One lane's work.
pub inline fn estimate(card: Memory, now: Minute) -> Estimate {
  recall = curve(card.strength, card.elapsed(now))
  without_review = curve(card.strength, card.elapsed(now) + horizon)

  // This is at most 25 times max_strength, which is under 2^31.
  gained =
    card.strength +% share_of(card.strength, certain -% recall) *% (26 - 2 * u32(card.difficulty))
  grown = Strength(min(max(gained, refreshed_strength), max_strength))

  // The mean of the two chances, weighted by recall. A lapse never leaves the higher one.
  if_forgotten = at_horizon(lapsed(card.strength))
  with_review = if_forgotten +% ((recall *% (at_horizon(grown) -% if_forgotten)) >> 16)
  benefit = max(with_review, without_review) - without_review
  score = scaled_quotient(benefit, ms_per_minute, max(u32(card.answer_ms), min_scored_ms))
  Estimate { recall, grown, score }
}

// The strength after a card is forgotten.
pub inline fn lapsed(strength: Strength) -> Strength {
  Strength(min(max(u32(strength) >> 2, refreshed_strength), max_strength_after_lapse))
}

pub inline fn curve(strength: u32, elapsed: u32) -> u32 {
  half_life = strength *% 9
  scaled_quotient(half_life, certain, half_life +% elapsed)
}

// `curve(strength, horizon)`, from the chance of forgetting, whose numerator is a constant. That
// has to be rounded up.
inline fn at_horizon(strength: Strength) -> u32 {
  (certain - 1) -% scaled_quotient(certain * horizon / 9 - 1, 1, strength + horizon / 9)
}

// `amount * chance / certain`, from the two halves of `amount`, since the product needs 42 bits.
inline fn share_of(amount: u32, chance: u32) -> u32 {
  (amount >> 16) *% chance +% (((amount & 0xffff) *% chance) >> 16)
}

// `n * scale / divisor`, rounded down. n and the divisor have to be below 2^31.
//
// Floats propose the quotient, and integers make it exact. Each float operation is off by at most
// one part in 2^24. A curve has four that aren't exact, and a quotient of at most 2^16. A score
// has two, and a quotient below 2^22. So the estimate is off by less than a half, and the nearest
// whole number is the answer or one more. The remainder's sign says which. The remainder is smaller
// than the divisor, so it comes out right even though both products wrap.
inline fn scaled_quotient(n: u32, scale: u32, divisor: u32) -> u32 {
  half_up = (to_float(n) / to_float(divisor)).mul_add(to_float(scale), 0.5)
  nearest = u32(half_up.to_int_clamped(0, 1 << 22))
  remainder = n *% scale -% nearest *% divisor
  nearest -% (remainder >> 31)
}

// AVX2 only converts signed lanes.
pub inline fn to_float(n: u32) -> F32 { F32(i32.wrap(n)) }
