// The recall and the score of every card, by SIMD. It gives exactly the numbers that memory.stet
// does, but keeps every value in a 32-bit lane, where there's no integer division.

must only panic explicitly

part proofs/vector

import cpu/simd512
import ./columns { Columns }
import ./memory {
  AnswerMs, Memory, Minute, Strength, certain, horizon, last_minute, max_strength,
  max_strength_after_lapse, min_scored_ms, ms_per_minute, refreshed_strength,
}

// Each list has a number for each card, in the deck's order.
pub data Estimates {
  recall: List<u32>,  // The chance of recall, from 0 to `certain`.
  score: List<u32>,   // The benefit of a review for each minute. `certain` is one card a minute.
} where recall.size == score.size

pub spec fn are_estimates(found: Estimates, memories: Columns, now: Minute) -> Bool {
  found.recall.size == memories.size and every at in 0..memories.size {
    found.recall[at] == memories.get(at).recall(now)
      and found.score[at] == memories.get(at).score(now)
  }
}

pub fn plain_estimates(memories: Columns, now: Minute) -> Estimates {
  claim are_estimates(result, memories, now)

  Estimates {
    recall: List.filled_by(memories.size, at => u32(memories.get(at).recall(now))),
    score: List.filled_by(memories.size, at => memories.get(at).score(now)),
  }
}

pub simd fn estimates(memories: Columns, now: Minute) -> Estimates {
  claim are_estimates(result, memories, now)
  claim same as plain_estimates

  simd512.enable()
  cards = memories.sheet()
  var recall = List.filled(cards.size(), u32(0)), score = List.filled(cards.size(), u32(0))
  for at in 0..cards.size() {
    found = estimate(cards.get(at), now)
    recall[at] = found.recall
    score[at] = found.score
  }

  Estimates { recall, score }
}

// `grown` is the strength after a good answer.
pub data Estimate { recall: u32, grown: Strength, score: u32 }

// One lane's work.
pub inline fn estimate(card: Memory, now: Minute) -> Estimate {
  claim result.recall == card.recall(now)
  claim result.grown == card.strength_after(:good, now)
  claim result.score == card.score(now)

  recall = curve(card.strength, card.elapsed(now))
  without_review = curve(card.strength, card.elapsed(now) + horizon)
  grown = remembered(card, recall)

  // A lapse never leaves the higher chance.
  proof memory.strength_never_hurts(lapsed(card.strength), grown, horizon)
  with_review = weighted_mean(at_horizon(lapsed(card.strength)), at_horizon(grown), recall)
  benefit = max(with_review, without_review) - without_review
  Estimate { recall, grown, score: per_minute(benefit, card.answer_ms) }
}

// The strength after a good answer.
inline fn remembered(card: Memory, recall: u32) -> Strength {
  proved require recall <= certain

  spec faded = card.strength * (certain - recall) / certain

  claim result == min(
    max(card.strength + 2 * (faded * (13 - card.difficulty)), refreshed_strength),
    max_strength,
  )

  // This is at most 25 times max_strength, which is under 2^31.
  gained =
    card.strength +% share_of(card.strength, certain -% recall) *% (26 - 2 * u32(card.difficulty))
  Strength(min(max(gained, refreshed_strength), max_strength))
}

// The mean of two chances, if the higher one has a chance of `weight`.
inline fn weighted_mean(low: u32, high: u32, weight: u32) -> u32 {
  proved require low <= high < certain, weight <= certain

  claim result == (weight * high + (certain - weight) * low) / certain and result <= high

  low +% ((weight *% (high -% low)) >> 16)
}

inline fn per_minute(benefit: u32, answer_ms: AnswerMs) -> u32 {
  proved require benefit <= certain

  claim result == benefit * ms_per_minute / max(answer_ms, min_scored_ms)

  scaled_quotient(benefit, ms_per_minute, max(u32(answer_ms), min_scored_ms))
}

// The strength after a card is forgotten.
pub inline fn lapsed(strength: Strength) -> Strength {
  Strength(min(max(u32(strength) >> 2, refreshed_strength), max_strength_after_lapse))
}

pub inline fn curve(strength: u32, elapsed: u32) -> u32 {
  proved require 1 <= strength <= max_strength, elapsed <= last_minute + horizon

  claim result == memory.curve(Strength(strength), elapsed)

  half_life = strength *% 9
  scaled_quotient(half_life, certain, half_life +% elapsed)
}

// `curve(strength, horizon)`, from the chance of forgetting, whose numerator is a constant. That
// has to be rounded up.
inline fn at_horizon(strength: Strength) -> u32 {
  claim result == memory.curve(strength, horizon) and result < certain

  (certain - 1) -% scaled_quotient(certain * horizon / 9 - 1, 1, strength + horizon / 9)
}

// `amount * chance / certain`, from the two halves of `amount`, since the product needs 42 bits.
inline fn share_of(amount: u32, chance: u32) -> u32 {
  proved require chance <= certain

  claim result == amount * chance / certain

  (amount >> 16) *% chance +% (((amount & 0xffff) *% chance) >> 16)
}

const largest_quotient = 4_000_000

// A large quotient needs a small `n`, which becomes a float without being rounded.
spec fn can_divide(n: u32, scale: u32, divisor: u32) -> Bool {
  n < 1 << 31
    and 1 <= divisor < 1 << 31
    and 1 <= scale <= certain
    and (n * scale <= certain * divisor
      or (n <= certain and n * scale <= largest_quotient * divisor))
}

// `n * scale / divisor`, rounded down.
//
// Floats propose the quotient, and integers make it exact. Each float operation is off by at most
// one part in 2^24. A curve has four that aren't exact, and a quotient of at most 2^16. A score
// has two, and a quotient below 2^22. So the estimate is off by less than a half, and the nearest
// whole number is the answer or one more. The remainder's sign says which. The remainder is smaller
// than the divisor, so it comes out right even though both products wrap.
inline fn scaled_quotient(n: u32, scale: u32, divisor: u32) -> u32 {
  proved require can_divide(n, scale, divisor)

  claim result == n * scale / divisor

  proof nearest_is_close(n, scale, divisor)
  nearest = u32(half_up(n, scale, divisor).to_int_clamped(0, 1 << 22))
  remainder = n *% scale -% nearest *% divisor
  nearest -% (remainder >> 31)
}

inline fn half_up(n: u32, scale: u32, divisor: u32) -> F32 {
  (to_float(n) / to_float(divisor)).mul_add(to_float(scale), 0.5)
}

// AVX2 only converts signed lanes.
pub inline fn to_float(n: u32) -> F32 { F32(i32.wrap(n)) }
