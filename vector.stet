// The recall and the score of every card, by SIMD. It gives exactly the numbers that memory.stet
// does, but keeps every value in a 32-bit lane, where there's no integer division.

must only panic explicitly

import ./columns { Columns, Sheet, block_size }
import ./memory {
  Minute, certain, horizon, max_strength, max_strength_after_lapse, min_scored_ms, ms_per_minute,
  refreshed_strength,
}

// Each list has a number for each card, in the deck's order.
pub data Estimates {
  recall: List<u32>,  // The chance of recall, from 0 to `certain`.
  score: List<u32>,   // The benefit of a review for each minute. `certain` is one card a minute.
} where recall.size == score.size

pub fn plain_estimates(memories: Columns, now: Minute) -> Estimates {
  Estimates {
    recall: List.filled_by(memories.size, at => u32(memories.get(at).recall(now))),
    score: List.filled_by(memories.size, at => memories.get(at).score(now)),
  }
}

type Row = [u32; block_size]

pub simd fn estimates(memories: Columns, now: Minute) -> Estimates {
  tested claim same as plain_estimates
  claim result.score.size == memories.size

  var recall = List<u32>(), score = List<u32>()
  recall.reserve(memories.size + block_size)
  score.reserve(memories.size + block_size)

  var recall_row: Row = [0; block_size], score_row: Row = [0; block_size]
  cards = memories.sheet()
  for number in 0..cards.size() / block_size {
    estimate_block(cards.block(number * block_size), now, edit recall_row, edit score_row)
    recall.extend(recall_row)
    score.extend(score_row)
  }

  recall.truncate(memories.size)
  score.truncate(memories.size)
  Estimates { recall, score }
}

// Each division waits for the one before it, so one loop over all the steps would leave the
// processor idle. Four short loops are about half again as fast.
inline fn estimate_block(block: Sheet, now: Minute, edit recall: Row, edit score: Row) {
  require block.size() == block_size

  var without_review: Row = [0; block_size]
  var grown: Row = [0; block_size]
  var benefit: Row = [0; block_size]
  for k in 0..block_size {
    elapsed = max(now, block.last_review[k]) -% block.last_review[k]
    recall[k] = curve(block.strength[k], elapsed)
    without_review[k] = curve(block.strength[k], elapsed +% horizon)
  }

  for k in 0..block_size {
    faded = share_of(block.strength[k], certain -% recall[k])

    // This is at most 25 times max_strength, which is under 2^31.
    strength = block.strength[k] +% faded *% (26 - 2 * u32(block.difficulty[k]))
    grown[k] = min(max(strength, refreshed_strength), max_strength)
  }

  for k in 0..block_size {
    lapsed = min(max(u32(block.strength[k]) >> 2, refreshed_strength), max_strength_after_lapse)

    // The two weights add up to 2^16, and both curves are below that, so the sum fits.
    remembered = recall[k] *% curve(grown[k], horizon)
    forgotten = (certain -% recall[k]) *% curve(lapsed, horizon)
    benefit[k] = max((remembered +% forgotten) >> 16, without_review[k]) -% without_review[k]
  }

  for k in 0..block_size {
    score[k] =
      scaled_quotient(benefit[k], ms_per_minute, max(u32(block.answer_ms[k]), min_scored_ms))
  }
}

inline fn curve(strength: u32, elapsed: u32) -> u32 {
  half_life = strength *% 9
  scaled_quotient(half_life, certain, half_life +% elapsed)
}

// `amount * chance / certain`, from the two halves of `amount`, since the product needs 42 bits.
inline fn share_of(amount: u32, chance: u32) -> u32 {
  (amount >> 16) *% chance +% (((amount & 0xffff) *% chance) >> 16)
}

// Adding this to a float that's below it rounds that to a whole number, in the sum's low 23 bits.
const two_to_the_23: F32 = 8_388_608.0

// `n * scale / divisor`, rounded down. n and the divisor have to be below 2^31.
//
// Floats propose the quotient, and integers make it exact. Each float operation is off by at most
// one part in 2^24. A curve has three that aren't exact, and a quotient of at most 2^16. A score
// has two, and a quotient below 2^22. So the estimate is off by less than a half, and the nearest
// whole number is the answer or one more. The remainder's sign says which. The remainder is smaller
// than the divisor, so it comes out right even though both products wrap.
inline fn scaled_quotient(n: u32, scale: u32, divisor: u32) -> u32 {
  estimate = to_float(n) * to_float(scale) / to_float(divisor)
  nearest = (estimate + two_to_the_23).bits() & 0x7f_ffff
  remainder = n *% scale -% nearest *% divisor
  nearest -% (remainder >> 31)
}

// AVX2 only converts signed lanes.
inline fn to_float(n: u32) -> F32 { F32(i32.wrap(n)) }
