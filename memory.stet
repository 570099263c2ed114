// The model of one card's memory, in plain fixed-point arithmetic.

must not panic

part proofs/chances, proofs/due

// Times are whole minutes, and are small enough that the curve's sums fit in 31 bits.
pub const day = 24 * 60
pub const last_minute = (1 << 30) - 1  // This is in the year 4011.
pub const max_strength = 36_525 * day  // This is 100 years.

// Seeing the answer is worth this much strength, even if the card had been forgotten. Without it, a
// very weak card would gain nothing from a review, and would never earn a place in a session.
pub const refreshed_strength = day / 2

// However strong a card was, it's due within this time once it has been forgotten.
pub const max_strength_after_lapse = 7 * day

// A review is valued by how much it raises recall this long afterward.
pub const horizon = 30 * day

pub const ms_per_minute = 60_000
pub const max_answer_ms = 60 * ms_per_minute

// A quicker answer is scored as if it took this long, so that a stray tap can't put a card ahead of
// all the others.
pub const min_scored_ms = 1000

// A chance is counted in 65,536ths.
pub const certain = 1 << 16

pub type Chance = u32 where it <= certain

// A time, counted from the start of 1970.
pub type Minute = u32 where it <= last_minute

// The minutes that it takes for the chance of recall to fall to 90%.
pub type Strength = u32 where 1 <= it <= max_strength

// 1 is the easiest, and 10 is the hardest.
pub type Difficulty = u8 where 1 <= it <= 10

pub type AnswerMs = u32 where 1 <= it <= max_answer_ms

// How well the learner did, from worst to best.
pub type Answer = forgot | hard | good | easy

// The cards that a session may draw on. `all_cards` adds those that aren't due yet, if a review
// would help them at all.
pub type Pool = due_cards | all_cards

// The strength that a card starts with after its first showing, whatever its difficulty.
pub table first_strength(answer: Answer) -> Strength {
  :forgot => day / 2
  :hard   => day
  :good   => 2 * day
  :easy   => 5 * day
}

pub data Memory {
  difficulty: Difficulty,
  strength: Strength,
  last_review: Minute,
  answer_ms: AnswerMs,
}

// The forgetting curve: the chance of recall, some minutes after a review.
pub fn curve(strength: Strength, elapsed: u32) -> Chance {
  claim if elapsed == 0 { result == certain }
  claim if elapsed == strength { result == certain * 9 / 10 }

  half_life = 9 * Int(strength)
  Chance(half_life * certain / (half_life + elapsed))
}

pub fn Memory.answer_time(self) -> Duration { 1ms * @answer_ms }

// A review that's dated after `now`, as by a clock that was fast, counts as just done.
pub fn Memory.elapsed(self, now: Minute) -> Minute { max(now, @last_review) - @last_review }

pub fn Memory.recall(self, now: Minute) -> Chance { curve(@strength, @elapsed(now)) }

// A card is due once its recall has fallen to 90%.
pub fn Memory.is_due(self, now: Minute) -> Bool { @elapsed(now) >= @strength }

// The strength that the card would have if it were given this answer now.
pub fn Memory.strength_after(self, answer: Answer, now: Minute) -> Strength {
  claim result >= refreshed_strength
  claim if answer is :forgot {
    result <= max(@strength, refreshed_strength) and result <= max_strength_after_lapse
  } else {
    result >= @strength
  }

  // The more of a memory has faded, the more it gains from being recalled. A good answer on the
  // day that it's due multiplies the easiest card's strength by 3.4, and the hardest's by 1.6.
  faded = Int(@strength) * (certain - @recall(now)) / certain
  gain = faded * (13 - @difficulty)
  strength: Int = match answer {
    :forgot => min(@strength / 4, max_strength_after_lapse)
    :hard => @strength + gain
    :good => @strength + 2 * gain
    :easy => @strength + 3 * gain
  }

  Strength(strength.clamp(refreshed_strength, max_strength))
}

pub fn Memory.reviewed(self, answer: Answer, now: Minute) -> Memory {
  claim result.recall(now) == certain and not result.is_due(now)

  Memory { ..self, strength: @strength_after(answer, now), last_review: now }
}

// How much a review now is expected to raise the chance of recall at the horizon. The learner
// either remembers the card, and answers `good`, or has forgotten it.
pub fn Memory.benefit(self, now: Minute) -> Chance {
  recall = Int(@recall(now))
  if_remembered = curve(@strength_after(:good, now), horizon)
  if_forgotten = curve(@strength_after(:forgot, now), horizon)
  with_review = (recall * if_remembered + (certain - recall) * if_forgotten) / certain
  without_review = curve(@strength, @elapsed(now) + horizon)

  // When there's next to nothing to gain, rounding can make this difference negative.
  Chance(max(with_review - without_review, 0))
}

// The benefit for each minute of answering. At `certain`, a minute's study saves one card.
pub fn Memory.score(self, now: Minute) -> u32 {
  u32(Int(@benefit(now)) * ms_per_minute / max(@answer_ms, min_scored_ms))
}

// Whether a session may draw on the card. One from the future would refuse its answer.
pub spec fn Memory.is_in_pool(self, now: Minute, pool: Pool) -> Bool {
  match pool {
    :due_cards => @is_due(now)
    :all_cards => @last_review <= now
  }
}

// The score that a session goes by. A card that it may not draw on counts as 0.
pub spec fn Memory.score_in_pool(self, now: Minute, pool: Pool) -> u32 {
  opaque
  if @is_in_pool(now, pool) { @score(now) } else { 0 }
}

pub proof fn recall_never_rises(memory: Memory, earlier: Minute, later: Minute) {
  require earlier <= later

  claim memory.recall(later) <= memory.recall(earlier)
}

pub proof fn strength_never_hurts(weaker: Strength, stronger: Strength, elapsed: u32) {
  require weaker <= stronger

  claim curve(weaker, elapsed) <= curve(stronger, elapsed)
}

pub proof fn better_first_answer_never_hurts() {
  claim first_strength(:forgot)
    <= first_strength(:hard)
    <= first_strength(:good)
    <= first_strength(:easy)
}

pub proof fn better_answer_never_hurts(memory: Memory, now: Minute) {
  claim memory.strength_after(:forgot, now) <= memory.strength_after(:hard, now)
  claim memory.strength_after(:hard, now) <= memory.strength_after(:good, now)
  claim memory.strength_after(:good, now) <= memory.strength_after(:easy, now)
}

// A session passes over scores of 0, so a due card that had one would never be shown again.
pub proof fn due_card_has_a_score(memory: Memory, now: Minute) {
  require memory.is_due(now)

  claim memory.score(now) > 0

  due_card_has_a_benefit(memory, now)
}
