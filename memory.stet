// The model of one card's memory, in plain fixed-point arithmetic.

must not panic

// Times are whole minutes, and are small enough that the curve's sums fit in 31 bits.
pub const day = 24 * 60
pub const last_minute = (1 << 30) - 1  // This is in the year 4011.
pub const max_strength = 36_525 * day  // This is 100 years.

// A chance is counted in 65,536ths.
pub const certain = 1 << 16

pub type Chance = u32 where it <= certain

// A time, counted from the start of 1970.
pub type Minute = u32 where it <= last_minute

// The minutes that it takes for the chance of recall to fall to 90%.
pub type Strength = u32 where 1 <= it <= max_strength

pub data Memory { strength: Strength, last_review: Minute }

// The forgetting curve: the chance of recall, some minutes after a review.
pub fn curve(strength: Strength, elapsed: u32) -> Chance {
  claim if elapsed == 0 { result == certain }
  claim if elapsed == strength { result == certain * 9 / 10 }

  half_life = 9 * Int(strength)
  Chance(half_life * certain / (half_life + elapsed))
}

// A review that's dated after `now`, as by a clock that was fast, counts as just done.
pub fn Memory.elapsed(self, now: Minute) -> Minute { max(now, @last_review) - @last_review }

pub fn Memory.recall(self, now: Minute) -> Chance { curve(@strength, @elapsed(now)) }

// A card is due once its recall has fallen to 90%.
pub fn Memory.is_due(self, now: Minute) -> Bool { @elapsed(now) >= @strength }

pub proof fn recall_never_rises(memory: Memory, earlier: Minute, later: Minute) {
  require earlier <= later

  claim memory.recall(later) <= memory.recall(earlier)
}

pub proof fn strength_never_hurts(weaker: Strength, stronger: Strength, elapsed: u32) {
  require weaker <= stronger

  claim curve(weaker, elapsed) <= curve(stronger, elapsed)
}
