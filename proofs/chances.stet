// How the fixed-point chances compare with real numbers. An F64 stands in for a real one, and the
// smallest terms in these bounds cover its own rounding.

part of memory

pub spec fn fraction(chance: u32) -> F64 { F64(chance) / 65_536.0 }

pub proof fn curve_is_close(strength: Strength, elapsed: u32) {
  spec real = 9.0 * F64(strength) / (9.0 * F64(strength) + F64(elapsed))

  claim real - 1.53e-5 <= fraction(curve(strength, elapsed)) <= real + 1e-9
}

pub spec fn mean(weight: u32, high: u32, low: u32) -> Int {
  (weight * high + (certain - weight) * low) / certain
}

pub proof fn mean_is_close(weight: u32, high: u32, low: u32) {
  require weight <= certain, high <= certain, low <= certain

  spec real = fraction(weight) * fraction(high) + (1.0 - fraction(weight)) * fraction(low)

  claim 0 <= mean(weight, high, low) <= certain
  claim real - 1.6e-5 <= F64(mean(weight, high, low)) / 65_536.0 <= real + 1e-9
}

// The chance of recall at the horizon, if the card is reviewed now.
pub spec fn Memory.with_review(self, now: Minute) -> Int {
  mean(
    @recall(now),
    curve(@strength_after(:good, now), horizon),
    curve(@strength_after(:forgot, now), horizon),
  )
}
