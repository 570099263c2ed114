// Random numbers for the tests and bench/check.stet.

import random

// A number from 1 to `last`, whose number of bits is as likely to be small as large.
pub fn any_scale(edit rng: random.Rng, last: Int) -> Int {
  1 + rng.below(max(last >> rng.below(last.bit_width()), 1))
}
