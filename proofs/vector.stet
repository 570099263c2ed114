// Why a quotient that floats propose is close enough for integers to make it exact.

part of vector

fn converts_exactly(n: u32) -> Bool { F64(to_float(n)) == F64(n) }

// The prover allows for any conversion to a float being rounded. That's too loose for the highest
// scores, so the build tries each small number.
type ExactRange { end: u32 }
  claim every n in 0..@end { converts_exactly(u32(n)) }

fn exact_range(limit: u32) -> ExactRange {
  var end: u32 = 0
  while end < limit and converts_exactly(end) {
    invariant every n in 0..end { converts_exactly(u32(n)) }

    end += 1
  }

  ExactRange { end }
}

const small_numbers = exact_range(certain + 1)

proof fn small_number_is_exact(n: u32) {
  require n <= certain

  claim F64(to_float(n)) == F64(n)

  prove small_numbers.end == certain + 1
  prove converts_exactly(n)
}

proof fn small_quotient_is_close(n: u32, scale: u32, divisor: u32) {
  require n < 1 << 31, 1 <= divisor < 1 << 31, 1 <= scale <= certain
  require n * scale <= certain * divisor

  claim (F64(half_up(n, scale, divisor)) - (F64(n) * F64(scale) / F64(divisor) + 0.5)).abs() < 0.49

  prove F64(n) * F64(scale) / F64(divisor) <= 65_537.0
}

proof fn large_quotient_is_close(n: u32, scale: u32, divisor: u32) {
  require n <= certain, 1 <= divisor <= certain, 1 <= scale <= certain
  require n * scale <= largest_quotient * divisor

  claim (F64(half_up(n, scale, divisor)) - (F64(n) * F64(scale) / F64(divisor) + 0.5)).abs() < 0.49

  small_number_is_exact(n)
  small_number_is_exact(scale)
  small_number_is_exact(divisor)
  prove F64(n) * F64(scale) / F64(divisor) <= 4_000_001.0
}

proof fn truncation_is_close(x: F32, n: u32, scale: u32, divisor: u32) {
  require n < 1 << 31, 1 <= divisor < 1 << 31, 1 <= scale <= certain
  require n * scale <= largest_quotient * divisor
  require (F64(x) - (F64(n) * F64(scale) / F64(divisor) + 0.5)).abs() < 0.49

  spec nearest = x.to_int_clamped(0, 1 << 22)

  claim (nearest - 1) * divisor <= n * scale < (nearest + 1) * divisor

  prove F64(n) * F64(scale) / F64(divisor) <= 4_000_001.0
  prove 0.0 <= x <= 4_100_000.0
  prove (F64(nearest) - F64(n) * F64(scale) / F64(divisor)).abs() < 0.995
}

proof fn nearest_is_close(n: u32, scale: u32, divisor: u32) {
  require can_divide(n, scale, divisor)

  spec nearest = half_up(n, scale, divisor).to_int_clamped(0, 1 << 22)

  claim (nearest - 1) * divisor <= n * scale < (nearest + 1) * divisor

  if n * scale <= certain * divisor {
    small_quotient_is_close(n, scale, divisor)
  } else {
    large_quotient_is_close(n, scale, divisor)
  }

  truncation_is_close(half_up(n, scale, divisor), n, scale, divisor)
}
