// Why a quotient that floats propose is close enough for integers to make it exact.

part of vector

fn converts_exactly(n: u32) -> Bool { F64(to_float(n)) == F64(n) }

// The prover allows for any conversion to a float being rounded. That's too loose for the highest
// scores, so the build tries each small number.
type ExactRange { end: u32 }
  claim every n in 0..@end { converts_exactly(u32(n)) }

fn exact_range(limit: u32) -> ExactRange {
  var end: u32 = 0
  while end < limit and converts_exactly(end) { end += 1 }

  ExactRange { end }
}

const small_numbers = exact_range(certain + 1)

proof fn small_number_is_exact(n: u32) {
  require n <= certain

  claim F64(to_float(n)) == F64(n)

  prove small_numbers.end == certain + 1
}

proof fn large_quotient_is_close(n: u32, scale: u32, divisor: u32) {
  require n <= certain, 1 <= divisor <= certain, 1 <= scale <= certain
  require n * scale <= largest_quotient * divisor

  claim (F64(half_up(n, scale, divisor)) - (F64(n) * F64(scale) / F64(divisor) + 0.5)).abs() < 0.49

  small_number_is_exact(n)
  prove F64(n) * F64(scale) / F64(divisor) <= 4_000_001.0
}

proof fn truncation_is_close(x: F32, n: u32, scale: u32, divisor: u32) {
  require n < 1 << 31, 1 <= divisor < 1 << 31, 1 <= scale <= certain
  require n * scale <= largest_quotient * divisor
  require (F64(x) - (F64(n) * F64(scale) / F64(divisor) + 0.5)).abs() < 0.49

  spec nearest = x.to_int_clamped(0, 1 << 22)

  claim (nearest - 1) * divisor <= n * scale < (nearest + 1) * divisor

  prove 0.0 <= x <= 4_100_000.0
}

proof fn nearest_is_close(n: u32, scale: u32, divisor: u32) {
  require can_divide(n, scale, divisor)

  spec nearest = half_up(n, scale, divisor).to_int_clamped(0, 1 << 22)

  claim (nearest - 1) * divisor <= n * scale < (nearest + 1) * divisor

  // A small quotient is close enough even if every conversion is rounded.
  if n * scale > certain * divisor { large_quotient_is_close(n, scale, divisor) }

  truncation_is_close(half_up(n, scale, divisor), n, scale, divisor)
}
