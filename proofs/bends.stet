// How the benefit bends. An F64 stands in for a real number, and the smallest terms in these bounds
// cover its own rounding.
//
// Time is measured here by how far recall has fallen, from 0 to 1. Against that, one of the
// benefit's three terms is straight and one sags, so only the third can lift it above the line
// between a span's ends. That's `risk`, the chance of remembering now and forgetting by the
// horizon.

part of ceilings

spec fn is_share(x: F64) -> Bool { 0.0 <= x <= 1.0 }

spec fn is_small(x: F64) -> Bool { -5.0 <= x <= 5.0 }

// The point that's a share `along` of the way from a to b.
spec fn between(along: F64, a: F64, b: F64) -> F64 { (1.0 - along) * a + along * b }

// `growth` is the most that a good answer adds to `half_life + horizon`, as a multiple of it.
spec fn risk(growth: F64, x: F64) -> F64 { (1.0 - x) / (1.0 + growth * x) }

spec fn hump(growth: F64, x: F64) -> F64 { x * risk(growth, x) }

// How far `hump` is above its line, and `risk` is `growth` times as far below its own.
spec fn gap(growth: F64, along: F64, a: F64, b: F64) -> F64 {
  (1.0 + growth) * along * (1.0 - along) * (b - a) * (b - a)
    / ((1.0 + growth * a) * (1.0 + growth * b) * (1.0 + growth * between(along, a, b)))
}

proof fn cubic_is_below_its_tangent(r: F64) {
  require is_share(r)

  claim r * (1.0 - r) * (1.0 - r) <= 0.078_001 + 0.114 * (1.0 - r)

  // This is how far the cubic is below its tangent at 0.4, which is 0.072 + 0.12 * (1 - r).
  prove (0.4 - r) * (0.4 - r) * (1.2 - r) >= 0.0
}

proof fn no_growth_is_worse(growth: F64, r: F64, p: F64) {
  require 0.0 <= growth <= 24.0, is_share(r), is_share(p), p * p <= 0.078_001 * r + 0.114 * p + 1e-9

  claim (1.0 - growth / 24.0) * growth * p * p / (1.0 + growth * r) <= 0.0781

  // This completes the square in `growth * p`, since 1.368 is 12 * 0.114.
  prove (growth * p - 1.368) * (growth * p - 1.368) >= 0.0
}

// This peaks at 0.0763, for a growth of 5.65 and an x of 0.186. `bulge` covers a quarter of it.
proof fn bend_is_small(growth: F64, x: F64) {
  require 0.0 <= growth <= 24.0, 1e-10 <= x <= 1.0

  claim (1.0 - growth / 24.0) * growth * (1.0 + growth) / (1.0 + growth * x) * hump(growth, x)
      * hump(growth, x)
    <= 0.0782

  spec r = risk(growth, x)
  spec p = r * (1.0 - r)
  cubic_is_below_its_tangent(r)
  no_growth_is_worse(growth, r, p)
}

proof fn product_is_below_mean(along: F64, p: F64, q: F64, mean: F64) {
  require is_share(along),
    is_share(p),
    is_share(q),
    is_share(mean),
    between(along, p, q) <= mean + 1e-9

  claim along * (1.0 - along) * p * q <= 0.25 * mean * mean + 1e-9

  prove along * (1.0 - along) * p * q <= 0.25 * between(along, p, q) * between(along, p, q) + 1e-12
}

proof fn hump_is_concave(growth: F64, along: F64, a: F64, b: F64) {
  require 0.0 <= growth <= 24.0, is_share(along), is_share(a), is_share(b)

  claim between(along, hump(growth, a), hump(growth, b))
    <= hump(growth, between(along, a, b)) + 1e-9

  prove gap(growth, along, a, b) >= -1e-12
}

proof fn bounds_multiply(weight: F64, product: F64, peak: F64, spread: F64) {
  require 0.0 <= weight <= 700.0, is_share(product), is_share(peak), 0.0 <= spread <= 200.0
  require product <= 0.25 * peak * peak + 1e-9, weight * peak * peak <= 0.0782

  claim weight * product * spread <= 0.0196 * spread + 1e-9

  prove weight * product <= 0.019_56
}

proof fn risk_is_near_its_line(growth: F64, along: F64, a: F64, b: F64, spread: F64) {
  spec x = between(along, a, b)

  require 0.0 <= growth <= 24.0, is_share(along), is_share(a), is_share(b), 1e-10 <= x <= 1.0
  require 0.0 <= spread <= 200.0,
    (b - a) * (b - a) <= spread * a * (1.0 - a) * b * (1.0 - b) + 1e-11

  claim (1.0 - growth / 24.0) * (between(along, risk(growth, a), risk(growth, b)) - risk(growth, x))
    <= 0.0196 * spread + 1e-7

  spec weight = (1.0 - growth / 24.0) * growth * (1.0 + growth) / (1.0 + growth * x)
  spec product = along * (1.0 - along) * hump(growth, a) * hump(growth, b)
  prove (1.0 - growth / 24.0) * (between(along, risk(growth, a), risk(growth, b)) - risk(growth, x))
    <= (1.0 - growth / 24.0) * growth * gap(growth, along, a, b) + 1e-8
  prove (1.0 - growth / 24.0) * growth * gap(growth, along, a, b)
    <= weight * product * spread + 5e-8
  hump_is_concave(growth, along, a, b)
  product_is_below_mean(along, hump(growth, a), hump(growth, b), hump(growth, x))
  bend_is_small(growth, x)
  bounds_multiply(weight, product, hump(growth, x), spread)
}

proof fn risk_is_continuous(growth: F64, x: F64, y: F64) {
  require 0.0 <= growth <= 24.0, is_share(x), is_share(y), (x - y).abs() <= 1e-11

  claim risk(growth, x) <= risk(growth, y) + 1e-8
}

// The chance of recall at the horizon with no review, if that's `lives` half-lives away.
spec fn kept(lives: F64, recall: F64) -> F64 { recall / (1.0 + lives * recall) }

spec fn kept_slope(lives: F64, recall: F64) -> F64 {
  1.0 / ((1.0 + lives * recall) * (1.0 + lives * recall))
}

proof fn kept_is_below_its_tangent(lives: F64, at: F64, recall: F64) {
  require 0.0 <= lives <= 5000.0, is_share(at), is_share(recall)

  claim kept(lives, recall) <= kept(lives, at) + kept_slope(lives, at) * (recall - at) + 1e-7

  // This is the exact difference.
  spec below =
    lives * ((recall - at) * (recall - at)) * kept_slope(lives, at) / (1.0 + lives * recall)
  prove below >= 0.0
}

// How far recall has fallen at a span's start, at a time in it and at its end.
spec fn are_falls(a: F64, x: F64, b: F64, along: F64, spread: F64) -> Bool {
  is_share(a)
    and 1e-9 <= x <= 0.999_999_999
    and is_share(b)
    and is_share(along)
    and 0.0 <= spread <= 200.0
    and (between(along, a, b) - x).abs() <= 1e-11
    and (b - a) * (b - a) <= spread * a * (1.0 - a) * b * (1.0 - b) + 1e-11
}

proof fn kept_is_above_its_line(lives: F64, a: F64, x: F64, b: F64, along: F64, spread: F64) {
  require 0.0 <= lives <= 5000.0, are_falls(a, x, b, along, spread)

  claim between(along, kept(lives, 1.0 - a), kept(lives, 1.0 - b)) <= kept(lives, 1.0 - x) + 2e-7

  kept_is_below_its_tangent(lives, 1.0 - x, 1.0 - a)
  kept_is_below_its_tangent(lives, 1.0 - x, 1.0 - b)
  line_is_below_tangent(
    kept(lives, 1.0 - a),
    kept(lives, 1.0 - x),
    kept(lives, 1.0 - b),
    kept_slope(lives, 1.0 - x),
    1.0 - a - (1.0 - x),
    1.0 - b - (1.0 - x),
    along,
  )
}

proof fn line_is_below_tangent(
  start: F64,
  middle: F64,
  end: F64,
  slope: F64,
  back: F64,
  forth: F64,
  along: F64,
) {
  require start.abs() <= 2.0,
    middle.abs() <= 2.0,
    end.abs() <= 2.0,
    slope.abs() <= 2.0,
    back.abs() <= 2.0,
    forth.abs() <= 2.0
  require is_share(along), between(along, back, forth).abs() <= 1e-10
  require start <= middle + slope * back + 1e-7, end <= middle + slope * forth + 1e-7

  claim between(along, start, end) <= middle + 2e-7

  prove (1.0 - along) * start <= (1.0 - along) * (middle + slope * back + 1e-7) + 1e-12
}
