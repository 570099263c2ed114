// How far the benefit can rise between a span's ends, in real numbers.

part of ceilings

// `risk` in the code's terms, where h is a half-life, before and after a strength is refreshed.
spec fn raw_risk(h: F64, gain: F64, x: F64) -> F64 {
  (1.0 - x) * (43_200.0 / (gain * h * x + h + 43_200.0))
}

spec fn refreshed_risk(h: F64, gain: F64, x: F64) -> F64 {
  min(raw_risk(h, gain, x), (1.0 - x) * (43_200.0 / 49_680.0))
}

proof fn raw_risk_is_a_share(h: F64, gain: F64, x: F64) {
  require 9.0 <= h <= 5e8, 6.0 <= gain <= 24.0, is_share(x)

  claim (
    raw_risk(h, gain, x) - 43_200.0 / (h + 43_200.0) * risk(gain * h / (h + 43_200.0), x)
  ).abs() <= 1e-9
}

proof fn smaller_share_is_nearer(
  share: F64,
  most: F64,
  start: F64,
  middle: F64,
  end: F64,
  along: F64,
  limit: F64,
) {
  require is_share(share),
    is_share(most),
    share <= most + 1e-9,
    is_share(along),
    0.0 <= limit <= 5.0
  require is_share(start),
    is_share(middle),
    is_share(end),
    most * (between(along, start, end) - middle) <= limit

  claim between(along, share * start, share * end) <= share * middle + limit + 1e-8 by {
    cases between(along, start, end) - middle >= 0.0
  }
}

proof fn raw_risk_is_near_its_line(
  h: F64,
  gain: F64,
  a: F64,
  x: F64,
  b: F64,
  along: F64,
  spread: F64,
) {
  require 9.0 <= h <= 5e8, 6.0 <= gain <= 24.0, are_falls(a, x, b, along, spread)

  claim between(along, raw_risk(h, gain, a), raw_risk(h, gain, b))
    <= raw_risk(h, gain, x) + 0.0196 * spread + 2e-7

  spec (growth, share) = (gain * h / (h + 43_200.0), 43_200.0 / (h + 43_200.0))
  risk_is_near_its_line(growth, along, a, b, spread)
  risk_is_continuous(growth, between(along, a, b), x)
  smaller_share_is_nearer(
    share,
    1.0 - growth / 24.0,
    risk(growth, a),
    risk(growth, between(along, a, b)),
    risk(growth, b),
    along,
    0.0196 * spread + 1e-7,
  )
  raw_risk_is_a_share(h, gain, a)
  raw_risk_is_a_share(h, gain, x)
  raw_risk_is_a_share(h, gain, b)
  lower_ends_lower_the_line(
    along,
    raw_risk(h, gain, a),
    raw_risk(h, gain, b),
    share * risk(growth, a),
    share * risk(growth, b),
  )
  prove share * risk(growth, between(along, a, b)) <= share * risk(growth, x) + 2e-8
  steps_add_up(
    between(along, raw_risk(h, gain, a), raw_risk(h, gain, b)),
    between(along, share * risk(growth, a), share * risk(growth, b)),
    share * risk(growth, between(along, a, b)),
    share * risk(growth, x),
    raw_risk(h, gain, x),
    spread,
  )
}

proof fn steps_add_up(
  line: F64,
  near_line: F64,
  curve: F64,
  near_curve: F64,
  found: F64,
  spread: F64,
) {
  require is_small(line),
    is_small(near_line),
    is_small(curve),
    is_small(near_curve),
    is_small(found),
    0.0 <= spread <= 200.0
  require line <= near_line + 1e-8, near_line <= curve + (0.0196 * spread + 1e-7) + 1e-8
  require curve <= near_curve + 2e-8, (found - near_curve).abs() <= 1e-9

  claim line <= found + 0.0196 * spread + 2e-7
}

proof fn lower_ends_lower_the_line(along: F64, a: F64, b: F64, high_a: F64, high_b: F64) {
  require is_share(along), a.abs() <= 2.0, b.abs() <= 2.0, high_a.abs() <= 3.0, high_b.abs() <= 3.0
  require a <= high_a + 2e-9, b <= high_b + 2e-9

  claim between(along, a, b) <= between(along, high_a, high_b) + 1e-8
}

proof fn refreshed_risk_is_near_its_line(
  h: F64,
  gain: F64,
  a: F64,
  x: F64,
  b: F64,
  along: F64,
  spread: F64,
) {
  require 9.0 <= h <= 5e8, 6.0 <= gain <= 24.0, are_falls(a, x, b, along, spread)

  spec (start, end) = (refreshed_risk(h, gain, a), refreshed_risk(h, gain, b))

  claim between(along, start, end) <= refreshed_risk(h, gain, x) + 0.0196 * spread + 3e-7

  raw_risk_is_near_its_line(h, gain, a, x, b, along, spread)
  lower_ends_lower_the_line(along, start, end, raw_risk(h, gain, a), raw_risk(h, gain, b))
  lower_ends_lower_the_line(
    along,
    start,
    end,
    (1.0 - a) * (43_200.0 / 49_680.0),
    (1.0 - b) * (43_200.0 / 49_680.0),
  )
}

// `lost` is the chance of forgetting by the horizon after a lapse.
spec fn exact_benefit(h: F64, gain: F64, lost: F64, x: F64) -> F64 {
  1.0 - kept(43_200.0 / h, 1.0 - x) - refreshed_risk(h, gain, x) - x * lost
}

// Each term is given at a span's start, at a time in it and at its end.
proof fn terms_add_up(
  p: (F64, F64, F64),
  q: (F64, F64, F64),
  r: (F64, F64, F64),
  along: F64,
  spread: F64,
) {
  require is_small(p.0), is_small(p.1), is_small(p.2), between(along, p.0, p.2) <= p.1 + 2e-7
  require is_small(r.0), is_small(r.1), is_small(r.2), between(along, r.0, r.2) <= r.1 + 1e-7
  require is_small(q.0), is_small(q.1), is_small(q.2), is_share(along), 0.0 <= spread <= 200.0
  require between(along, q.0, q.2) <= q.1 + 0.0196 * spread + 3e-7

  spec (start, end) = (1.0 - p.0 - q.0 - r.0, 1.0 - p.2 - q.2 - r.2)

  claim 1.0 - p.1 - q.1 - r.1 <= max(start, end) + 0.0196 * spread + 1e-6

  prove between(along, start, end) <= max(start, end) + 1e-9
}

proof fn benefit_is_near_its_line(
  h: F64,
  gain: F64,
  lost: F64,
  a: F64,
  x: F64,
  b: F64,
  along: F64,
  spread: F64,
) {
  require 9.0 <= h <= 5e8, 6.0 <= gain <= 24.0, is_share(lost), are_falls(a, x, b, along, spread)

  spec (start, end) = (exact_benefit(h, gain, lost, a), exact_benefit(h, gain, lost, b))

  claim exact_benefit(h, gain, lost, x) <= max(start, end) + 0.0196 * spread + 1e-6

  kept_is_above_its_line(43_200.0 / h, a, x, b, along, spread)
  refreshed_risk_is_near_its_line(h, gain, a, x, b, along, spread)
  terms_add_up(
    (kept(43_200.0 / h, 1.0 - a), kept(43_200.0 / h, 1.0 - x), kept(43_200.0 / h, 1.0 - b)),
    (refreshed_risk(h, gain, a), refreshed_risk(h, gain, x), refreshed_risk(h, gain, b)),
    (a * lost, x * lost, b * lost),
    along,
    spread,
  )
}

spec fn fallen(h: F64, elapsed: F64) -> F64 { elapsed / (h + elapsed) }

spec fn spread_of(early: F64, late: F64) -> F64 { (late - early) * (late - early) / (late * early) }

spec fn way_along(h: F64, early: F64, now: F64, late: F64) -> F64 {
  ((now - early) * (h + late) / ((late - early) * (h + now))).clamp(0.0, 1.0)
}

proof fn spread_is_kept(h: F64, early: F64, late: F64) {
  require 9.0 <= h <= 5e8,
    1.0 <= early <= 2e9,
    1.0 <= late <= 2e9,
    0.0 <= spread_of(early, late) <= 200.0

  spec (a, b) = (fallen(h, early), fallen(h, late))

  claim (b - a) * (b - a) <= spread_of(early, late) * a * (1.0 - a) * b * (1.0 - b) + 1e-11

  spec rise = h * (late - early) / ((h + early) * (h + late))
  spec (rest_a, rest_b) = (h / (h + early), h / (h + late))
  rests_are_close(a, b, rest_a, rest_b, rise, spread_of(early, late))
}

proof fn rests_are_close(a: F64, b: F64, rest_a: F64, rest_b: F64, rise: F64, spread: F64) {
  require is_share(a), is_share(b), is_share(rest_a), is_share(rest_b), 0.0 <= spread <= 200.0
  require (1.0 - a - rest_a).abs() <= 5e-15,
    (1.0 - b - rest_b).abs() <= 5e-15,
    (b - a - rise).abs() <= 1e-13
  require rise * rise <= 1.000_000_000_001 * (spread * a * rest_a * b * rest_b) + 1e-12

  claim (b - a) * (b - a) <= spread * a * (1.0 - a) * b * (1.0 - b) + 1e-11
}

proof fn falls_are_in_line(h: F64, early: F64, now: F64, late: F64) {
  require 9.0 <= h <= 5e8, 1.0 <= early <= 2e9, 1.0 <= now <= 2e9, 1.0 <= late <= 2e9
  require early <= now <= late, late - early >= 0.5

  spec along = (now - early) * (h + late) / ((late - early) * (h + now))

  claim -1e-12 <= along <= 1.0 + 1e-12
  claim (between(along, fallen(h, early), fallen(h, late)) - fallen(h, now)).abs() <= 1e-12
}

proof fn clamping_is_close(along: F64, a: F64, x: F64, b: F64) {
  require -1e-12 <= along <= 1.0 + 1e-12, is_share(a), is_share(x), is_share(b)
  require (between(along, a, b) - x).abs() <= 1e-12

  claim (between(along.clamp(0.0, 1.0), a, b) - x).abs() <= 1e-11
}

proof fn times_become_falls(h: F64, early: F64, now: F64, late: F64) {
  require 9.0 <= h <= 5e8, 1.0 <= early <= 2e9, 1.0 <= now <= 2e9, 1.0 <= late <= 2e9
  require early <= now <= late, late - early >= 0.5, spread_of(early, late) <= 200.0

  claim are_falls(
    fallen(h, early),
    fallen(h, now),
    fallen(h, late),
    way_along(h, early, now, late),
    spread_of(early, late),
  )

  spread_is_kept(h, early, late)
  spec along = (now - early) * (h + late) / ((late - early) * (h + now))
  falls_are_in_line(h, early, now, late)
  clamping_is_close(along, fallen(h, early), fallen(h, now), fallen(h, late))
}
