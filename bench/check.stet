// Runs a million cards of every scale through the built package, on this processor's own vector
// instructions.

import flashcast { Card, Deck, Direction, Pool }
import random
import /tests/plain

const card_count = 1_000_000
const last_minute = (1 << 30) - 1

data CheckFailed { what: Text }

fn check(holds: Bool, what: Str) {
  if not holds { fail CheckFailed { what } }
}

// A number from 1 to `last`, whose number of bits is as likely to be small as large.
fn any_scale(edit rng: random.Rng, last: Int) -> Int {
  1 + rng.below(max(last >> rng.below(last.bit_width()), 1))
}

fn main() {
  start = Clock.monotonic()
  end_of_time = Moment.epoch() + 1m * last_minute
  now = end_of_time - 24h * 30
  var deck = Deck.new(), rng = random.new(1)
  for n in 0..card_count {
    deck.put(Card {
      id: n / 2,
      direction: Direction.all[n % 2],
      difficulty: 1 + rng.below(10),
      strength: 1m * any_scale(edit rng, 36_525 * 24 * 60),
      last_review: end_of_time - 1m * any_scale(edit rng, last_minute),
      answer_time: 1ms * any_scale(edit rng, 3_600_000),
    })
  }

  var before = deck.estimates(Moment.epoch())
  for minutes_left in [last_minute / 2, 1_000_000, 43_200, 1440, 1, 0] {
    time = end_of_time - 1m * minutes_left
    found = deck.estimates(time)
    check(found == deck.plain_estimates(time), "SIMD matches the plain version at {time}")
    for at, recall in found.recall { check(recall <= before.recall[at], "recall never rises") }
    before = found
  }

  for budget in [20m, 24h * 36_525] {
    for pool in Pool.all { check_session(deck, now, budget, pool) }
  }

  ahead = deck.forecast(now, 30, 20m)
  check(ahead.all(day => day.reviews > 0), "each day has a session")
  check(ahead == plain.forecast(deck, now, 30, 20m), "the forecast is the plain one")
  Console.print("checked {card_count.with_commas()} cards in {Clock.monotonic() - start}")
}

fn check_session(deck: Deck, now: Moment, budget: Duration, pool: Pool) {
  found = deck.plan(now, budget, pool).reviews.map(review => review.prompt)
  expected = plain.session(deck, now, budget, pool).map(card => card.prompt())
  check(found == expected, "a session of {budget} is the plain one")
}
