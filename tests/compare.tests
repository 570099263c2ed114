// Compares the package's answers with those of plain.stet.

import flashcast { Deck, Pool, Prompt }
import ./plain

// This covers both the ordinary and the practice session.
pub fn expect_plain_sessions(
  deck: Deck,
  now: Moment,
  budget: Duration,
  limit: Int = 0,
  stars: [Prompt] = [],
) {
  for pool in Pool.all {
    session = deck.plan(now, budget, pool, limit, stars)
    expect session.reviews == plain.session(deck, now, budget, pool, limit, stars)
    expect session.time <= budget
    expect Set.of(session.reviews.map(review => review.prompt.id)).size == session.reviews.size
  }
}

pub fn expect_plain_forecast(
  deck: Deck,
  now: Moment,
  days: Size,
  budget: Duration,
  limit: Int = 0,
) {
  expect deck.forecast(now, days, budget, limit) == plain.forecast(deck, now, days, budget, limit)
}
