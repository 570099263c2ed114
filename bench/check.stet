// Runs a million cards of every scale through the built package, on this processor's own vector
// instructions.

import flashcast { Card, Deck, Direction, Pool, Prompt, UnseenCard }
import random
import /tests/plain
import /tests/scales { any_scale }

const card_count = 1_000_000
const last_minute = (1 << 30) - 1

data CheckFailed { what: Text }

fn check(holds: Bool, what: Str) {
  if not holds { fail CheckFailed { what } }
}

fn main() {
  start = Clock.monotonic()
  end_of_time = Moment.epoch() + 1m * last_minute
  now = end_of_time - 24h * 30
  var deck = Deck.new(), rng = random.new(1)
  for n in 0..card_count {
    deck.put(Card {
      id: n / 2,
      direction: Direction.all[n % 2],
      difficulty: 1 + rng.below(10),
      strength: 1m * any_scale(edit rng, 36_525 * 24 * 60),
      last_review: end_of_time - 1m * any_scale(edit rng, last_minute),
      answer_time: 1ms * any_scale(edit rng, 3_600_000),
    })
  }

  var before = deck.estimates(Moment.epoch())
  for minutes_left in [last_minute / 2, 1_000_000, 43_200, 1440, 1, 0] {
    time = end_of_time - 1m * minutes_left
    found = deck.estimates(time)
    check(found == deck.plain_estimates(time), "SIMD matches the plain version at {time}")
    for at, recall in found.recall { check(recall <= before.recall[at], "recall never rises") }
    before = found
  }

  for budget in [20m, 24h * 36_525] {
    for pool in Pool.all {
      for star_count in [0, 48, card_count] {
        stars = List.filled_by(star_count, n => Prompt {
          id: rng.below(card_count),
          direction: Direction.all[n % 2],
        })

        check_session(deck, now, budget, pool, 0, stars)
      }
    }
  }

  ahead = deck.forecast(now, 30, 20m)
  check(ahead.all(day => day.reviews > 0), "each day has a session")
  check(ahead == plain.forecast(deck, now, 30, 20m), "the forecast is the plain one")
  Console.print("checked {card_count.with_commas()} cards in {Clock.monotonic() - start}")
  check_long_line()
  check_course(edit rng)
}

// If the cards behind one had to move up when it left, this would take many seconds.
fn check_long_line() {
  start = Clock.monotonic()
  var deck = Deck.new()
  for id in 0..100_000 {
    deck.add_unseen(UnseenCard { id, difficulty: 5, answer_time: 5s, learning_time: 20s })
  }

  for card in deck.unseen_cards() { _ = deck.record(card.prompt(), :good, Moment.epoch()) }

  took = Clock.monotonic() - start
  check(deck.cards().map(card => card.id) == List.filled_by(100_000, id => id), "all are in order")
  check(took < 1s, "100,000 unseen cards are added and answered in under a second")
  Console.print("added and answered 100,000 unseen cards in {took}")
}

// One card in ten is studied. With four hours a day, she starts behind and catches up.
fn check_course(edit rng: random.Rng) {
  now = Moment.from_seconds(1_799_020_800)
  var deck = Deck.new()
  for n in 0..card_count {
    (id, direction, difficulty) = (n / 2, Direction.all[n % 2], 1 + rng.below(10))
    answer_time = 1ms * (2000 + rng.below(8000))
    if rng.below(10) == 0 {
      strength = 24h * (1 + rng.below(3000))
      deck.put(Card {
        id,
        direction,
        difficulty,
        strength,
        last_review: now - 24h * 200,
        answer_time,
      })
    } else {
      deck.add_unseen(UnseenCard {
        id,
        direction,
        difficulty,
        answer_time,
        learning_time: 4 * answer_time,
      })
    }
  }

  // In turn, she's behind, has time for some extra reviews, and has time for everything.
  for (budget, limit) in [(4h, 500), (24h, 500), (24h * 36_525, card_count)] {
    for pool in Pool.all { check_session(deck, now, budget, pool, limit, []) }
  }

  ahead = deck.forecast(now, 12, 4h, 500)
  check(ahead[0].introduced == 0 and ahead[11].introduced > 0, "she catches up")
  check(ahead == plain.forecast(deck, now, 12, 4h, 500), "a course's forecast is the plain one")
}

fn check_session(
  deck: Deck,
  now: Moment,
  budget: Duration,
  pool: Pool,
  limit: Int,
  stars: [Prompt],
) {
  found = deck.plan(now, budget, pool, limit, stars).reviews
  check(
    found == plain.session(deck, now, budget, pool, limit, stars),
    "a session of {budget}, with a limit of {limit} and {stars.size} stars, is the plain one",
  )
}
