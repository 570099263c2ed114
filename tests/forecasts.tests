// Forecasts of small decks, whose days are written out, and against a simulated learner.

import flashcast { Card, Day, Deck, certain }
import random
import ./decks { after_a_break, deck_of, long_course, monday, study, ten_day, unseen }

test "a card comes back at growing intervals" {
  days = deck_of([ten_day(1)]).forecast(monday, 100, 1h)
  expect days.filter(day => day.reviews > 0).map(day => (day.start - monday) / 24h) == [0, 26, 94]
}

test "a backlog is worked off a budget at a time" {
  days = deck_of(List.filled_by(3, id => ten_day(id))).forecast(monday, 3, 13s)
  expect days == [
    Day { start: monday, remembered: 3, due: 3, due_time: 18s, reviews: 2, review_time: 12s },
    Day { start: monday + 24h, remembered: 3, due: 1, due_time: 6s, reviews: 1, review_time: 6s },
    Day { start: monday + 48h, remembered: 3, due: 0, due_time: 0s, reviews: 0, review_time: 0s },
  ]
}

test "a card's other direction waits for the next day" {
  days = deck_of([ten_day(1), ten_day(1, 6s, :backward)]).forecast(monday, 3, 1h)
  expect days.map(day => (day.due, day.reviews)) == [(2, 1), (1, 1), (0, 0)]
}

test "forgotten cards come back sooner" {
  days = deck_of(List.filled_by(200, id => ten_day(id))).forecast(monday, 4, 1h)
  expect days.map(day => day.due) == [200, 0, 0, 20]
}

test "a removed card is no longer counted" {
  var deck = deck_of([ten_day(1), ten_day(2)])
  _ = deck.remove(ten_day(2).prompt())
  expect deck.forecast(monday, 1, 0s).map(day => (day.remembered, day.due)) == [(1, 1)]
}

test "no days or no cards give an empty forecast, and impossible times are refused" {
  deck = deck_of([ten_day(1)])
  expect deck.forecast(monday, 0, 1h).is_empty()
  expect Deck.new().forecast(monday, 2, 1h).map(day => day.due) == [0, 0]
  expect deck.forecast(monday, 1, -1s) fails :negative_budget(_)
  expect deck.forecast(monday, each(Size(1_000_000), 1 << 56), 1h) fails :bad_time(_)
  expect deck.forecast(Moment.epoch() - 1s, 5, 1h) fails :bad_time(_)
}

test "a forecast may end in the last minute that's in range, and no later" {
  deck = deck_of([ten_day(1)])
  start = Moment.epoch() + 1m * (1 << 30) - 24h * 11
  expect deck.forecast(start - 1us, 12, 1h).size == 12
  expect deck.forecast(start, 12, 1h) fails :bad_time(_)
  expect deck.forecast(Moment.epoch() - 1us, 0, 1h) fails :bad_time(_)
}

test "with no study, recall only falls and the backlog only grows" {
  var rng = random.new(1)
  days = after_a_break(edit rng).forecast(monday, 20, 0s)
  for i in 1..days.size {
    expect days[i].remembered < days[i - 1].remembered and days[i].due >= days[i - 1].due
  }
}

// Chance alone moves the learner's counts by a few dozen of her 2,000 cards.
test "the forecast is close to what happens to a learner who forgets at random" {
  var rng = random.new(each(1, 2))
  var deck = after_a_break(edit rng)
  for day in deck.forecast(monday, 20, 20m) {
    cards = deck.cards()
    due = cards.count(card => card.last_review + card.strength <= day.start)
    remembered = cards.sum(card => Int(card.recall(day.start))) / certain
    expect (day.due - due).abs() <= 60 and (day.remembered - remembered).abs() <= 20

    study(
      edit deck,
      deck.plan(day.start, 20m).reviews.map(review => review.prompt),
      day.start,
      edit rng,
    )
  }
}

fn course() -> Deck {
  deck_of([], [unseen(1), unseen(1, 20s, :backward)] + List.filled_by(5, n => unseen(n + 2)))
}

// Unseen, remembered, due, due time, reviews, review time, introduced and their time.
fn row(day: Day) -> Text {
  "{day.unseen} {day.remembered} {day.due} {day.due_time} {day.reviews} {day.review_time} {day.introduced} {day.learning_time}"
}

test "an introduced card is a studied one from the next day" {
  deck = course()
  expect deck.forecast(monday, 6, 45s, 2).map(row) == [
    "7 0 0 0s 0 0s 2 40s",
    "5 2 0 0s 0 0s 2 40s",
    "3 4 2 10s 2 10s 1 20s",
    "2 5 2 10s 2 10s 1 20s",
    "1 6 1 5s 1 5s 1 20s",
    "0 6 2 10s 2 10s 0 0s",
  ]

  expect deck.unseen_cards() == course().unseen_cards() and deck.size() == 0
}

test "with no limit given, unseen cards are only counted" {
  expect course().forecast(monday, 6, 45s).map(row) == List<Text>.filled(6, "7 0 0 0s 0 0s 0 0s")
}

test "no card is introduced until the backlog is gone" {
  deck = deck_of(List.filled_by(5, id => ten_day(id)), [unseen(-1, 1s)])
  expect deck.forecast(monday, 4, 13s, 5).map(day => (day.reviews, day.introduced))
    == [(2, 0), (2, 0), (1, 1), (0, 0)]
}

test "an introduced card never shares a day with its other direction" {
  later = Card { ..ten_day(1), last_review: monday - 24h * 8 }
  days = deck_of([later], [unseen(1, 20s, :backward)]).forecast(monday, 4, 1h, 5)
  expect days.map(day => (day.due, day.reviews, day.introduced))
    == [(0, 0, 1), (0, 0, 0), (2, 1, 0), (1, 1, 0)]
  expect deck_of([ten_day(1)], [unseen(1, 20s, :backward)])
      .forecast(monday, 2, 1h, 5)
      .map(day => day.introduced)
    == [0, 1]
}

// README.md gives this limit. Only the two answers in the first minute are due two days later.
test "a card that falls due after a session's start waits, though the forecast counted it" {
  var deck = long_course()
  expect deck.forecast(monday, 3, 20m, 15).map(day => day.reviews) == [0, 0, 15]

  (is_dated_at_start, expected) = each((true, 15), (false, 2))
  for start in [monday, monday + 24h] {
    var clock = start
    for review in deck.plan(start, 20m, unseen_limit: 15).reviews {
      clock += review.answer_time
      _ = deck.record(review.prompt, :good, if is_dated_at_start { start } else { clock })
    }
  }

  third = deck.plan(monday + 48h, 20m, unseen_limit: 15)
  expect third.reviews.count(review => not review.is_first_showing) == expected
}
