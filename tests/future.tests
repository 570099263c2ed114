// Cards whose last review is in the future, as when a phone's clock was fast.

import flashcast { Card, Pool, Prompt }
import ./decks { deck_of, monday, shown, ten_day, unseen }

fn fast_clock_cards() -> List<Card> {
  [
    Card { ..ten_day(1), strength: 10m, last_review: monday + 2m, answer_time: 5s },
    Card { ..ten_day(2), strength: 24h * 30, last_review: monday - 24h * 30 },
  ]
}

test "a weak card from the future is in no session, and uses none of its time" {
  deck = deck_of(fast_clock_cards())
  now = monday + each(0s, 2m - 1us)
  expect shown(deck.plan(now, each(6s, 60s), :all_cards)) == "2f"
}

test "a card from the future is estimated as if it had just been reviewed" {
  deck = deck_of(fast_clock_cards()[..1])
  expect deck.estimates(monday) == deck.estimates(monday + 2m)
  expect deck.estimates(monday).score[0] > 0
}

test "a card from the future is shown once its time has come, and can be answered" {
  var deck = deck_of(fast_clock_cards())
  now = monday + 2m
  session = deck.plan(now, 60s, :all_cards)
  expect shown(session) == "1f 2f"
  for review in session.reviews {
    expect deck.record(review.prompt, :good, now).last_review == now
  }
}

test "a card from the future doesn't keep out its other direction" {
  var deck = deck_of([Card { ..ten_day(1), strength: 6h, last_review: monday + 24h }])
  expect shown(deck.plan(monday, 60s, :all_cards)) == ""
  deck.add_unseen(unseen(1, 20s, :backward))
  expect shown(deck.plan(monday, 60s, :all_cards, 1)) == "1b*"
}

test "an answer that's dated in the future hides its card, until the card is put again" {
  var deck = deck_of([ten_day(1)])
  (prompt, now) = (Prompt { id: 1 }, monday + 24h * 100)
  _ = deck.record(prompt, :good, monday + 24h * 365)
  expect shown(deck.plan(now, 60s, each(Pool.all), stars: [prompt])) == ""
  expect deck.record(prompt, :good, now) fails :before_last_review(now)

  deck.put(ten_day(1))
  expect shown(deck.plan(now, 60s)) == "1f"
  expect deck.record(prompt, :good, now).strength == 24h * 98
}
