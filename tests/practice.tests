// Sessions with `:all_cards`, for a learner who also has unseen cards.

import flashcast { Card, Deck, Pool, Prompt }
import ./decks { deck_of, due, long_course, monday, not_due, shown, ten_day, unseen }

test "daily practice gets through a course as quickly as ordinary sessions do" {
  set_time_limit(120s)
  var deck = long_course()
  for day in 0..200 {
    now = monday + 24h * day
    reviews = deck.plan(now, 20m, :all_cards, 15).reviews
    expect reviews.count(review => review.is_first_showing) == 15
    for review in reviews { _ = deck.record(review.prompt, :good, now) }
  }

  expect deck.unseen_cards().is_empty()
}

fn practice_deck() -> Deck {
  deck_of([due(1, 30s), not_due(2, 5s), not_due(3, 8s)], [unseen(4)])
}

test "extra reviews get only the time that due reviews and first showings leave" {
  (budget, expected, time) = each(
    (50s, "1f 4f*", 50s),
    (55s - 1us, "1f 4f*", 50s),
    (55s, "1f 2f 4f*", 55s),
    (63s, "1f 2f 3f 4f*", 63s),
  )
  session = practice_deck().plan(monday, budget, :all_cards, 1)
  expect shown(session) == expected and session.time == time and session.budget == budget
}

test "stars come first in a practice session" {
  (budget, expected) = each((58s, "3f 1f 4f*"), (1h, "3f 1f 2f 4f*"))
  expect shown(practice_deck().plan(monday, budget, :all_cards, 1, [Prompt { id: 3 }])) == expected
}

test "if the ordinary session has no first showing, all cards compete on their scores" {
  expect shown(practice_deck().plan(monday, 49s, :all_cards, 1)) == "2f 3f 1f"
  expect shown(practice_deck().plan(monday, 63s, :all_cards, 0)) == "2f 3f 1f"
}

test "a practice session may have a first showing though its ordinary session has none" {
  deck = deck_of([due(1, 30s), not_due(1, 2s, :backward)], [unseen(2)])
  expect shown(deck.plan(monday, 40s, :due_cards, 1)) == "1f"
  expect shown(deck.plan(monday, 40s, :all_cards, 1)) == "1b 2f*"
}

test "a first showing keeps out an extra review of its other direction, but not a starred one" {
  deck = deck_of([not_due(1, 6s), not_due(2, 8s)], [unseen(1, 20s, :backward)])
  session = deck.plan(monday, each(60s, 28s), :all_cards, 1)
  expect shown(session) == "2f 1b*" and session.time == 28s
  expect shown(deck.plan(monday, 60s, :all_cards, 1, [Prompt { id: 1 }])) == "1f 2f"
}

test "a due review keeps out an extra review of its other direction, even if its score is lower" {
  deck = deck_of([due(1, 30s), not_due(1, 2s, :backward), not_due(3, 8s)], [unseen(2)])
  expect shown(deck.plan(monday, each(58s, 1h), :all_cards, 1)) == "1f 3f 2f*"
}

test "an extra review that doesn't fit makes way for a less helpful one" {
  barely = Card { ..not_due(2, 3s), last_review: monday - 1h }
  deck = deck_of([barely, not_due(1, 6s)], [unseen(3)])
  expect shown(deck.plan(monday, 29s, :all_cards, 1)) == "1f 2f 3f*"
  expect shown(deck.plan(monday, 25s, :all_cards, 1)) == "2f 3f*"
}

test "extra reviews tie in the deck's order, and none is just answered or from the future" {
  answered = Card { ..not_due(4, 5s), last_review: monday }
  future = Card { ..not_due(5, 5s), strength: 10m, last_review: monday + 2m }
  deck = deck_of([not_due(3, 5s), answered, future, not_due(1, 5s), not_due(2, 5s)], [unseen(6)])
  expect shown(deck.plan(monday, 1h, :all_cards, 1)) == "3f 1f 2f 6f*"
}

test "a card that isn't due comes before an unseen one, if there's time for both" {
  deck = deck_of([not_due(1, 6s)], [unseen(2)])
  expect shown(deck.plan(monday, 20s, unseen_limit: 5)) == "2f*"
  expect shown(deck.plan(monday, 20s, :all_cards, 5)) == "2f*"
  expect shown(deck.plan(monday, 26s, :all_cards, 5)) == "1f 2f*"
}

test "she's behind if a card that isn't due crowds out one that is, but not the other way round" {
  early = Card { ..ten_day(1), last_review: monday - 24h * 9, answer_time: 2s }
  deck = deck_of([early, due(2, 60s)], [unseen(3, 1s)])
  expect shown(deck.plan(monday, 60s, :all_cards, 5)) == "1f"
  expect shown(deck.plan(monday, 61s, each(Pool.all), 5)) == "2f 3f*"
}
