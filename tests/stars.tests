// Sessions that open with starred cards.

import flashcast { Answer, Card, Deck, Direction, Pool, Prompt }
import ./decks { deck_of, due, monday, not_due, shown, ten_day, unseen }

fn forward(id: Int) -> Prompt { Prompt { id, direction: :forward } }

fn backward(id: Int) -> Prompt { Prompt { id, direction: :backward } }

fn quiz_deck() -> Deck {
  deck_of([due(1, 6s), due(2, 10s), not_due(3, 8s), not_due(4, 5s, :backward)])
}

test "starred cards open one session, in the order given" {
  deck = quiz_deck()
  session = deck.plan(monday, 60s, stars: [forward(3), backward(4)])
  expect shown(session) == "3f 4b 1f 2f" and session.time == 29s
  expect shown(deck.plan(monday, 60s, stars: [backward(4), forward(3)])) == "4b 3f 1f 2f"

  for again in [deck.plan(monday, 60s), deck.plan(monday, 60s, stars: [])] {
    expect shown(again) == "1f 2f" and again.time == 16s
  }

  expect deck.cards() == quiz_deck().cards()
}

test "the other reviews get just the time that the stars leave" {
  (budget, expected, time) = each((24s, "3f 1f 2f", 24s), (24s - 1us, "3f 1f", 14s), (8s, "3f", 8s))
  session = quiz_deck().plan(monday, budget, stars: [forward(3)])
  expect shown(session) == expected and session.time == time and session.budget == budget
}

test "a card that she has only just reviewed can be starred, and answered" {
  var deck = deck_of([due(1, 6s), not_due(2, 10s), Card { ..not_due(3, 8s), last_review: monday }])
  now = monday + each(0s, 59s)
  session = deck.plan(now, 60s, stars: [forward(3)])
  expect shown(session) == "3f 1f" and session.time == 14s
  longer = deck.plan(now, 60s, :all_cards, stars: [forward(3)])
  expect shown(longer) == "3f 1f 2f" and longer.time == 24s

  answer = each(Answer.all)
  expect deck.record(forward(3), answer, now).strength == if answer is :forgot { 60h } else { 240h }
}

test "a star on a missing, unseen or future card is ignored" {
  future = Card { ..not_due(4, 5s), last_review: monday + each(24h, 1m) }
  deck = deck_of([due(1, 6s), future, not_due(5, 8s)], [unseen(2), unseen(3)])
  stars = [forward(9), backward(5), forward(3), forward(4)]
  now = monday + each(0s, 1m - 1us)
  expect shown(deck.plan(now, 60s, stars: stars)) == "1f"
  session = deck.plan(now, 60s, unseen_limit: 1, stars: stars)
  expect shown(session) == "1f 2f*" and session.time == 26s
  expect shown(deck.plan(now, 60s, unseen_limit: 2, stars: stars)) == "1f 2f* 3f*"
}

test "first showings come last in a session with stars, which use none of their limit" {
  deck = deck_of([due(1, 6s), not_due(2, 8s)], [unseen(3), unseen(4)])
  (budget, expected, time) = each((54s, "2f 1f 3f* 4f*", 54s), (54s - 1us, "2f 1f 3f*", 34s))
  session = deck.plan(monday, budget, unseen_limit: 2, stars: [forward(2)])
  expect shown(session) == expected and session.time == time
}

test "a star that doesn't fit is passed over, and later ones get their turn" {
  (budget, expected) = each((23s, "3f 2f 4b"), (17s, "3f 4b"), (7s, "4b"), (4s, ""), (0s, ""))
  stars = [forward(3), forward(2), backward(4)]
  expect shown(quiz_deck().plan(monday, budget, stars: stars)) == expected
}

test "a card is shown and charged once, even if it's due and starred twice" {
  session = quiz_deck().plan(monday, each(24s, 60s), stars: [forward(2), forward(3), forward(2)])
  expect shown(session) == "2f 3f 1f" and session.time == 24s
}

test "a starred review keeps out its other direction, whether that's starred, due or unseen" {
  deck = deck_of(
    [due(1, 6s), not_due(1, 8s, :backward), not_due(2, 5s)],
    [unseen(2, 20s, :backward), unseen(3)],
  )
  pool = each(Pool.all)
  expect shown(deck.plan(monday, 1h, pool, 5, [backward(1), forward(2)])) == "1b 2f 3f*"
  expect shown(deck.plan(monday, 1h, pool, 0, [backward(1), forward(1), forward(2)])) == "1b 2f"
}

test "a star that's ignored or passed over doesn't keep out its other direction" {
  other =
    each(not_due(1, 2m, :backward), Card { ..ten_day(1, 6s, :backward), last_review: monday + 24h })
  deck = deck_of([due(1, 6s), other, due(2, 3s)])
  expect shown(deck.plan(monday, 60s, stars: [backward(1), backward(2)])) == "2f 1f"
  expect shown(deck.plan(monday, 60s, stars: [backward(1), forward(1)])) == "1f 2f"
}

test "she's behind if stars crowd out a due card that the whole budget could fit" {
  deck = deck_of([due(1, 10s), not_due(2, 6s)], [unseen(3, 2s)])
  (budget, expected) = each((18s, "2f 1f 3f*"), (15s, "2f"), (10s, "2f"), (9s, "2f 3f*"))
  expect shown(deck.plan(monday, budget, unseen_limit: 1, stars: [forward(2)])) == expected
}
