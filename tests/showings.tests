// Which unseen cards a session introduces.

import flashcast { Card, Deck, Pool }
import ./decks { deck_of, due, monday, shown, unseen }

fn mixed_deck() -> Deck {
  deck_of(
    [due(1, 6s)],
    [
      unseen(1, 20s, :backward),
      unseen(2),
      unseen(2, 20s, :backward),
      unseen(3, 40s),
      unseen(4),
      unseen(5, 10s),
    ],
  )
}

test "unseen cards follow the reviews, and one that's passed over uses none of the limit" {
  session = mixed_deck().plan(monday, each(60s, 56s), unseen_limit: each(Size(10), 3))
  expect shown(session) == "1f 2f* 4f* 5f*" and session.time == 56s
  expect session.reviews.map(review => review.answer_time) == [6s, 20s, 20s, 10s]
}

test "first showings stop at the budget and at the limit, which is 0 unless it's given" {
  deck = mixed_deck()
  short = deck.plan(monday, each(56s - 1ms, 56s - 1us), unseen_limit: 10)
  expect shown(short) == "1f 2f* 4f*" and short.time == 46s
  expect shown(deck.plan(monday, 60s, unseen_limit: 1)) == "1f 2f*"
  expect shown(deck.plan(monday, 60s)) == "1f"
  expect deck.unseen_cards() == mixed_deck().unseen_cards() and deck.cards() == [due(1, 6s)]
}

test "nothing is introduced while she's behind, unless no session could fit the card" {
  deck = deck_of([due(1, 6s), due(2, 10s)], [unseen(3, 2s)])
  (budget, expected) = each(
    (18s, "1f 2f 3f*"),
    (16s, "1f 2f"),
    (15s, "1f"),
    (10s, "1f"),
    (10s - 1us, "1f 3f*"),
    (9s, "1f 3f*"),
  )
  expect shown(deck.plan(monday, budget, unseen_limit: 5)) == expected
}

test "a due card whose other direction is in the session doesn't put her behind" {
  deck = deck_of([due(1, 6s), due(1, 10s, :backward)], [unseen(3, 2s)])
  session = deck.plan(monday, 15s, unseen_limit: 5)
  expect shown(session) == "1f 3f*" and session.time == 8s
}

// The slow card scores far too little to be on a shortlist.
test "she's behind even if the card that's left out is the deck's worst" {
  slow = Card { ..due(-1, 10m), strength: 24h * 300, last_review: monday - 24h * 300 }
  deck = deck_of(List.filled_by(100, id => due(id, 1s)) + [slow], [unseen(-2, 1s)])
  expect deck.plan(monday, 10m, unseen_limit: 1).reviews.size == 100
  expect shown(deck.plan(monday, 10m - 1us, unseen_limit: 1)).ends_with(" 99f -2f*")
}

// What an app passes as it follows README.md's advice.
fn left_of_daily_limit(done: Int) -> Int { 25 - done }

test "once she has gone over her daily limit, nothing is introduced" {
  deck = deck_of([due(1, 6s)], [unseen(2)])
  limit = left_of_daily_limit(each(25, 26))
  expect shown(deck.plan(monday, 60s, each(Pool.all), limit)) == "1f"

  days = deck.forecast(monday, 2, 60s, limit)
  expect days == deck.forecast(monday, 2, 60s, 0)
  expect days.map(day => (day.unseen, day.introduced)) == [(1, 0), (1, 0)]
}

test "a card that's longer than every budget is never shown, and holds up no other" {
  deck = deck_of([due(1, 2m)], [unseen(2, 2m), unseen(3, 20s)])
  expect shown(deck.plan(monday, 60s, unseen_limit: 1)) == "3f*"

  days = deck.forecast(monday, 3, 60s, 1)
  expect days.map(day => (day.due, day.reviews)) == [(1, 0), (1, 0), (2, 1)]
  expect days.map(day => (day.unseen, day.introduced)) == [(2, 1), (1, 0), (1, 0)]
}
