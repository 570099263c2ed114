// Which studied cards a session reviews, with no stars or unseen cards.

import flashcast { Card, Deck, Direction, Pool, Prompt, Session, certain }
import random
import ./compare { expect_plain_sessions }
import ./decks { after_a_break, deck_of, due, monday, shown, study, ten_day }

fn ids(session: Session) -> List<Int> { session.reviews.map(review => review.prompt.id) }

test "of cards that are otherwise alike, the quicker come first" {
  deck = deck_of([ten_day(1, 9s), ten_day(2, 3s), ten_day(3, 6s)])
  expect ids(deck.plan(monday, 18s)) == [2, 3, 1]
  expect ids(deck.plan(monday, 18s - 1us)) == [2, 3]
  expect deck.plan(monday, 1m).time == 18s and deck.plan(monday, 1m).time_left() == 42s
}

test "a card that doesn't fit makes way for a less helpful one that does" {
  urgent = Card { ..ten_day(1, 7s), last_review: monday - 24h * 90 }
  deck = deck_of([ten_day(2, 6s), urgent])
  expect ids(deck.plan(monday, 7s)) == [1] and ids(deck.plan(monday, 6s)) == [2]
}

test "only the more helpful direction of a card is shown" {
  deck = deck_of([ten_day(1), ten_day(1, 3s, :backward)])
  expect deck.plan(monday, 1h).reviews.map(review => review.prompt)
    == [Prompt { id: 1, direction: :backward }]
}

test "ties go to the card that's earlier in the deck" {
  expect ids(deck_of([ten_day(3), ten_day(1), ten_day(2)]).plan(monday, 12s)) == [3, 1]
}

test "removing a card changes who wins a tie, and putting one again doesn't" {
  var deck = deck_of([due(1, 6s), due(2, 6s), due(3, 6s), due(4, 6s)])
  _ = deck.remove(Prompt { id: 1 })
  expect shown(deck.plan(monday, 12s)) == "4f 2f"
  deck.put(due(2, 6s))
  expect shown(deck.plan(monday, 12s)) == "4f 2f"
}

test "a card of under a second is scored as if it took one, but is charged its real time" {
  deck = deck_of([due(1, 1s), due(2, 500ms), due(3, 250ms)])
  expect deck.estimates(monday).score == [960_780, 960_780, 960_780]

  (budget, expected) = each((1750ms, "1f 2f 3f"), (1250ms, "1f 3f"), (750ms, "2f 3f"))
  session = deck.plan(monday, budget)
  expect shown(session) == expected and session.time == budget
}

test "the best card per minute can shut out a slower one that would help more in all" {
  deck = deck_of([ten_day(1, 5s), due(2, 12s)])
  expect deck.estimates(monday).score == [116_592, 80_065]
  expect shown(deck.plan(monday, 12s)) == "1f" and shown(deck.plan(monday, 17s)) == "1f 2f"
}

test "once a card is answered, its other direction can be in the very next session" {
  var deck = deck_of([due(1, 6s), due(1, 10s, :backward)])
  expect shown(deck.plan(monday, 60s)) == "1f"
  _ = deck.record(Prompt { id: 1 }, :good, monday)
  expect shown(deck.plan(monday, 60s)) == "1b"
}

test "cards that aren't due are only shown on request, and never if they were just answered" {
  early = Card { ..ten_day(2), last_review: monday - 240h + 1m }
  deck = deck_of([ten_day(1), early, Card { ..ten_day(3), last_review: monday }])
  expect ids(deck.plan(monday, 1h)) == [1]
  expect ids(deck.plan(monday, 1h, :all_cards)).sorted() == [1, 2]
}

test "no cards or no time gives an empty session, and less than no time is refused" {
  expect Deck.new().plan(monday, 1h).reviews.is_empty()
  expect deck_of([ten_day(1)]).plan(monday, 0s).reviews.is_empty()
  expect deck_of([ten_day(1)]).plan(monday, -1us) fails :negative_budget(-1us)
}

test "a budget of thousands of years is as good as any other" {
  expect ids(deck_of([ten_day(1), ten_day(2)]).plan(monday, 24h * 365 * 30_000)) == [1, 2]
}

test "fractions of a millisecond can't add up to an overrun" {
  deck = deck_of(List.filled_by(10, id => ten_day(id, 1s + 1us)))
  expect deck.plan(monday, 10s).reviews.size == 9
}

// There are few ids and few values, so that both directions and ties are common.
type Few = Int where 0 <= it < 6
data SmallCard { id: Few, direction: Direction, strength: Few, age: Few, seconds: Few }

test "small decks of studied cards get the plain sessions" (cards: List<SmallCard>, seconds: u8) {
  deck = deck_of(cards.map(card => Card {
    ..ten_day(card.id, 1s + 1s * card.seconds, card.direction),
    strength: 24h + 24h * card.strength,
    last_review: monday + 24h - 48h * card.age,
  }))

  expect_plain_sessions(deck, monday, 1s * (seconds % 32))
}

test "large decks of studied cards get the plain sessions" {
  var rng = random.new(each(1, 2))
  deck = deck_of(List.filled_by(5000, n => Card {
    id: n / 2,
    direction: Direction.all[n % 2],
    difficulty: 1 + rng.below(10),
    strength: 1h * (1 + rng.below(1000)),
    last_review: monday - 1h * rng.below(2000),
    answer_time: 1ms * (1 + rng.below(30_000)),
  }))

  expect_plain_sessions(deck, monday, each(1s, 20m, 2h, 24h))
}

test "a session is still filled when it takes many batches" {
  deck = deck_of(List.filled_by(2000, n => ten_day(n / 2, 1ms * (1 + n % 7), Direction.all[n % 2])))

  expect_plain_sessions(deck, monday, each(1ms, 999ms, 2s, 5s))
}

test "a due card is shown even if its score is tiny" {
  slow = Card { ..ten_day(1), strength: 1m, last_review: Moment.epoch(), answer_time: 1h }
  expect ids(deck_of([slow]).plan(monday, 1h)) == [1]
}

// What study apps usually do with a backlog.
fn most_overdue_first(deck: Deck, now: Moment, budget: Duration) -> List<Prompt> {
  var left = budget, prompts = List<Prompt>()
  for card in deck.cards().sorted_by(card => card.last_review + card.strength) {
    if card.last_review + card.strength <= now and card.answer_time <= left {
      left -= card.answer_time
      prompts.push(card.prompt())
    }
  }

  prompts
}

fn remembered(deck: Deck, now: Moment) -> Int {
  deck.estimates(now).recall.sum(chance => Int(chance)) / certain
}

test "after two weeks of short sessions, she remembers more than by most overdue first" {
  var rng = random.new(each(1, 2))
  var ours = after_a_break(edit rng)
  var usual = copy ours
  for day in 0..14 {
    now = monday + 24h * day
    study(edit ours, ours.plan(now, 5m).reviews.map(review => review.prompt), now, edit rng)
    study(edit usual, most_overdue_first(usual, now, 5m), now, edit rng)
  }

  later = monday + 24h * each(14, 44, 180)
  expect remembered(ours, later) > remembered(usual, later) + 20
}

// The last card's score is far below any of the others', so it isn't on the first shortlist.
test "a session's last seconds go to a card that barely helps" {
  barely = Card { ..ten_day(-1, 3s), last_review: monday - 1h }
  deck = deck_of(List.filled_by(3000, id => ten_day(id, 4s + 1ms * id)) + [barely])
  expect ids(deck.plan(monday, 11s + 1ms, :all_cards)) == [0, 1, -1]
}

// The shortlist has only the weak cards, and none of those fits.
test "a session too short for any of the best cards goes to a due one that fits" {
  weak = List.filled_by(100, n => Card {
    ..ten_day(n + 1, 6s + 1s * (n / 20)),
    strength: 24h * 3,
    last_review: monday - 24h * 14,
  })

  strong = Card { ..ten_day(101, 5s), strength: 24h * 300, last_review: monday - 24h * 301 }
  deck = deck_of(weak + [strong])
  expect ids(deck.plan(monday, 5s, each(Pool.all))) == [101]
  expect deck.forecast(monday, 2, 5s).map(day => day.review_time) == [5s, 0s]

  // With more time, the same happens wherever the weak cards leave five seconds over.
  for seconds in 0..=60 { expect_plain_sessions(deck, monday, 1s * seconds) }
}
