// Decks and a learner for the other tests.

import flashcast { Answer, Card, Deck, Direction, Prompt, Session, UnseenCard, certain }
import random

pub const monday = Moment.from_seconds(1_799_020_800)

// A card of 10 days that falls due on Monday.
pub fn ten_day(id: Int, answer_time: Duration = 6s, direction: Direction = :forward) -> Card {
  Card { id, direction, difficulty: 5, strength: 240h, last_review: monday - 240h, answer_time }
}

// A card of 3 days that's long overdue on Monday.
pub fn due(id: Int, answer_time: Duration, direction: Direction = :forward) -> Card {
  Card { ..ten_day(id, answer_time, direction), strength: 24h * 3, last_review: monday - 24h * 14 }
}

// A card of 10 days that's halfway to being due on Monday.
pub fn not_due(id: Int, answer_time: Duration, direction: Direction = :forward) -> Card {
  Card { ..ten_day(id, answer_time, direction), last_review: monday - 24h * 5 }
}

pub fn unseen(
  id: Int,
  learning_time: Duration = 20s,
  direction: Direction = :forward,
) -> UnseenCard {
  UnseenCard { id, direction, difficulty: 5, answer_time: 5s, learning_time }
}

// "1f" is id 1 forward, and "*" marks a first showing.
pub fn shown(session: Session) -> Text {
  session.reviews
    .map(review => {
      side = if review.prompt.direction is :forward { "f" } else { "b" }
      "{review.prompt.id}{side}{if review.is_first_showing { "*" } else { "" }}"
    })
    .join(" ")
}

pub fn deck_of(cards: [Card], line: [UnseenCard] = []) -> Deck {
  var deck = Deck.new()
  for card in cards { deck.put(card) }
  for card in line { deck.add_unseen(card) }
  deck
}

// The course in README.md.
pub fn long_course() -> Deck { deck_of([], List.filled_by(3000, id => unseen(id))) }

pub fn after_a_break(edit rng: random.Rng) -> Deck {
  deck_of(List.filled_by(2000, n => Card {
    id: n / 2,
    direction: Direction.all[n % 2],
    difficulty: 1 + rng.below(10),
    strength: 1h * (12 + rng.below(600)),
    last_review: monday - 24h * 14 - 1h * rng.below(240),
    answer_time: 1ms * (2000 + rng.below(10_000)),
  }))
}

// Answers the prompts as a learner would who forgets at random, as often as the curve says.
pub fn study(edit deck: Deck, prompts: [Prompt], now: Moment, edit rng: random.Rng) {
  for prompt in prompts {
    card = deck.get(prompt) else panic("a prompt is one of the deck's")
    answer: Answer = if rng.below(certain) < card.recall(now) { :good } else { :forgot }
    _ = deck.record(prompt, answer, now)
  }
}
