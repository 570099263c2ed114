// Decks for the other tests.

import flashcast { Card, Deck, Direction }

pub const monday = Moment.from_seconds(1_799_020_800)

// A ten-day card that falls due on Monday.
pub fn sample(id: Int, direction: Direction = :forward) -> Card {
  Card { id, direction, difficulty: 5, strength: 240h, last_review: monday - 240h, answer_time: 6s }
}

pub fn deck_of(cards: [Card]) -> Deck {
  var deck = Deck.new()
  for card in cards { deck.put(card) }
  deck
}
