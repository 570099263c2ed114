// A learner comes back to her Spanish after two weeks away, with a minute to spare today and five
// on each day after that.

import flashcast { Answer, Card, Deck, Direction, Prompt, certain }
import random

const words: List<(Text, Text)> = [
  ("la llave", "key"),
  ("el puente", "bridge"),
  ("olvidar", "to forget"),
  ("la niebla", "fog"),
  ("el bolsillo", "pocket"),
  ("madrugar", "to get up early"),
  ("la huella", "footprint"),
  ("el tejado", "roof"),
]

const today = Moment.from_seconds(1_799_020_800)

// A real app would load these from its own records.
fn load_deck(word_count: Size) -> Deck {
  var deck = Deck.new(), rng = random.new(7)
  for id in 0..word_count {
    for direction in Direction.all {
      strength_days = 1 + rng.below(40)
      deck.put(Card {
        id,
        direction,
        difficulty: 1 + rng.below(10),
        strength: 24h * strength_days,
        last_review: today - 24h * (14 + rng.below(strength_days)),
        answer_time: 1s * (4 + rng.below(12)),
      })
    }
  }

  deck
}

fn question(prompt: Prompt) -> Str {
  (spanish, english) = words[prompt.id]
  match prompt.direction {
    :forward => spanish
    :backward => english
  }
}

fn study() {
  var deck = load_deck(words.size)
  session = deck.plan(today, 1m)
  Console.print(
    "A minute's session has {session.reviews.size} reviews, and should take {session.time}."
  )

  for review in session.reviews {
    before = deck.get(review.prompt) else panic("a review is of one of the deck's cards")
    percent = 100 * before.recall(today) / certain

    // A real app would ask her, and save the card that `record` returns.
    answer: Answer = if percent >= 75 { :good } else { :forgot }
    after = deck.record(review.prompt, answer, today)
    Console.print(
      "  {question(review.prompt).pad_end(16)} recall {percent}%, answered {answer}, due again in {after.strength / 1h} hours"
    )
  }
}

fn look_ahead() {
  deck = load_deck(150)
  Console.print("With {deck.size()} cards and five minutes a day:")
  for number, day in deck.forecast(today, 15, 5m) {
    Console.print(
      "  day {number.zero_pad(2)}: remembers {day.remembered}, reviews {day.reviews} of {day.due} due {"#".repeat(day.due / 8)}"
    )
  }
}

fn main() {
  study()
  look_ahead()
}
