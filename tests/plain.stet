// Sessions and forecasts as README.md describes them, by scoring and sorting the whole deck. The
// tests and bench/check.stet compare the package with these, so they use none of its fast code.

import flashcast { Card, Day, Deck, Pool, certain }

fn is_due(card: Card, now: Moment) -> Bool { card.last_review + card.strength <= now }

pub fn session(deck: Deck, now: Moment, budget: Duration, pool: Pool) -> List<Card> {
  cards = deck.cards()
  scores = deck.plain_estimates(now).score
  var order = List.filled_by(cards.size, at => at)
  order.sort_by_int(at => -Int(scores[at]))

  var left = budget, shown = Set<Int>(), chosen = List<Card>()
  for at in order {
    card = cards[at]
    is_wanted = is_due(card, now) or (pool is :all_cards and scores[at] > 0)
    if is_wanted and card.answer_time <= left and shown.add(card.id) {
      left -= card.answer_time
      chosen.push(card)
    }
  }

  chosen
}

pub fn forecast(take deck: Deck, now: Moment, days: Size, budget: Duration) -> List<Day> {
  var ahead = List<Day>(), owed = certain / 2
  for number in 0..days {
    start = now + 24h * number
    cards = deck.cards()
    due = cards.filter(card => is_due(card, start))
    chosen = session(deck, start, budget, :due_cards)
    ahead.push(Day {
      start,
      remembered: (cards.sum(card => Int(card.recall(start))) + certain / 2) / certain,
      due: due.size,
      due_time: 1ms * due.sum(card => card.answer_time.ms()),
      reviews: chosen.size,
      review_time: 1ms * chosen.sum(card => card.answer_time.ms()),
    })

    // The learner forgets a card each time that her chances of forgetting add up to a whole one.
    for card in chosen {
      owed += certain - card.recall(start)
      _ = deck.record(card.prompt(), if owed >= certain { :forgot } else { :good }, start)
      owed %= certain
    }
  }

  ahead
}
