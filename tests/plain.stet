// Sessions and forecasts as README.md describes them, by scoring and sorting the whole deck. The
// tests and bench/check.stet compare the package with these, so they use none of its fast code.

import flashcast { Card, Day, Deck, Pool, Prompt, Review, UnseenCard, certain }

fn is_due(card: Card, now: Moment) -> Bool { card.last_review + card.strength <= now }

pub fn session(
  deck: Deck,
  now: Moment,
  budget: Duration,
  pool: Pool,
  stars: [Prompt] = [],
) -> List<Card> {
  cards = deck.cards()
  scores = deck.plain_estimates(now).score
  var order = List.filled_by(cards.size, at => at)
  order.sort_by_int(at => -Int(scores[at]))

  var left = budget, shown = Set<Int>(), chosen = List<Card>()
  for card in stars.filter_map(star => deck.get(star)) {
    if card.last_review <= now and card.answer_time <= left and shown.add(card.id) {
      left -= card.answer_time
      chosen.push(card)
    }
  }

  for at in order {
    card = cards[at]
    is_wanted =
      is_due(card, now) or (pool is :all_cards and scores[at] > 0 and card.last_review <= now)
    if is_wanted and card.answer_time <= left and shown.add(card.id) {
      left -= card.answer_time
      chosen.push(card)
    }
  }

  chosen
}

// The unseen cards that follow these reviews.
pub fn introduced(
  deck: Deck,
  now: Moment,
  budget: Duration,
  reviews: [Card],
  limit: Int,
) -> List<UnseenCard> {
  var shown = Set.of(reviews.map(card => card.id))
  left_out = deck.cards().filter(card => is_due(card, now) and not shown.has(card.id))
  if left_out.any(card => card.answer_time <= budget) { return [] }

  var left = budget - 1ms * reviews.sum(card => card.answer_time.ms()), chosen = List<UnseenCard>()
  for card in deck.unseen_cards() {
    if chosen.size < limit and card.learning_time <= left and shown.add(card.id) {
      left -= card.learning_time
      chosen.push(card)
    }
  }

  chosen
}

// The cards that aren't due, and that share the time that this ordinary session leaves.
fn extra_reviews(deck: Deck, now: Moment, budget: Duration, ordinary: [Review]) -> List<Review> {
  cards = deck.cards()
  scores = deck.plain_estimates(now).score
  var order = List.filled_by(cards.size, at => at)
  order.sort_by_int(at => -Int(scores[at]))

  var left = budget - 1ms * ordinary.sum(review => review.answer_time.ms())
  var shown = Set.of(ordinary.map(review => review.prompt.id)), chosen = List<Review>()
  for at in order {
    card = cards[at]
    is_wanted = not is_due(card, now) and scores[at] > 0 and card.last_review <= now
    if is_wanted and card.answer_time <= left and shown.add(card.id) {
      left -= card.answer_time
      chosen.push(Review { prompt: card.prompt(), answer_time: card.answer_time })
    }
  }

  chosen
}

pub fn whole_session(
  deck: Deck,
  now: Moment,
  budget: Duration,
  pool: Pool,
  limit: Int,
  stars: [Prompt] = [],
) -> List<Review> {
  ordinary = reviews_and_showings(deck, now, budget, :due_cards, limit, stars)
  if pool is :due_cards { return ordinary }

  showings = ordinary.filter(review => review.is_first_showing)
  if showings.is_empty() {
    return reviews_and_showings(deck, now, budget, pool, limit, stars)
  }

  ordinary.filter(review => not review.is_first_showing)
    + extra_reviews(deck, now, budget, ordinary)
    + showings
}

fn reviews_and_showings(
  deck: Deck,
  now: Moment,
  budget: Duration,
  pool: Pool,
  limit: Int,
  stars: [Prompt],
) -> List<Review> {
  reviews = session(deck, now, budget, pool, stars)
  reviews.map(card => Review { prompt: card.prompt(), answer_time: card.answer_time })
    + introduced(deck, now, budget, reviews, limit).map(card => Review {
      prompt: card.prompt(),
      answer_time: card.learning_time,
      is_first_showing: true,
    })
}

pub fn forecast(
  take deck: Deck,
  now: Moment,
  days: Size,
  budget: Duration,
  limit: Int = 0,
) -> List<Day> {
  var ahead = List<Day>(), owed = certain / 2
  for number in 0..days {
    start = now + 24h * number
    cards = deck.cards()
    due = cards.filter(card => is_due(card, start))
    chosen = session(deck, start, budget, :due_cards)
    first_showings = introduced(deck, start, budget, chosen, limit)
    ahead.push(Day {
      start,
      remembered: (cards.sum(card => Int(card.recall(start))) + certain / 2) / certain,
      due: due.size,
      due_time: 1ms * due.sum(card => card.answer_time.ms()),
      reviews: chosen.size,
      review_time: 1ms * chosen.sum(card => card.answer_time.ms()),
      unseen: deck.unseen_cards().size,
      introduced: first_showings.size,
      learning_time: 1ms * first_showings.sum(card => card.learning_time.ms()),
    })

    // The learner forgets a card each time that her chances of forgetting add up to a whole one.
    for card in chosen {
      owed += certain - card.recall(start)
      _ = deck.record(card.prompt(), if owed >= certain { :forgot } else { :good }, start)
      owed %= certain
    }

    for card in first_showings { _ = deck.record(card.prompt(), :good, start) }
  }

  ahead
}
