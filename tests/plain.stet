// Sessions and forecasts as README.md describes them, by scoring and sorting the whole deck. The
// tests and bench/check.stet compare the package with these, so they use none of its fast code.

import flashcast { Card, Day, Deck, Pool, Prompt, Review, UnseenCard, certain }

fn is_due(card: Card, now: Moment) -> Bool { card.last_review + card.strength <= now }

// A practice session may have such a card, though an ordinary one wouldn't.
fn is_extra(card: Card, score: u32, now: Moment) -> Bool {
  not is_due(card, now) and score > 0 and card.last_review <= now
}

fn review_of(card: Card) -> Review {
  Review { prompt: card.prompt(), answer_time: card.answer_time }
}

fn time_for(reviews: [Review]) -> Duration { 1ms * reviews.sum(review => review.answer_time.ms()) }

// A review of each card that's wanted, from the highest score down.
fn by_score(deck: Deck, now: Moment, is_wanted: fn(Card, u32) -> Bool) -> List<Review> {
  cards = deck.cards()
  scores = deck.plain_estimates(now).score
  var order = List.filled_by(cards.size, at => at).filter(at => is_wanted(cards[at], scores[at]))
  order.sort_by_int(at => -Int(scores[at]))
  order.map(at => review_of(cards[at]))
}

// Takes each offered review in turn, if it fits after the held ones and doesn't repeat a card.
fn fill(held: [Review], offered: [Review], budget: Duration) -> List<Review> {
  var left = budget - time_for(held)
  var shown = Set.of(held.map(review => review.prompt.id)), chosen = List<Review>()
  for review in offered {
    if review.answer_time <= left and shown.add(review.prompt.id) {
      left -= review.answer_time
      chosen.push(review)
    }
  }

  chosen
}

// The reviews of a session that draws on one pool, and then its first showings.
fn from_pool(
  deck: Deck,
  now: Moment,
  budget: Duration,
  pool: Pool,
  limit: Int,
  stars: [Prompt],
) -> (List<Review>, List<Review>) {
  starred = stars.filter_map(star => deck.get(star)).filter(card => card.last_review <= now)
  best = by_score(deck, now, (card, score) => {
    is_due(card, now) or (pool is :all_cards and is_extra(card, score, now))
  })

  reviews = fill([], starred.map(review_of) + best, budget)
  (reviews, first_showings(deck, now, budget, reviews, limit))
}

fn first_showings(
  deck: Deck,
  now: Moment,
  budget: Duration,
  reviews: [Review],
  limit: Int,
) -> List<Review> {
  shown = Set.of(reviews.map(review => review.prompt.id))
  left_out = deck.cards().filter(card => is_due(card, now) and not shown.has(card.id))
  if left_out.any(card => card.answer_time <= budget) { return [] }

  line = deck.unseen_cards().map(card => Review {
    prompt: card.prompt(),
    answer_time: card.learning_time,
    is_first_showing: true,
  })

  fitting = fill(reviews, line, budget)
  fitting[..limit.clamp(0, fitting.size)]
}

pub fn session(
  deck: Deck,
  now: Moment,
  budget: Duration,
  pool: Pool,
  limit: Int,
  stars: [Prompt],
) -> List<Review> {
  (reviews, showings) = from_pool(deck, now, budget, :due_cards, limit, stars)
  if pool is :due_cards { return reviews + showings }

  if showings.is_empty() {
    (practice_reviews, practice_showings) = from_pool(deck, now, budget, pool, limit, stars)
    return practice_reviews + practice_showings
  }

  extra = by_score(deck, now, (card, score) => is_extra(card, score, now))
  reviews + fill(reviews + showings, extra, budget) + showings
}

pub fn forecast(
  take deck: Deck,
  now: Moment,
  days: Size,
  budget: Duration,
  limit: Int = 0,
) -> List<Day> {
  var ahead = List<Day>(), owed = certain / 2
  for number in 0..days {
    start = now + 24h * number
    cards = deck.cards()
    due = cards.filter(card => is_due(card, start))
    (reviews, showings) = from_pool(deck, start, budget, :due_cards, limit, [])
    ahead.push(Day {
      start,
      remembered: (cards.sum(card => Int(card.recall(start))) + certain / 2) / certain,
      due: due.size,
      due_time: 1ms * due.sum(card => card.answer_time.ms()),
      reviews: reviews.size,
      review_time: time_for(reviews),
      unseen: deck.unseen_cards().size,
      introduced: showings.size,
      learning_time: time_for(showings),
    })

    // The learner forgets a card each time that her chances of forgetting add up to a whole one.
    for card in reviews.filter_map(review => deck.get(review.prompt)) {
      owed += certain - card.recall(start)
      _ = deck.record(card.prompt(), if owed >= certain { :forgot } else { :good }, start)
      owed %= certain
    }

    for showing in showings { _ = deck.record(showing.prompt, :good, start) }
  }

  ahead
}
