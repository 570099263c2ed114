// What a learner is owed when she asks for a session, in terms of her cards. Only claims use this.

import ./card { Card, Prompt, UnseenCard }
import ./memory { Pool }
import ./session { Review, Session, has_id, showings_start, total_micros }

pub spec type Request {
  pub readonly cards: List<Card>,
  pub readonly scores: List<u32>,
  pub readonly now: Moment,
  pub readonly budget: Duration,
  pub readonly pool: Pool,
  pub readonly held: List<Review>,  // What the session has before any is chosen by score.
}
  // A `where` on a spec type would stop a development build for Wasm.
  claim @scores.size == @cards.size

pub spec fn Request.new(
  cards: [Card],
  scores: [u32],
  now: Moment,
  budget: Duration,
  pool: Pool,
  held: [Review],
) -> Request {
  require scores.size == cards.size

  Request { cards, scores, now, budget, pool, held }
}

// A review for each star in turn, if it's on a card that she can answer now, and that card fits and
// isn't there yet in either direction.
pub spec fn starred_reviews(
  cards: [Card],
  stars: [Prompt],
  now: Moment,
  budget: Duration,
) -> [Review] {
  claim every review in result { stars.has(review.prompt) }
  claim every review in result {
    any card in cards { card.prompt() == review.prompt and card.last_review <= now }
  }

  last = stars.last() else return []
  before = starred_reviews(cards, stars[..stars.size - 1], now, budget)
  card = cards.first_where(other => other.prompt() == last) else return before
  is_shown = card.last_review <= now
    and card.answer_time > 0s
    and total_micros(before) + card.answer_time.micros() <= budget.micros()
    and not has_id(before, last.id)
  if not is_shown { return before }
  before + [Review { prompt: last, answer_time: card.answer_time }]
}

pub spec fn Request.micros_left(self) -> Int { @budget.micros() - total_micros(@held) }

pub spec fn Request.is_in_pool(self, at: Int) -> Bool {
  0 <= at < @cards.size
    and @cards[at].last_review <= @now
    and (@cards[at].is_due(@now) or (@pool is :all_cards and @scores[at] > 0))
}

// The card fits in the time that the held reviews and these leave, and none of them is of either
// direction of it.
pub spec fn Request.could_add(self, reviews: [Review], at: Int) -> Bool {
  @is_in_pool(at)
    and total_micros(reviews) + @cards[at].answer_time.micros() <= @micros_left()
    and not has_id(@held, @cards[at].id)
    and not has_id(reviews, @cards[at].id)
}

pub spec fn Request.ranks_before(self, a: Int, b: Int) -> Bool {
  0 <= a < @cards.size
    and 0 <= b < @cards.size
    and (@scores[a] > @scores[b] or (@scores[a] == @scores[b] and a < b))
}

pub spec fn Request.is_review_of(self, review: Review, at: Int) -> Bool {
  0 <= at < @cards.size
    and review.prompt == @cards[at].prompt()
    and review.answer_time == @cards[at].answer_time
    and not review.is_first_showing
}

pub spec fn Request.is_best_next(self, reviews: [Review], at: Int) -> Bool {
  @could_add(reviews, at) and every other in 0..@cards.size {
    not (@could_add(reviews, other) and @ranks_before(other, at))
  }
}

// Each review is of the best card that could be added to those before it.
pub spec fn Request.is_best_first(self, reviews: [Review]) -> Bool {
  every count, review in reviews {
    any at in 0..@cards.size {
      @is_review_of(review, at) and @is_best_next(reviews[..count], at)
    }
  }
}

pub spec fn Request.is_full(self, reviews: [Review]) -> Bool {
  every at in 0..@cards.size { not @could_add(reviews, at) }
}

// After the held reviews, it takes the best card that it can each time, and only stops when it
// can take no more.
pub spec fn Request.is_met_by(self, reviews: [Review]) -> Bool {
  count = @held.size
  count <= reviews.size
    and reviews[..count] == @held
    and @is_best_first(reviews[count..])
    and @is_full(reviews[count..])
}

pub spec fn Request.is_in_order(self, reviews: [Review]) -> Bool {
  every j in 1..reviews.size {
    every a in 0..@cards.size {
      every b in 0..@cards.size {
        if @is_review_of(reviews[j - 1], a) and @is_review_of(reviews[j], b) { @ranks_before(a, b) }
      }
    }
  }
}

// These reviews have neither direction of a due card that's no longer than the whole budget.
pub spec fn Request.is_behind(self, reviews: [Review]) -> Bool {
  any card in @cards {
    card.is_due(@now) and card.answer_time <= @budget and not has_id(reviews, card.id)
  }
}

// The reviews, and then each card of the line that fits and whose other direction isn't there yet.
pub spec fn with_showings(
  reviews: [Review],
  line: [UnseenCard],
  budget: Duration,
  limit: Int,
) -> [Review] {
  claim reviews.size <= result.size and result[..reviews.size] == reviews

  last = line.last() else return reviews
  before = with_showings(reviews, line[..line.size - 1], budget, limit)
  is_shown = before.size - reviews.size < limit
    and last.learning_time > 0s
    and total_micros(before) + last.learning_time.micros() <= budget.micros()
    and not has_id(before, last.id)
  if not is_shown { return before }
  before
    + [Review { prompt: last.prompt(), answer_time: last.learning_time, is_first_showing: true }]
}

// A session that draws on one pool. It has the held reviews, then the pool's best, and then cards
// from the line unless she's behind.
pub spec fn Request.is_session_from_pool(
  self,
  planned: Session,
  line: [UnseenCard],
  limit: Int,
) -> Bool {
  reviews = planned.studied()
  @is_met_by(reviews)
    and @is_in_order(reviews[@held.size..])
    and planned.reviews
      == if @is_behind(reviews) { reviews } else { with_showings(reviews, line, @budget, limit) }
}

// A practice session that holds a whole ordinary one. Its other reviews are the pool's best, and go
// just before the first showings.
pub spec fn Request.is_session_with_extras(self, planned: Session) -> Bool {
  if planned.reviews.size < @held.size { return false }
  (reviews, showings) = (@held[..showings_start(@held)], @held[showings_start(@held)..])
  extras = planned.reviews[reviews.size..planned.reviews.size - showings.size]
  planned.reviews == reviews + extras + showings
    and @is_best_first(extras)
    and @is_full(extras)
    and @is_in_order(extras)
}

pub spec fn Request.has_no_repeats(self) -> Bool {
  every a, one in @cards {
    every b, other in @cards { a == b or one.prompt() != other.prompt() }
  }
}

// A card that could be added later could have been added earlier.
pub proof fn best_first_is_in_order(request: Request, reviews: [Review]) {
  require request.has_no_repeats(), request.is_best_first(reviews)

  claim request.is_in_order(reviews)
}

// Two lists of reviews that start alike, and both follow the rule, go on alike.
pub proof fn one_session_is_best(request: Request, a: [Review], b: [Review], count: Int) {
  require request.is_best_first(a), request.is_full(a), request.is_best_first(b), request.is_full(b)
  require 0 <= count <= min(a.size, b.size), a[..count] == b[..count]

  claim a == b
  decreases a.size - count

  if count < min(a.size, b.size) {
    prove a[count] == b[count]
    one_session_is_best(request, a, b, count + 1)
  }
}

pub proof fn one_session_meets(request: Request, a: [Review], b: [Review]) {
  require request.is_met_by(a), request.is_met_by(b)

  claim a == b

  one_session_is_best(request, a[request.held.size..], b[request.held.size..], 0)
}

// Once a star has had its turn, its card can't be added any more.
pub proof fn star_has_its_turn(
  cards: [Card],
  stars: [Prompt],
  now: Moment,
  budget: Duration,
  place: Int,
  card: Card,
) {
  require 0 <= place < stars.size, card.last_review <= now, card.answer_time > 0s
  require cards.first_where(other => other.prompt() == stars[place]) == card

  spec all = starred_reviews(cards, stars, now, budget)

  claim has_id(all, card.id) or total_micros(all) + card.answer_time.micros() > budget.micros()
  claim every at, review in all {
    if review.prompt == stars[place] {
      every before in 0..at { stars[..place].has(all[before].prompt) }
    }
  }

  if place < stars.size - 1 {
    star_has_its_turn(cards, stars[..stars.size - 1], now, budget, place, card)
  }
}

// Once the limit is reached, the rest of the line makes no difference.
pub proof fn limit_ends_showings(
  reviews: [Review],
  line: [UnseenCard],
  count: Int,
  budget: Duration,
  limit: Int,
) {
  require 0 <= count <= line.size

  spec so_far = with_showings(reviews, line[..count], budget, limit)

  claim if so_far.size - reviews.size >= limit {
    with_showings(reviews, line, budget, limit) == so_far
  }

  if count < line.size {
    limit_ends_showings(reviews, line[..line.size - 1], count, budget, limit)
  }
}

pub proof fn showings_only_follow(
  reviews: [Review],
  line: [UnseenCard],
  budget: Duration,
  limit: Int,
) {
  require every review in reviews { not review.is_first_showing }

  spec all = with_showings(reviews, line, budget, limit)

  claim all.filter(review => not review.is_first_showing) == reviews
  claim all.count(review => review.is_first_showing) == all.size - reviews.size
    and all.size - reviews.size <= max(limit, 0)
  claim every review in all {
    if review.is_first_showing {
      any card in line {
        review.prompt == card.prompt() and review.answer_time == card.learning_time
      }
    } else {
      reviews.has(review)
    }
  }

  if line.size > 0 {
    showings_only_follow(reviews, line[..line.size - 1], budget, limit)
  }
}
