// Proved rules about the deck that compare two calls, or that follow from one call's claims.

part of flashcast

pub proof fn estimated_recall_never_rises(deck: Deck, earlier: Moment, later: Moment) {
  require earlier <= later

  claim if deck.estimates(earlier) returns before and deck.estimates(later) returns after {
    every at in 0..deck.size() { after.recall[at] <= before.recall[at] }
  }
}

// A practice session is its ordinary session with extra reviews, if that has a first showing.
// Otherwise it follows the ordinary rule, with all her cards as its pool.
pub proof fn practice_builds_on_the_ordinary_session(
  deck: Deck,
  now: Moment,
  budget: Duration,
  limit: Int,
  stars: [Prompt],
) {
  claim if deck.plan(now, budget, :due_cards, limit, stars) returns ordinary
      and deck.plan(now, budget, :all_cards, limit, stars) returns practice {
    scores = deck.plain_estimates(now).score
    if ordinary.has_first_showing() {
      asked = Request.new(deck.cards(), scores, now, budget, :all_cards, ordinary.reviews)
      asked.is_session_with_extras(practice)
    } else {
      starred = starred_reviews(deck.cards(), stars, now, budget)
      asked = Request.new(deck.cards(), scores, now, budget, :all_cards, starred)
      asked.is_session_from_pool(practice, deck.unseen_cards(), limit)
    }
  }
}

// The reviews are the same whatever is waiting in line, and whatever the limit, unless it's a
// practice session whose ordinary one has a first showing.
pub proof fn unseen_cards_cost_no_review(
  deck: Deck,
  other: Deck,
  now: Moment,
  budget: Duration,
  pool: Pool,
  limit: Int,
  stars: [Prompt],
) {
  require identical(deck.prompts, other.prompts), identical(deck.memories, other.memories)

  claim if deck.plan(now, budget, pool, limit, stars) returns planned
      and other.plan(now, budget, pool, 0, stars) returns plain
      and deck.plan(now, budget, :due_cards, limit, stars) returns ordinary
      and (pool is :due_cards or not ordinary.has_first_showing()) {
    planned.studied() == plain.reviews
  }

  if deck.plan(now, budget, pool, limit, stars) returns planned
      and other.plan(now, budget, pool, 0, stars) returns plain
      and deck.plan(now, budget, :due_cards, limit, stars) returns ordinary
      and (pool is :due_cards or not ordinary.has_first_showing()) {
    starred = starred_reviews(deck.cards(), stars, now, budget)
    asked = Request.new(deck.cards(), deck.plain_estimates(now).score, now, budget, pool, starred)
    requests.one_session_meets(asked, planned.studied(), plain.studied())
  }
}

// Asking for cards that aren't due leaves her with the first showings that she'd have had.
pub proof fn practice_costs_no_first_showing(
  deck: Deck,
  now: Moment,
  budget: Duration,
  limit: Int,
  stars: [Prompt],
) {
  claim if deck.plan(now, budget, :due_cards, limit, stars) returns ordinary
      and deck.plan(now, budget, :all_cards, limit, stars) returns practice {
    every review in ordinary.reviews {
      if review.is_first_showing { practice.reviews.has(review) }
    }
  }
}

// A starred card that she can answer isn't left out with time to spare for it, and only cards that
// she starred earlier come before it.
pub proof fn stars_come_first(
  deck: Deck,
  now: Moment,
  budget: Duration,
  pool: Pool,
  limit: Int,
  stars: [Prompt],
  place: Size,
) {
  require place < stars.size

  claim if deck.plan(now, budget, pool, limit, stars) returns planned
      and deck.get(stars[place]) is some(found)
      and found.last_review <= now {
    (found.answer_time > planned.time_left() or has_id(planned.studied(), found.id))
      and every at, review in planned.reviews {
        if review.prompt == stars[place] {
          every before in 0..at { stars[..place].has(planned.reviews[before].prompt) }
        }
      }
  }

  if deck.plan(now, budget, pool, limit, stars) returns planned
      and deck.get(stars[place]) is some(found)
      and found.last_review <= now {
    starred = starred_reviews(deck.cards(), stars, now, budget)
    requests.star_has_its_turn(deck.cards(), stars, now, budget, place, found)

    // If the card could come after the starred reviews, its star wouldn't have been passed over.
    session.later_reviews_fit_earlier(planned, starred.size)
    prove every at, review in planned.reviews {
      if review.prompt == stars[place] { at < starred.size }
    }
  }
}
