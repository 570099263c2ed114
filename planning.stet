// The steps of `Deck.plan`.

part of flashcast

// Cards that aren't due could take all her time, and stop her course. So if her ordinary session
// has a first showing, they only get the time that it leaves.
fn Deck.plan_practice(
  self,
  now: Moment,
  budget: Duration,
  unseen_limit: Int,
  stars: [Prompt],
) -> Session fails Problem {
  if min(unseen_limit, @line.size()) > 0 {
    var planned = @plan_from_pool(now, budget, :due_cards, unseen_limit, stars)
    if planned.reviews.any(review => review.is_first_showing) {
      extras = @best_reviews(planned, now, :all_cards)
      session.add_reviews(edit planned, extras)
      return planned
    }
  }

  @plan_from_pool(now, budget, :all_cards, unseen_limit, stars)
}

// Her starred cards, then the pool's best, and then unseen cards in the time that's left.
fn Deck.plan_from_pool(
  self,
  now: Moment,
  budget: Duration,
  pool: Pool,
  unseen_limit: Int,
  stars: [Prompt],
) -> Session fails Problem {
  claim succeeds == (budget >= 0s and is_in_range(now))
  claim if succeeds {
    result.budget == budget and every review in result.reviews {
      @has_card_for(review) and @accepts_answer(review.prompt, now)
    }
  }

  claim if succeeds {
    starred = starred_reviews(@cards(), stars, now, budget)
    asked = Request.new(@cards(), @plain_estimates(now).score, now, budget, pool, starred)
    asked.is_session_from_pool(result, @unseen_cards(), unseen_limit)
  }

  claim if succeeds {
    start = result.studied().size
    result.reviews.size - start <= max(unseen_limit, 0)
      and every at, review in result.reviews { review.is_first_showing == (at >= start) }
  }

  minute = to_minute(now)
  var planned = @open_session(stars, now, to_budget(budget))
  best = @best_reviews(planned, now, pool)
  session.add_reviews(edit planned, best)
  proof requests.showings_only_follow(planned.reviews, @unseen_cards(), budget, unseen_limit)
  showings.introduce(edit planned, @line, unseen_limit, @prompts, @memories.sheet(), minute)
  planned
}

// The pool's best reviews for the time that the session leaves.
fn Deck.best_reviews(self, planned: Session, now: Moment, pool: Pool) -> List<Review>
    fails Problem {
  claim succeeds == is_in_range(now)
  claim if succeeds {
    scores = @plain_estimates(now).score
    asked = Request.new(@cards(), scores, now, planned.budget, pool, planned.reviews)
    asked.is_best_first(result) and asked.is_full(result) and asked.is_in_order(result)
  }

  claim if succeeds {
    planned.has_room_for(result) and every review in result {
      not review.is_first_showing and @has_card_for(review) and @accepts_answer(review.prompt, now)
    }
  }

  minute = to_minute(now)
  spec scores = vector.plain_estimates(@memories, minute).score
  spec request = Request.new(@cards(), scores, now, planned.budget, pool, planned.reviews)
  best =
    planner.best_reviews(planned, @prompts, @memories.sheet(), minute, pool, proof_only(request))
  proof requests.best_first_is_in_order(request, best)
  best
}

fn Deck.open_session(self, stars: [Prompt], now: Moment, budget: Budget) -> Session {
  claim result.budget == budget and result.reviews == starred_reviews(@cards(), stars, now, budget)
  claim every review in result.reviews { planner.is_in_deck(review, @prompts, @memories.sheet()) }

  var planned = session.empty(budget)
  for star in stars {
    if @get(star) is some(found) and found.last_review <= now {
      session.offer(edit planned, Review { prompt: star, answer_time: found.answer_time })
    }
  }

  planned
}
