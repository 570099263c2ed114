// The steps of `Deck.plan`.

part of flashcast

// A session in which the whole pool competes by score, and unseen cards get the time that's left.
fn Deck.plan_by_score(
  self,
  now: Moment,
  budget: Duration,
  pool: Pool,
  unseen_limit: Int,
  stars: [Prompt],
) -> Session fails Problem {
  claim succeeds == (budget >= 0s and is_in_range(now))
  claim if succeeds {
    result.budget == budget and every review in result.reviews {
      @has_card_for(review) and @accepts_answer(review.prompt, now)
    }
  }

  // The starred cards come first, then the best of the other studied ones, and then the unseen.
  claim if succeeds {
    starred = starred_reviews(@cards(), stars, now, budget)
    asked = Request.new(@cards(), @plain_estimates(now).score, now, budget, pool, starred)
    reviews = result.studied()
    asked.is_met_by(reviews)
      and asked.is_in_order(reviews[starred.size..])
      and result.reviews
        == if asked.is_behind(reviews) {
          reviews
        } else {
          with_showings(reviews, @unseen_cards(), budget, unseen_limit)
        }
  }

  claim if succeeds {
    start = result.studied().size
    result.reviews.size - start <= max(unseen_limit, 0)
      and every at, review in result.reviews { review.is_first_showing == (at >= start) }
  }

  minute = to_minute(now)
  var planned = @open_session(stars, now, to_budget(budget))
  @add_best_reviews(edit planned, now, pool)
  proof requests.showings_only_follow(planned.reviews, @unseen_cards(), budget, unseen_limit)
  showings.introduce(edit planned, @line, unseen_limit, @prompts, @memories.sheet(), minute)
  planned
}

fn Deck.add_best_reviews(self, edit planned: Session, now: Moment, pool: Pool) fails Problem {
  spec held = old planned.reviews
  spec budget = old planned.budget

  claim succeeds == is_in_range(now) and planned.budget == budget
  claim if succeeds {
    asked = Request.new(@cards(), @plain_estimates(now).score, now, budget, pool, held)
    asked.is_met_by(planned.reviews) and asked.is_in_order(planned.reviews[held.size..])
  }

  claim if succeeds {
    every review in planned.reviews[held.size..] {
      not review.is_first_showing and @has_card_for(review) and @accepts_answer(review.prompt, now)
    }
  }

  minute = to_minute(now)
  spec scores = vector.plain_estimates(@memories, minute).score
  spec request = Request.new(@cards(), scores, now, budget, pool, held)
  planner.fill(edit planned, @prompts, @memories.sheet(), minute, pool, proof_only(request))
  proof requests.best_first_is_in_order(request, planned.reviews[held.size..])
}

fn Deck.open_session(self, stars: [Prompt], now: Moment, budget: Budget) -> Session {
  claim result.budget == budget and result.reviews == starred_reviews(@cards(), stars, now, budget)
  claim every review in result.reviews { planner.is_in_deck(review, @prompts, @memories.sheet()) }

  var planned = session.empty(budget)
  for star in stars {
    if @get(star) is some(found) and found.last_review <= now {
      session.offer(edit planned, Review { prompt: star, answer_time: found.answer_time })
    }
  }

  planned
}
