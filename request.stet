// What a learner is owed when she asks for a session, in terms of her cards. Only claims use this.

import ./card { Card }
import ./planner { Pool }
import ./session { Review }

pub spec data Request {
  cards: List<Card>,
  scores: List<u32>,
  now: Moment,
  budget: Duration,
  pool: Pool,
} where scores.size == cards.size

pub spec fn Request.is_in_pool(self, at: Int) -> Bool {
  0 <= at < @cards.size and (@cards[at].is_due(@now) or (@pool is :all_cards and @scores[at] > 0))
}

// The card fits in the time that these reviews leave, and none of them is of either direction of
// it.
pub spec fn Request.could_add(self, reviews: [Review], at: Int) -> Bool {
  @is_in_pool(at)
    and reviews.sum(review => review.answer_time.micros()) + @cards[at].answer_time.micros()
      <= @budget.micros()
    and not reviews.any(review => review.prompt.id == @cards[at].id)
}

pub spec fn Request.ranks_before(self, a: Int, b: Int) -> Bool {
  0 <= a < @cards.size
    and 0 <= b < @cards.size
    and (@scores[a] > @scores[b] or (@scores[a] == @scores[b] and a < b))
}

pub spec fn Request.is_review_of(self, review: Review, at: Int) -> Bool {
  0 <= at < @cards.size
    and review.prompt == @cards[at].prompt()
    and review.answer_time == @cards[at].answer_time
}

pub spec fn Request.is_best_next(self, reviews: [Review], at: Int) -> Bool {
  @could_add(reviews, at) and every other in 0..@cards.size {
    not (@could_add(reviews, other) and @ranks_before(other, at))
  }
}

// Each review is of the best card that could be added to those before it.
pub spec fn Request.is_best_first(self, reviews: [Review]) -> Bool {
  every count, review in reviews {
    any at in 0..@cards.size {
      @is_review_of(review, at) and @is_best_next(reviews[..count], at)
    }
  }
}

pub spec fn Request.is_full(self, reviews: [Review]) -> Bool {
  every at in 0..@cards.size { not @could_add(reviews, at) }
}

pub spec fn Request.is_in_order(self, reviews: [Review]) -> Bool {
  every j in 1..reviews.size {
    every a in 0..@cards.size {
      every b in 0..@cards.size {
        if @is_review_of(reviews[j - 1], a) and @is_review_of(reviews[j], b) { @ranks_before(a, b) }
      }
    }
  }
}

pub spec fn Request.has_no_repeats(self) -> Bool {
  every a, one in @cards {
    every b, other in @cards { a == b or one.prompt() != other.prompt() }
  }
}

// A card that could be added later could have been added earlier.
pub proof fn best_first_is_in_order(request: Request, reviews: [Review]) {
  require request.has_no_repeats(), request.is_best_first(reviews)

  claim request.is_in_order(reviews)
}
