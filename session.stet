// A study session, and the rules that hold for it however its reviews were chosen.

must not panic

import ./card { Prompt }

pub type Budget = Duration where it >= 0s

// A first showing is of an unseen card, and its `answer_time` is that card's learning time.
pub data Review { prompt: Prompt, answer_time: Duration, is_first_showing: Bool = false }
  where answer_time > 0s

// How long the reviews take in all.
pub spec fn total_micros(reviews: [Review]) -> Int {
  reviews.sum(review => review.answer_time.micros())
}

// Whether one of the reviews is of this card, in either direction.
pub spec fn has_id(reviews: [Review], id: Int) -> Bool {
  reviews.any(review => review.prompt.id == id)
}

// Where the first showings begin, which is at the end if there are none.
pub spec fn showings_start(reviews: [Review]) -> Int {
  reviews.find_where(review => review.is_first_showing) else reviews.size
}

// An empty session would turn none of these away.
pub spec fn all_fit(reviews: [Review], budget: Duration) -> Bool {
  every count, review in reviews {
    total_micros(reviews[..count]) + review.answer_time.micros() <= budget.micros()
      and not has_id(reviews[..count], review.prompt.id)
  }
}

pub type Session {
  // Starred cards first, then the other reviews, and first showings last.
  pub readonly reviews: List<Review>,
  pub readonly time: Duration,  // The estimated time for all of them.
  pub readonly budget: Duration,
  ids: Set<Int>,
}
  claim @time.micros() == total_micros(@reviews)
  claim 0s <= @time <= @budget

  // Both directions of a card have one id, so this rules out repeats and reversals alike.
  claim every i in 0..@reviews.size {
    every j in 0..i { @reviews[i].prompt.id != @reviews[j].prompt.id }
  }
  claim every id: Int { @ids.has(id) == has_id(@reviews, id) }

pub fn empty(budget: Budget) -> Session { Session { reviews: [], time: 0s, budget, ids: Set() } }

pub fn Session.time_left(self) -> Duration { @budget - @time }

pub spec fn Session.studied(self) -> [Review] {
  @reviews.filter(review => not review.is_first_showing)
}

// They all fit in the time that's left, and none repeats a card.
internal spec fn Session.has_room_for(self, reviews: [Review]) -> Bool {
  all_fit(reviews, @time_left())
    and every review in reviews { not has_id(@reviews, review.prompt.id) }
}

pub spec fn Session.has_first_showing(self) -> Bool {
  @reviews.any(review => review.is_first_showing)
}

pub fn has_card(session: Session, id: Int) -> Bool { session.ids.has(id) }

// Adds the review, unless there's no time for it or the session already has its card.
pub fn offer(edit session: Session, review: Review) {
  spec is_welcome = review.answer_time <= old session.time_left()
    and not has_id(old session.reviews, review.prompt.id)

  claim session.reviews
    == if is_welcome { old session.reviews + [review] } else { old session.reviews }
  claim session.budget == old session.budget

  if review.answer_time > session.time_left() or not session.ids.add(review.prompt.id) { return }
  session.reviews.push(review)
  session.time += review.answer_time
}

// Adds reviews of studied cards. They go after the others, and before any first showings.
pub fn add_reviews(edit session: Session, take reviews: List<Review>) {
  spec before = old session
  spec place = showings_start(before.reviews)

  proved require session.has_room_for(reviews)

  claim session.reviews == before.reviews[..place] + old reviews + before.reviews[place..]
  claim session.budget == before.budget
  claim session.time.micros() == before.time.micros() + total_micros(old reviews)

  session.ids.reserve(reviews.size)
  for count, review in reviews {
    invariant session.time.micros() == before.time.micros() + total_micros(reviews[..count])
    invariant before.time <= session.time <= session.budget
    invariant every id: Int {
      session.ids.has(id) == (before.ids.has(id) or has_id(reviews[..count], id))
    }

    session.ids.add(review.prompt.id)
    session.time += review.answer_time
  }

  at = session.reviews.find_where(review => review.is_first_showing) else session.reviews.size
  session.reviews.replace_range(at, at, reviews)
}

// A later review would have been welcome at any earlier point.
pub proof fn later_reviews_fit_earlier(session: Session, count: Int) {
  require 0 <= count <= session.reviews.size

  spec earlier = session.reviews[..count]

  claim every at in count..session.reviews.size {
    later = session.reviews[at]
    total_micros(earlier) + later.answer_time.micros() <= session.time.micros()
      and not has_id(earlier, later.prompt.id)
  }
}
