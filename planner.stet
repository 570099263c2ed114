// Chooses a session's reviews. Cards are offered to it in order of score, and then of position.

must only panic explicitly

import ./card { Prompt }
import ./columns { Columns }
import ./memory { Minute }
import ./session { Budget, Review, Session }

// The cards that a session may draw on. `all_cards` adds those that aren't due yet, if a review
// would help them at all.
pub type Pool = due_cards | all_cards

pub fn plan(
  prompts: Set<Prompt>,
  memories: Columns,
  scores: [u32],
  now: Minute,
  budget: Budget,
  pool: Pool,
) -> Session {
  require prompts.size == memories.size, scores.size == memories.size

  claim result.budget == budget
  claim every review in result.reviews { is_from(review, prompts, memories) }

  var order = List<Size>()
  for at, score in scores {
    if memories.get(at).is_due(now) or (pool is :all_cards and score > 0) { order.push(at) }
  }

  order.sort_by_int(at => -Int(scores.get(at) else panic("a position comes from the deck")))

  var chosen = session.empty(budget)
  for at in order {
    invariant chosen.budget == budget
    invariant every review in chosen.reviews { is_from(review, prompts, memories) }

    if at >= memories.size { panic("a position comes from the deck") }
    session.offer(edit chosen, Review {
      prompt: prompts.key_at(at),
      answer_time: memories.get(at).answer_time(),
    })
  }

  chosen
}

// Whether a review is of one of the deck's cards, and is charged that card's answering time.
pub spec fn is_from(review: Review, prompts: Set<Prompt>, memories: Columns) -> Bool {
  prompts.position(review.prompt) is some(at)
    and at < memories.size
    and review.answer_time == memories.get(at).answer_time()
}
