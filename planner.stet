// Chooses a session's reviews. Cards are offered to it in order of score, and then of position.

must only panic explicitly

import ./columns { Columns }
import ./memory { Minute, max_answer_ms }
import ./ranking { Ranked }
import ./prompts { Prompts }
import ./session { Budget, Review, Session }

// The cards that a session may draw on. `all_cards` adds those that aren't due yet, if a review
// would help them at all.
pub type Pool = due_cards | all_cards

pub fn plan(
  prompts: Prompts,
  memories: Columns,
  take scores: List<u32>,
  now: Minute,
  budget: Budget,
  pool: Pool,
) -> Session {
  require prompts.size() == memories.size, scores.size == memories.size

  claim result.budget == budget

  // A score of 0 takes a card out of the running. A due card's score always starts above that.
  if pool is :due_cards { drop_not_due(memories, edit scores, now) }

  // A session holds few of a large deck's cards, so only the best are sorted. One for each second
  // is usually plenty, and a second batch fills the gap at the end from the cards that still fit.
  var chosen = session.empty(budget), batch_size = min(budget / 1s, memories.size) + 1
  loop {
    decreases max(memories.size - batch_size, 0)

    drop_slower_than(memories, edit scores, chosen.time_left())
    batch = ranking.highest(scores, batch_size)
    for Ranked { at, .. } in batch {
      session.offer(edit chosen, Review {
        prompt: prompts.prompt_at(at),
        answer_time: memories.get(at).answer_time(),
      })

      scores[at] = 0
    }

    if batch.size < batch_size or batch_size >= memories.size { return chosen }
    batch_size *= 4
  }
}

simd fn drop_not_due(memories: Columns, edit scores: [u32], now: Minute) {
  require scores.size == memories.size

  cards = memories.sheet()
  for k in 0..scores.size {
    scores[k] = if cards.last_review[k] + cards.strength[k] <= now { scores[k] } else { 0 }
  }
}

simd fn drop_slower_than(memories: Columns, edit scores: [u32], limit: Duration) {
  require scores.size == memories.size, limit >= 0s

  if limit >= 1ms * max_answer_ms { return }

  limit_ms = u32(limit.ms())
  cards = memories.sheet()
  for k in 0..scores.size {
    scores[k] = if cards.answer_ms[k] <= limit_ms { scores[k] } else { 0 }
  }
}
