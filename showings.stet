// The first showings of unseen cards: which of them follow a session's reviews, and what an answer
// to one does.

must only panic explicitly

import ./card { Prompt, Waiting }
import ./columns { Columns, Sheet }
import ./line { Line }
import ./memory { Answer, Memory, Minute }
import ./prompts { Prompts }
import ./session { Review, Session }

// Whether the session has neither direction of a due card that's no longer than its whole budget.
// This reads the whole deck, since such a card may be on no shortlist.
fn is_behind(planned: Session, prompts: Prompts, deck: Sheet, now: Minute) -> Bool {
  require prompts.size() == deck.size()

  for at in 0..deck.size() {
    card = deck.get(at)
    if card.is_due(now)
        and card.answer_time() <= planned.budget
        and not session.has_card(planned, prompts.prompt_at(at).id) {
      return true
    }
  }

  false
}

// Offers the line's cards to the session in order, until it has taken `limit`.
pub fn introduce(
  edit planned: Session,
  line: Line,
  limit: Size,
  prompts: Prompts,
  deck: Sheet,
  now: Minute,
) {
  require prompts.size() == deck.size()

  if min(limit, line.size()) == 0 or is_behind(planned, prompts, deck, now) { return }

  reviews = planned.reviews.size
  for slot in line.slots {
    if planned.reviews.size - reviews == limit { break }
    if slot is some(card) { session.offer(edit planned, first_showing(card)) }
  }
}

fn first_showing(card: Waiting) -> Review {
  Review { prompt: card.prompt, answer_time: 1ms * card.learning_ms, is_first_showing: true }
}

// Moves a card from the line to the end of the studied ones. It returns none if it isn't waiting.
pub fn answer_first(
  edit line: Line,
  edit prompts: Prompts,
  edit memories: Columns,
  prompt: Prompt,
  answer: Answer,
  now: Minute,
) -> Memory? {
  require prompts.size() == memories.size

  state = (try line.remove(prompt)).answered(answer, now)
  memories.put(prompts.position_or_add(prompt), state)
  state
}
