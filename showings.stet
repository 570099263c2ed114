// Follows a session's reviews with the first showings of unseen cards.

must only panic explicitly

import ./card { Waiting }
import ./columns { Sheet }
import ./line { Line }
import ./memory { Minute }
import ./prompts { Prompts }
import ./session { Review, Session }

// Whether the session has neither direction of a due card that's no longer than its whole budget.
// This reads the whole deck, since such a card may be on no shortlist.
pub fn is_behind(planned: Session, prompts: Prompts, deck: Sheet, now: Minute) -> Bool {
  require prompts.size() == deck.size()

  for at in 0..deck.size() {
    card = deck.get(at)
    if card.is_due(now)
        and card.answer_time() <= planned.budget
        and not session.has_card(planned, prompts.prompt_at(at).id) {
      return true
    }
  }

  false
}

// Offers the line's cards to the session in order, until it has taken `limit`. Returns those.
pub fn introduce(edit planned: Session, line: Line, limit: Size) -> List<Waiting> {
  var introduced = List<Waiting>()
  for slot in line.slots {
    if introduced.size == limit { break }
    card = slot else continue
    before = planned.reviews.size
    session.offer(edit planned, first_showing(card))
    if planned.reviews.size > before { introduced.push(card) }
  }

  introduced
}

fn first_showing(card: Waiting) -> Review {
  Review { prompt: card.prompt, answer_time: 1ms * card.learning_ms, is_first_showing: true }
}
