// Chooses the first showings of unseen cards that follow a session's reviews.

must only panic explicitly

import ./card { Waiting }
import ./columns { Sheet }
import ./line { Line, cards_in }
import ./memory { Minute }
import ./prompts { Prompts }
import ./request { limit_ends_showings, with_showings }
import ./session { Review, Session, has_id }

// Whether the session has neither direction of a due card that's no longer than its whole budget.
// This reads the whole deck, since such a card may be on no shortlist.
fn is_behind(planned: Session, prompts: Prompts, sheet: Sheet, now: Minute) -> Bool {
  require prompts.size() == sheet.size()

  claim result == leaves_behind(planned.reviews, planned.budget, prompts, sheet, now)

  for at in 0..sheet.size() {
    card = sheet.get(at)
    if card.is_due(now)
        and card.answer_time() <= planned.budget
        and not session.has_card(planned, prompts.prompt_at(at).id) {
      return true
    }
  }

  false
}

pub spec fn leaves_behind(
  reviews: [Review],
  budget: Duration,
  prompts: Prompts,
  sheet: Sheet,
  now: Minute,
) -> Bool {
  any at in 0..min(sheet.size(), prompts.size()) {
    sheet.get(at).is_due(now)
      and sheet.get(at).answer_time() <= budget
      and not has_id(reviews, prompts.prompt_at(at).id)
  }
}

// Offers the line's cards to the session in order, until it has taken `limit`.
pub fn introduce(
  edit planned: Session,
  line: Line,
  limit: Int,
  prompts: Prompts,
  sheet: Sheet,
  now: Minute,
) {
  require prompts.size() == sheet.size()

  spec reviews = old planned.reviews

  claim never panics
  claim planned.budget == old planned.budget and planned.time >= old planned.time
  claim reviews.size <= planned.reviews.size <= reviews.size + max(limit, 0)
  claim planned.reviews
    == if leaves_behind(reviews, planned.budget, prompts, sheet, now) {
      reviews
    } else {
      with_showings(reviews, cards_in(line.slots), planned.budget, limit)
    }

  start = planned.reviews.size
  if min(limit, line.size()) <= 0 or is_behind(planned, prompts, sheet, now) {
    proof limit_ends_showings(reviews, cards_in(line.slots), 0, planned.budget, limit)
    return
  }

  for at, slot in line.slots {
    invariant planned.budget == old planned.budget and planned.time >= old planned.time
    invariant reviews.size <= planned.reviews.size <= start + limit
    invariant planned.reviews
      == with_showings(reviews, cards_in(line.slots[..at]), planned.budget, limit)

    if planned.reviews.size - start == limit {
      prove cards_in(line.slots) == cards_in(line.slots[..at]) + cards_in(line.slots[at..])
      proof limit_ends_showings(
        reviews,
        cards_in(line.slots),
        cards_in(line.slots[..at]).size,
        planned.budget,
        limit,
      )
      break
    }

    if slot is some(card) { session.offer(edit planned, first_showing(card)) }
  }
}

fn first_showing(card: Waiting) -> Review {
  Review { prompt: card.prompt, answer_time: 1ms * card.learning_ms, is_first_showing: true }
}
