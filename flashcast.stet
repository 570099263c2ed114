// Estimates the chance of recalling every flashcard, and fills a study session with the reviews
// that should help most.

pub module

must only panic explicitly

part draft, laws, planning

import ./card {
  is_in_range, replaced, to_card, to_memory, to_minute, to_unseen, to_waiting, without,
}
import ./columns { Columns, Sheet }
import ./forecast { Schedule }
import ./line { Line }
import ./memory { Memory, Minute, Strength }
import ./pairs { max_cards }
import ./planner
import ./prompts { Prompts, pairs_are_no_more_than_prompts }
import ./request as requests { Request, starred_reviews }
import ./session { Budget, has_id, total_micros }
import ./showings
import ./vector

pub type Answer = memory.Answer
pub type Card = card.Card
pub type Day = forecast.Day
pub type Direction = card.Direction
pub type Estimates = vector.Estimates
pub type Pool = memory.Pool
pub type Problem = card.Problem
pub type Prompt = card.Prompt
pub type Review = session.Review
pub type Session = session.Session
pub type UnseenCard = card.UnseenCard

// A chance, from 0 to `certain`.
pub type Chance = memory.Chance
pub const certain = memory.certain

// A learner's cards. A studied card has its prompt and its memory at one position, and the unseen
// ones wait in line.
pub type Deck { prompts: Prompts, memories: Columns, line: Line }
  where prompts.size() == memories.size
  // No card is both studied and unseen.
  claim every prompt: Prompt {
    @prompts.position(prompt) is none or @line.get(prompt) is none
  }

  // Every unseen card has room to become a studied one.
  claim @prompts.size() + @line.size() <= max_cards

pub fn Deck.new() -> Deck {
  claim result.size() == 0 and every prompt: Prompt { result.get(prompt) is none }
  claim result.unseen_cards().is_empty()

  Deck { prompts: Prompts.new(), memories: Columns.new(), line: Line.new() }
}

// Like `get`, `cards` and `estimates`, this only covers studied cards.
pub fn Deck.size(self) -> Size { @memories.size }

pub fn Deck.get(self, prompt: Prompt) -> Card? {
  claim never panics
  claim terminates

  to_card(prompt, @memories.get(try @prompts.position(prompt)))
}

// The cards in the order that they were added, except that a removal moves the last into the gap.
pub fn Deck.cards(self) -> List<Card> {
  claim result.size == @size() and every found in result { @get(found.prompt()) == found }
  claim every prompt: Prompt {
    if @get(prompt) is some(found) { result.has(found) }
  }

  List.filled_by(@size(), at => to_card(@prompts.prompt_at(at), @memories.get(at)))
}

// The unseen cards, from the front of the line to the back.
pub fn Deck.unseen_cards(self) -> List<UnseenCard> {
  claim never panics
  claim terminates
  claim every found in result {
    @get(found.prompt()) is none and @get_unseen(found.prompt()) == found
  }

  claim every prompt: Prompt {
    if @get_unseen(prompt) is some(found) { result.has(found) }
  }

  @line.cards()
}

pub spec fn Deck.get_unseen(self, prompt: Prompt) -> UnseenCard? {
  to_unseen(try @line.get(prompt))
}

// Adds a card at the back of the line. If it's already waiting, it keeps its place.
pub fn Deck.add_unseen(edit self, given: UnseenCard) fails Problem {
  claim succeeds == (given.is_valid() and (old self).get(given.prompt()) is none)
  claim if fails { identical(self, old self) }
  claim @cards() == (old self).cards()
    and every prompt: Prompt { @get(prompt) == (old self).get(prompt) }
  claim if succeeds {
    before = (old self).unseen_cards()
    @get_unseen(given.prompt()) is some(stored)
      and stored.is_rounded_from(given)
      and @unseen_cards()
        == if (old self).get_unseen(given.prompt()) is none {
          before + [stored]
        } else {
          replaced(before, stored)
        }
  }

  claim never panics except [pairs.deck_is_full]
  claim terminates

  waiting = to_waiting(given)
  if @prompts.position(given.prompt()) is not none { fail Problem.already_studied(given.prompt()) }
  check_room(@size(), @line.size())
  @line.put(waiting)
}

// Adds a studied card, or replaces the studied or unseen one that has the same id and direction.
pub fn Deck.put(edit self, given: Card) fails Problem {
  claim if given.is_valid() { succeeds } else { fails and identical(self, old self) }
  claim if succeeds {
    @get(given.prompt()) == to_card(given.prompt(), to_memory(given))
  }

  claim if succeeds {
    @get(given.prompt()) is some(stored) and stored.is_rounded_from(given)
  }

  claim every other: Prompt {
    other == given.prompt() or @get(other) == (old self).get(other)
  }

  claim if succeeds {
    @size() == old @size() + Int((old self).get(given.prompt()) is none)
  }

  // The cards keep their places, so a new one is last.
  claim every at, before in (old self).cards() { @cards()[at].prompt() == before.prompt() }

  claim if succeeds {
    @unseen_cards() == without((old self).unseen_cards(), given.prompt())
  }

  claim never panics except [pairs.deck_is_full]
  claim terminates

  state = to_memory(given)
  if @line.size() > 0 { @make_way(given.prompt()) }
  @memories.put(@prompts.position_or_add(given.prompt()), state)

  // Only this card has become a studied one, and it has left the line.
  prove every other: Prompt {
    other == given.prompt() or @prompts.position(other) == (old @prompts).position(other)
  }
}

// Removes one direction of a card, studied or unseen, and returns false if the deck didn't have it.
pub fn Deck.remove(edit self, prompt: Prompt) -> Bool {
  spec was_studied = (old self).get(prompt) is not none

  claim result == (was_studied or (old self).get_unseen(prompt) is not none)
  claim @get(prompt) is none and @unseen_cards() == without((old self).unseen_cards(), prompt)
  claim every other: Prompt { other == prompt or @get(other) == (old self).get(other) }
  claim @size() == old @size() - Int(was_studied) and (result or identical(self, old self))

  // The last card moves into the gap, and the others keep their places.
  claim every at, found in @cards() {
    before = (old self).cards()
    found == before[if before[at].prompt() == prompt { @size() } else { at }]
  }

  claim never panics
  claim terminates

  at = @prompts.position(prompt) else return @line.remove(prompt) is not none
  @prompts.swap_remove(at)
  @memories.swap_remove(at)
  prove every other: Prompt {
    if (old @prompts).position(other) is some(before) and before != at {
      @prompts.position(other) == if before == @size() { at } else { before }
    }
  } by {
    if (old @prompts).position(other) is some(before) {
      prove @prompts.prompt_at(if before == @size() { at } else { before }) == other
    }
  }

  prove every other: Prompt {
    if @prompts.position(other) is some(after) {
      (old @prompts).position(other) == if after == at { @size() } else { after }
    }
  }

  true
}

pub spec fn Deck.accepts_answer(self, prompt: Prompt, time: Moment) -> Bool {
  is_in_range(time)
    and (@get_unseen(prompt) is not none
      or (@get(prompt) is some(found) and found.last_review <= time))
}

// Updates a card's strength and last review from an answer, and returns it for the app to save.
// An unseen card leaves the line, and becomes the last studied one.
pub fn Deck.record(edit self, prompt: Prompt, answer: Answer, time: Moment) -> Card fails Problem {
  spec unseen = (old self).get_unseen(prompt)

  claim never panics
  claim terminates
  claim succeeds == (old self).accepts_answer(prompt, time)
  claim if succeeds { @get(prompt) == result } else { identical(self, old self) }
  claim every other: Prompt { other == prompt or @get(other) == (old self).get(other) }
  claim if succeeds {
    @unseen_cards() == without((old self).unseen_cards(), prompt)
  }

  claim if succeeds and unseen is some(waiting) {
    @cards() == (old self).cards() + [result] and result.is_first_answer_to(waiting, answer, time)
  }

  claim if succeeds and unseen is none {
    (old self).get(prompt) is some(before)
      and result.strength == 1m * to_memory(before).strength_after(answer, to_minute(time))
      and 0s <= time - result.last_review < 1m
      and Card { ..result, strength: before.strength, last_review: before.last_review } == before
  }

  claim if succeeds and unseen is none and answer is not :forgot {
    (old self).get(prompt) is some(before) and result.strength >= before.strength
  }

  claim every at, before in (old self).cards() { @cards()[at].prompt() == before.prompt() }

  now = to_minute(time)
  at = @prompts.position(prompt) else {
    first = @answer_first(prompt, answer, now) else fail Problem.unknown_card(prompt)
    return to_card(prompt, first)
  }

  before = @memories.get(at)

  // Such an answer would undo a newer one, as when a device that was offline catches up.
  if now < before.last_review { fail Problem.before_last_review(time) }

  after = before.reviewed(answer, now)
  @memories.put(at, after)
  to_card(prompt, after)
}

// The recall and the score of every card, in the same order as `cards`.
pub fn Deck.estimates(self, now: Moment) -> Estimates fails Problem {
  claim never panics
  claim terminates
  claim if succeeds { result == @plain_estimates(now) }
  claim succeeds == is_in_range(now)
  claim if succeeds {
    result.recall.size == @size()
      and every at, found in @cards() { result.recall[at] == found.recall(now) }
  }

  vector.estimates(@memories, to_minute(now))
}

// The same numbers without SIMD, for checking and timing `estimates` on your own hardware.
pub fn Deck.plain_estimates(self, now: Moment) -> Estimates fails Problem {
  vector.plain_estimates(@memories, to_minute(now))
}

// Fills a session with the cards in `stars`, in that order, and then the reviews that help most per
// minute. It passes over a card that's too slow for the time that's left, or that it already has in
// either direction, and carries on with the next. Unless that leaves her behind, up to
// `unseen_limit` unseen cards follow in the same way. A negative limit counts as 0. A star is
// ignored unless it's on a studied card, and no session has a card whose last review is in the
// future.
//
// If `:due_cards` would give a first showing, `:all_cards` gives that whole session. Cards that
// aren't due get the time that it leaves, and go just before the first showings.
pub fn Deck.plan(
  self,
  now: Moment,
  budget: Duration,
  pool: Pool = :due_cards,
  unseen_limit: Int = 0,
  stars: [Prompt] = [],
) -> Session fails Problem {
  claim never panics
  claim terminates
  claim succeeds == (budget >= 0s and is_in_range(now))
  claim if succeeds {
    result.budget == budget and total_micros(result.reviews) <= budget.micros()
  }

  claim if succeeds {
    every review in result.reviews { @has_card_for(review) }
  }

  // She can answer every card in her session.
  claim if succeeds {
    every review in result.reviews { @accepts_answer(review.prompt, now) }
  }

  // Her starred reviews are the same whatever the pool, the limit and the line.
  claim if succeeds {
    starred = starred_reviews(@cards(), stars, now, budget)
    result.reviews.first_items(starred.size) == starred
  }

  // This is the exact rule for an ordinary session. `practice_builds_on_the_ordinary_session`, in
  // laws.stet, gives the one for practice.
  claim if succeeds and pool is :due_cards {
    starred = starred_reviews(@cards(), stars, now, budget)
    asked = Request.new(@cards(), @plain_estimates(now).score, now, budget, pool, starred)
    asked.is_session_from_pool(result, @unseen_cards(), unseen_limit)
  }

  // She's never sent away with time to spare for a card that's due, and never shown an unseen card
  // in place of one.
  claim if succeeds {
    introduced = result.reviews.count(review => review.is_first_showing)
    introduced <= max(unseen_limit, 0) and every found in @cards() {
      if found.is_due(now)
          and found.answer_time <= (if introduced > 0 { budget } else { result.time_left() }) {
        has_id(result.studied(), found.id)
      }
    }
  }

  match pool {
    :due_cards => @plan_from_pool(now, budget, pool, unseen_limit, stars)
    :all_cards => @plan_practice(now, budget, unseen_limit, stars)
  }
}

// The review is of one of the deck's cards, at that card's answering or learning time.
pub spec fn Deck.has_card_for(self, review: Review) -> Bool {
  if review.is_first_showing {
    @get_unseen(review.prompt) is some(found) and found.learning_time == review.answer_time
  } else {
    @get(review.prompt) is some(found) and found.answer_time == review.answer_time
  }
}

// Forecasts the coming days, if the learner does a session of due cards now and every 24 hours, and
// forgets as many as the curve expects. Each session may introduce `unseen_limit` cards, which she
// answers `:good`. A negative limit counts as 0. The deck itself isn't changed.
pub fn Deck.forecast(
  self,
  now: Moment,
  days: Size,
  daily_budget: Duration,
  unseen_limit: Int = 0,
) -> List<Day> fails Problem {
  claim never panics
  claim terminates
  claim succeeds
    == (daily_budget >= 0s and is_in_range(now) and is_in_range(now + 24h * max(days - 1, 0)))
  claim if succeeds {
    result.size == days and every number, day in result {
      day.start == now + 24h * number and day.is_within(daily_budget, unseen_limit)
    }
  }

  schedule = Schedule { start: now, days, budget: to_budget(daily_budget), unseen_limit }
  forecast.play_out(Draft.of(self), schedule)
}

fn to_budget(time: Duration) -> Budget { Budget.of(time) else fail Problem.negative_budget(time) }

// Moves a card from the line to the end of the studied ones. It returns none if it isn't waiting.
fn Deck.answer_first(edit self, prompt: Prompt, answer: Answer, now: Minute) -> Memory? {
  claim never panics
  claim @size() >= old @size()
  claim every other: Prompt {
    other == prompt or @prompts.position(other) == (old @prompts).position(other)
  }

  proof pairs_are_no_more_than_prompts(@prompts)
  state = (try @line.remove(prompt)).answered(answer, now)
  @memories.put(@prompts.position_or_add(prompt), state)
  state
}

// Takes a card out of the line, or else checks that there's room beside those in it.
// `simd` keeps this out of the code of `put`, which is then faster.
simd fn Deck.make_way(edit self, prompt: Prompt) {
  if @line.remove(prompt) is none { check_room(@size(), @line.size()) }
}

inline fn check_room(studied: Size, unseen: Size) {
  if studied + unseen >= max_cards { pairs.deck_is_full(studied + unseen) }
}
