// Forecasts the workload by playing out a session a day on a copy of the deck.

must only panic explicitly

import ./card { Problem, is_in_range, to_minute }
import ./ceilings { Span }
import ./columns { Columns, Sheet }
import ./line { Line }
import ./memory { Minute, Strength, certain, day }
import ./pairs { max_cards }
import ./planner { Planner }
import ./prompts { Prompts }
import ./session { Budget, Review }
import ./showings
import ./totals { Totals }
import ./vector

// One day of a forecast. The first four fields describe the studied cards before that day's
// session.
pub data Day {
  start: Moment,
  remembered: Int,  // How many cards she's expected to be able to recall.
  due: Int,
  due_time: Duration,  // How long it would take to answer all that are due.
  reviews: Int,
  review_time: Duration,
  unseen: Int = 0,  // How many cards are waiting before the session.
  introduced: Int = 0,
  learning_time: Duration = 0s,  // How long those first showings take, on top of `review_time`.
}

pub spec fn Day.is_within(self, budget: Duration, limit: Int) -> Bool {
  0s <= @learning_time and @review_time + @learning_time <= budget and @introduced <= max(limit, 0)
}

const most_shortlist_days = 10

// How many days a shortlist is made to last. With more, it's longer and slower to score each day.
// With fewer, the whole deck is read more often, which matters most if sessions take little of it.
fn shortlist_days(deck_size: Size, budget: Budget) -> Size {
  if 50ms * deck_size > budget { most_shortlist_days } else { 6 }
}

// A copy of the whole deck, which a forecast only needs once it has introduced a card. Until then
// it borrows all but the two columns that reviews change, and it goes on keeping those apart.
type Grown { prompts: Prompts, memories: Columns, line: Line } where prompts.size() == memories.size
  claim @prompts.size() + @line.size() <= max_cards

fn Grown.learn(edit self, introduced: [Review], now: Minute) {
  claim @memories.size >= old @memories.size

  for showing in introduced {
    _ = showings.answer_first(edit @line, edit @prompts, edit @memories, showing.prompt, :good, now)
  }
}

pub fn play_out(
  given_prompts: Prompts,
  given_memories: Columns,
  given_line: Line,
  now: Moment,
  days: Size,
  budget: Budget,
  limit: Int,
) -> List<Day> fails Problem {
  require given_prompts.size() == given_memories.size
  proved require given_prompts.size() + given_line.size() <= max_cards

  claim succeeds == (is_in_range(now) and is_in_range(now + 24h * max(days - 1, 0)))
  claim if succeeds {
    result.size == days and every number, ahead in result {
      ahead.start == now + 24h * number and ahead.is_within(budget, limit)
    }
  }

  // Both ends are checked first, so that a forecast isn't refused after most of its work.
  _ = to_minute(now)
  _ = to_minute(now + 24h * max(days - 1, 0))

  var strength = copy given_memories.sheet().strength
  var last_review = copy given_memories.sheet().last_review
  var grown: Grown? = none
  var forecast = List<Day>()
  var planner = Planner.new(given_prompts.pair_count(), budget)
  var learner = ExpectedLearner {}
  while forecast.size < days {
    decreases (days - forecast.size, planner.room_to_grow())

    spec (days_done, room) = (forecast.size, planner.room_to_grow())
    prompts = if grown is some(own) { own.prompts } else { given_prompts }
    deck = if grown is some(own) { own.memories.sheet() } else { given_memories.sheet() }
    line = if grown is some(own) { own.line } else { given_line }

    // Introducing a card ends a span, and a day that does is usually followed by another.
    is_growing = forecast.last() is some(last) and last.introduced > 0
    length = if is_growing {
      1
    } else {
      min(shortlist_days(deck.size(), budget), days - forecast.size)
    }

    span = Span {
      first: to_minute(now + 24h * forecast.size),
      last: to_minute(now + 24h * (forecast.size + length - 1)),
      pool: :due_cards,
    }

    // Cards that aren't on the shortlist won't be reviewed, so their totals are known in advance.
    cards = Sheet { ..deck, strength, last_review }
    planner.prepare(cards, prompts.pair_numbers, span)
    var whole = [Totals {}; most_shortlist_days], listed = [Totals {}; most_shortlist_days]
    totals.add(edit whole[..length], cards, span.first)
    totals.add(edit listed[..length], planner.shortlist.cards.sheet(), span.first)

    var introduced = List<Review>()
    for i in 0..length {
      // A pass of the outer loop either adds a day, or makes the next shortlist longer.
      invariant forecast.size == days_done + i and planner.can_grow_if_short()
      invariant if i == 0 { planner.room_to_grow() == room }

      minute = Minute(span.first + i * day)
      if not planner.choose(minute) { break }

      var learning_time = 0s
      if min(limit, line.size()) > 0 {
        var planned = session.empty(budget)
        reviews = planner.chosen_reviews(
          prompts,
          proof_only(planned),
          proof_only(planner.shortlist.menu(minute, planner.budget_ms, [])),
        )
        session.add_reviews(edit planned, reviews)
        review_time = planned.time
        showings.introduce(
          edit planned,
          line,
          limit,
          prompts,
          Sheet { ..deck, strength, last_review },
          minute,
        )
        introduced.extend(planned.reviews[planner.chosen.size..])
        learning_time = planned.time - review_time
      }

      var today = [whole[i].minus(listed[i])]
      totals.add(edit today, planner.shortlist.cards.sheet(), minute)
      forecast.push(Day {
        start: now + 24h * forecast.size,
        remembered: today[0].remembered()
          else totals.exactly_remembered(Sheet { ..deck, strength, last_review }, minute),
        due: today[0].due,
        due_time: 1ms * today[0].due_ms,
        reviews: planner.chosen.size,
        review_time: 1ms * (planner.budget_ms - planner.left_ms),
        unseen: line.size(),
        introduced: introduced.size,
        learning_time,
      })

      planner.answer_all(minute, recall => learner.forgets(recall), edit strength, edit last_review)
      if not introduced.is_empty() { break }
    }

    if not introduced.is_empty() {
      var own = grown.take()
        else Grown { prompts: given_prompts, memories: given_memories, line: given_line }
      own.learn(introduced, to_minute(now + 24h * (forecast.size - 1)))
      strength.extend(own.memories.sheet().strength[strength.size..])
      last_review.extend(own.memories.sheet().last_review[last_review.size..])
      planner.make_room(own.prompts.pair_count())
      grown = own
    }
  }

  forecast
}

// Forgets as many cards as the curve expects, with no randomness. It adds up each review's chance
// of being forgotten, and forgets a card whenever that reaches a whole one. Starting from a half
// rounds the count to the nearest.
type ExpectedLearner { owed: Int = certain / 2 } where 0 <= owed < certain

fn ExpectedLearner.forgets(edit self, recall: u32) -> Bool {
  owed = @owed + (Int(certain) - recall)
  @owed = owed & (certain - 1)
  owed >= certain
}
