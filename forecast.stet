// Forecasts the workload by playing out a session a day on a copy of the deck.

must only panic explicitly

import ./card { Problem, to_minute }
import ./columns { Columns }
import ./memory { Answer, Chance, Minute, certain }
import ./planner
import ./prompts { Prompts }
import ./session { Budget }
import ./vector

// One day of a forecast. The first four fields describe the deck before that day's session.
pub data Day {
  start: Moment,
  remembered: Int,  // How many cards she's expected to be able to recall.
  due: Int,
  due_time: Duration,  // How long it would take to answer all that are due.
  reviews: Int,
  review_time: Duration,
}

pub fn play_out(
  prompts: Prompts,
  take memories: Columns,
  now: Moment,
  days: Size,
  budget: Budget,
) -> List<Day> fails Problem {
  require prompts.size() == memories.size

  claim if succeeds {
    result.size == days and every day in result { day.review_time <= budget }
  }

  // Both ends are checked first, so that a forecast isn't refused after most of its work.
  _ = to_minute(now)
  _ = to_minute(now + 24h * max(days - 1, 0))

  var forecast = List<Day>(), learner = ExpectedLearner {}
  for number in 0..days {
    start = now + 24h * number
    minute = to_minute(start)
    estimates = vector.estimates(memories, minute)
    remembered = expected_count(estimates.recall)
    (due, due_time) = backlog(memories, minute)
    planned = planner.plan(prompts, memories.sheet(), minute, budget, :due_cards)
    forecast.push(Day {
      start,
      remembered,
      due,
      due_time,
      reviews: planned.reviews.size,
      review_time: planned.time,
    })

    for review in planned.reviews {
      at = prompts.position(review.prompt) else panic("a review is of one of the deck's cards")
      before = memories.get(at)
      memories.put(at, before.reviewed(learner.answer(before.recall(minute)), minute))
    }
  }

  forecast
}

// Forgets as many cards as the curve expects, with no randomness. It adds up each review's chance
// of being forgotten, and forgets a card whenever that reaches a whole one. Starting from a half
// rounds the count to the nearest.
type ExpectedLearner { owed: Int = certain / 2 } where 0 <= owed < certain

fn ExpectedLearner.answer(edit self, recall: Chance) -> Answer {
  owed = @owed + (certain - recall)
  @owed = owed % certain
  if owed >= certain { :forgot } else { :good }
}

// The sum of the chances, to the nearest card.
simd fn expected_count(chances: [u32]) -> Int {
  var total = certain / 2
  for row in chances.chunks(128) {
    var row_total = 0
    for chance in row { row_total += chance }
    total = total.checked_add(row_total) else panic("2^47 cards wouldn't fit in memory")
  }

  total / certain
}

// How many cards are due, and how long they'd take.
simd fn backlog(memories: Columns, now: Minute) -> (Int, Duration) {
  cards = memories.sheet()
  var count = 0, ms = 0
  for k in 0..memories.size {
    is_due = cards.last_review[k] + cards.strength[k] <= now
    count += if is_due { 1 } else { 0 }
    ms += if is_due { cards.answer_ms[k] } else { 0 }
  }

  (count, 1ms * ms)
}
