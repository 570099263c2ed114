// Forecasts the workload by playing out a session a day on a draft of the deck.

must only panic explicitly

import ./card { Problem, is_in_range, to_minute }
import ./ceilings { Span }
import ./flashcast { Draft }
import ./memory { Minute, certain, day }
import ./planner { Planner }
import ./session { Budget, Review }
import ./showings
import ./totals { Totals }

// One day of a forecast. The first four fields describe the studied cards before that day's
// session.
pub data Day {
  start: Moment,
  remembered: Int,  // How many cards she's expected to be able to recall.
  due: Int,
  due_time: Duration,  // How long it would take to answer all that are due.
  reviews: Int,
  review_time: Duration,
  unseen: Int = 0,  // How many cards are waiting before the session.
  introduced: Int = 0,
  learning_time: Duration = 0s,  // How long those first showings take, on top of `review_time`.
}

pub spec fn Day.is_within(self, budget: Duration, limit: Int) -> Bool {
  0s <= @learning_time and @review_time + @learning_time <= budget and @introduced <= max(limit, 0)
}

// A session every 24 hours, each with this budget and this limit.
pub data Schedule { start: Moment, days: Size, budget: Budget, unseen_limit: Int }

fn Schedule.start_of(self, number: Int) -> Moment { @start + 24h * number }

pub spec fn Schedule.is_in_range(self) -> Bool {
  is_in_range(@start) and is_in_range(@start + 24h * max(@days - 1, 0))
}

pub spec fn Schedule.is_kept_by(self, forecast: [Day]) -> Bool {
  every number, ahead in forecast {
    ahead.start == @start + 24h * number and ahead.is_within(@budget, @unseen_limit)
  }
}

pub fn play_out(take draft: Draft, schedule: Schedule) -> List<Day> fails Problem {
  claim succeeds == schedule.is_in_range()
  claim if succeeds { result.size == schedule.days and schedule.is_kept_by(result) }

  // Both ends are checked first, so that a forecast isn't refused after most of its work.
  _ = to_minute(schedule.start)
  _ = to_minute(schedule.start_of(max(schedule.days - 1, 0)))

  planner = Planner.new(draft.prompts().pair_count(), schedule.budget)
  var forecaster = Forecaster { schedule, draft, planner }
  while forecaster.days_left() > 0 {
    decreases (forecaster.days_left(), forecaster.planner.room_to_grow())

    forecaster.play_span()
  }

  forecaster.forecast
}

// The days that have been played out so far, and the deck and the learner as those leave them.
type Forecaster {
  schedule: Schedule,
  draft: Draft,
  planner: Planner,
  learner: ExpectedLearner = ExpectedLearner {},
  forecast: List<Day> = [],
}
  claim 1000 * @planner.budget_ms <= @schedule.budget.micros()

fn Forecaster.days_left(self) -> Int { @schedule.days - @forecast.size }

spec fn Forecaster.is_on_schedule(self) -> Bool {
  @days_left() >= 0 and @schedule.is_kept_by(@forecast)
}

// Makes a shortlist, and plays out days for as long as it serves.
fn Forecaster.play_span(edit self) fails Problem {
  spec days_done = old @forecast.size
  spec room = (old @planner).room_to_grow()

  proved require @schedule.is_in_range(), @is_on_schedule(), @days_left() > 0

  claim succeeds and @is_on_schedule()

  // It either adds a day, or makes the next shortlist longer.
  claim @forecast.size > days_done
    or (@forecast.size == days_done and @planner.room_to_grow() < room)

  length = @span_length()
  span = Span {
    first: to_minute(@schedule.start_of(@forecast.size)),
    last: to_minute(@schedule.start_of(@forecast.size + length - 1)),
    pool: :due_cards,
  }

  @planner.make_room(@draft.prompts().pair_count())
  @planner.prepare(@draft.sheet(), @draft.prompts().pair_numbers, span)
  unlisted = @unlisted_totals(span.first, length)
  for i in 0..length {
    invariant @forecast.size == days_done + i and @is_on_schedule() and @planner.can_grow_if_short()
    invariant @planner.shortlist.has_pairs_of(@draft.prompts().pair_numbers)
    invariant if i == 0 { @planner.room_to_grow() == room }

    now = Minute(span.first + i * day)
    if not @planner.choose(now) { return }
    introduced = @introduce(now)
    @forecast.push(@report(unlisted[i], introduced, now))
    @answer_reviews(now)

    // Neither the shortlist nor the totals know of a card that has just been introduced.
    if not introduced.showings.is_empty() { return @draft.learn(introduced.showings, now) }
  }
}

const longest_span = 10

// How many days the next shortlist is made to last. With more, it's longer and slower to score each
// day. With fewer, the whole deck is read more often, which matters most if sessions take little of
// it.
fn Forecaster.span_length(self) -> Size {
  proved require @days_left() > 0

  // Introducing a card ends a span, and a day that does is usually followed by another.
  if @forecast.last() is some(last) and last.introduced > 0 { return 1 }
  usual = if 50ms * @draft.prompts().size() > @schedule.budget { longest_span } else { 6 }
  min(usual, @days_left())
}

// Cards that aren't on the shortlist won't be reviewed, so their totals are known days in advance.
fn Forecaster.unlisted_totals(self, first: Minute, days: Size) -> [Totals; longest_span] {
  require days <= longest_span, first + (days - 1) * day <= memory.last_minute

  claim every i in 0..days { result[i].is_near(Totals {}, 1 << 61) }

  var whole = [Totals {}; longest_span], listed = [Totals {}; longest_span]
  totals.add(edit whole[..days], @draft.sheet(), first)
  totals.add(edit listed[..days], @planner.shortlist.cards.sheet(), first)
  var unlisted = [Totals {}; longest_span]
  for i in 0..days { unlisted[i] = whole[i].minus(listed[i]) }
  unlisted
}

// A day's first showings, and how long they take.
type Introduced { showings: List<Review> = [], time: Duration = 0s }

// The first showings that follow the reviews that the planner has just chosen.
fn Forecaster.introduce(self, now: Minute) -> Introduced {
  spec menu = @planner.shortlist.menu(now, @planner.budget_ms, [])

  proved require @planner.shortlist.has_pairs_of(@draft.prompts().pair_numbers)
  proved require menu.is_best_first(@planner.chosen)
  proved require @planner.left_ms == menu.left_ms(@planner.chosen)

  claim result.showings.size <= max(@schedule.unseen_limit, 0)
  claim 0s <= result.time and @planner.chosen_time() + result.time <= @schedule.budget

  // A forecast is much quicker if it doesn't have to build each day's session.
  if min(@schedule.unseen_limit, @draft.line().size()) <= 0 { return Introduced {} }

  prompts = @draft.prompts()
  var planned = session.empty(@schedule.budget)
  reviews = @planner.chosen_reviews(prompts, proof_only(planned), proof_only(menu))
  session.add_reviews(edit planned, reviews)
  review_time = planned.time
  showings.introduce(
    edit planned,
    @draft.line(),
    @schedule.unseen_limit,
    prompts,
    @draft.sheet(),
    now,
  )
  Introduced { showings: planned.reviews[@planner.chosen.size..], time: planned.time - review_time }
}

// Describes a day whose session has been chosen, but not yet answered.
fn Forecaster.report(self, unlisted: Totals, introduced: Introduced, now: Minute) -> Day {
  proved require unlisted.is_near(Totals {}, 1 << 61)

  var today = [unlisted]
  totals.add(edit today, @planner.shortlist.cards.sheet(), now)
  Day {
    start: @schedule.start_of(@forecast.size),
    remembered: today[0].remembered() else totals.exactly_remembered(@draft.sheet(), now),
    due: today[0].due,
    due_time: 1ms * today[0].due_ms,
    reviews: @planner.chosen.size,
    review_time: @planner.chosen_time(),
    unseen: @draft.line().size(),
    introduced: introduced.showings.size,
    learning_time: introduced.time,
  }
}

fn Forecaster.answer_reviews(edit self, now: Minute) {
  @draft.edit_reviews((strength, last_review) => {
    @planner.answer_all(now, recall => @learner.forgets(recall), edit strength, edit last_review)
  })
}

// Forgets as many cards as the curve expects, with no randomness. It adds up each review's chance
// of being forgotten, and forgets a card whenever that reaches a whole one. Starting from a half
// rounds the count to the nearest.
type ExpectedLearner { owed: Int = certain / 2 } where 0 <= owed < certain

fn ExpectedLearner.forgets(edit self, recall: u32) -> Bool {
  owed = @owed + (Int(certain) - recall)
  @owed = owed & (certain - 1)
  owed >= certain
}
