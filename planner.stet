// Chooses a session's reviews. Cards are offered to it in order of score, and then of position.

must only panic explicitly

import cpu/simd512
import ./ceilings { Span }
import ./columns { Sheet }
import ./memory { AnswerMs, Minute, Strength, day, max_answer_ms }
import ./prompts { Prompts }
import ./ranking
import ./session { Budget, Review, Session }
import ./shortlist { Shortlist }
import ./vector

// The cards that a session may draw on. `all_cards` adds those that aren't due yet, if a review
// would help them at all.
pub type Pool = due_cards | all_cards

pub fn plan(prompts: Prompts, deck: Sheet, now: Minute, budget: Budget, pool: Pool) -> Session {
  require prompts.size() == deck.size()

  claim result.budget == budget

  var planner = Planner.new(prompts.pair_count(), budget)
  loop {
    planner.prepare(deck, Span { first: now, last: now, is_due_only: pool is :due_cards })
    if planner.choose(prompts.pair_numbers, now) { break }
  }

  var planned = session.empty(budget, planner.chosen.size)
  for index in planner.chosen {
    at = planner.position(index)
    if at >= deck.size() { panic("a shortlist's cards are the deck's") }
    session.offer(edit planned, Review {
      prompt: prompts.prompt_at(at),
      answer_time: deck.get(at).answer_time(),
    })
  }

  planned
}

// A shortlist starts with cards for this many times its sessions' budgets. The extra ones cover
// those that are passed over, and those whose scores are well below their ceilings.
const usual_reach = 1.2

// Plans a session on each of some days in a row.
pub type Planner {
  pub readonly budget_ms: Size,
  pub readonly shortlist: Shortlist = Shortlist.new(),

  // The latest session, as indexes into the shortlist, and the time that it leaves unused.
  pub readonly chosen: List<u32> = [],
  pub readonly left_ms: Size = 0,

  is_due_only: Bool = true,
  reach: F64 = usual_reach,
  sessions_planned: Size = 0,  // From this shortlist.

  // The rest is scratch space, which is kept from day to day.
  recall: List<u32> = [],
  grown: List<Strength> = [],
  scores: List<u32> = [],
  found: List<u32> = [],
  keys: List<u64> = [],
  shown: List<u64>,  // A bit for each pair that the session has a card of.
} where left_ms <= budget_ms, budget_ms <= 1 << 54

pub fn Planner.new(pair_count: Size, budget: Budget) -> Planner {
  claim 1ms * result.budget_ms <= budget

  Planner { budget_ms: budget.ms(), shown: List.filled(pair_count.ceil_div(64), u64(0)) }
}

// Makes a shortlist for a session at the start of the span, and one every 24 hours to its end.
pub fn Planner.prepare(edit self, deck: Sheet, span: Span) {
  days = (span.last - span.first) / day + 1

  // A short session needs more than its share, as it may have to pass over most cards.
  wanted_ms = @reach * (F64(days) * F64(@budget_ms) + 120_000.0)
  @shortlist.refill(deck, span, wanted_ms.to_int_clamped(0, 1 << 55))
  @is_due_only = span.is_due_only
  @sessions_planned = 0
  @reach = max(0.9 * @reach, usual_reach)
}

// Chooses a session. It returns false if that might need a card that isn't on the shortlist, and
// the next `prepare` then makes a longer one.
pub fn Planner.choose(edit self, pair_numbers: [u32], now: Minute) -> Bool {
  cards = @shortlist.cards.sheet()
  @recall.grow_to(cards.size(), 0)
  @grown.grow_to(cards.size(), 1)
  @scores.grow_to(cards.size(), 0)
  edit scores = @scores[..cards.size()]
  score(
    cards,
    now,
    @is_due_only,
    edit @recall[..cards.size()],
    edit @grown[..cards.size()],
    edit scores,
  )

  @chosen.clear()
  @shown.fill(0)
  @left_ms = @budget_ms

  // One batch usually holds the session, and a second fills its end from the cards that still fit.
  var spare_ms = 15_000
  loop {
    is_complete = @shortlist.quickest_left_out.map(ms => ms > @left_ms) else true
    floor = if is_complete { 1 } else { @shortlist.floor }
    is_last = ranking.list_best(
      edit @keys,
      edit @found,
      scores,
      cards.answer_ms,
      floor,
      @left_ms + @left_ms / 16 + spare_ms,
    )
    @left_ms = offer(
      @keys,
      cards.answer_ms,
      @shortlist.positions,
      pair_numbers,
      edit @found,
      edit scores,
      edit @shown,
      edit @chosen,
      @left_ms,
    )
    if is_last and is_complete { break }
    if is_last and @shortlist.quickest_left_out is some(ms) and ms <= @left_ms {
      @reach *= if @sessions_planned == 0 { 3.0 } else { 1.4 }
      return false
    }

    drop_slower_than(edit scores, cards.answer_ms, u32(min(@left_ms, max_answer_ms)))
    spare_ms = min(2 * spare_ms, 1 << 53)
  }

  @sessions_planned += 1
  true
}

// Answers the latest session's reviews in order, with `:forgot` or `:good`. It updates the
// shortlist, and these copies of the deck's columns.
pub inline fn Planner.answer_all(
  edit self,
  now: Minute,
  forgets: fn(u32) -> Bool,
  edit strength: [Strength],
  edit last_review: [Minute],
) {
  for index in @chosen {
    // This picks by an index, since a branch would often be mispredicted.
    outcomes = [@grown[index], vector.lapsed(@shortlist.cards.get(index).strength)]
    after = outcomes[Int(forgets(@recall[index]))]
    @shortlist.cards.review(index, after, now)
    at = @position(index)
    strength[at] = after
    last_review[at] = now
  }
}

// Where a card of the shortlist is in the deck.
pub inline fn Planner.position(self, index: u32) -> u32 {
  @shortlist.positions.get(index) else panic("a chosen card is on the shortlist")
}

// A score of 0 takes a card out of the running. A due card's score always starts above that.
simd fn score(
  cards: Sheet,
  now: Minute,
  is_due_only: Bool,
  edit recall: [u32],
  edit grown: [Strength],
  edit scores: [u32],
) {
  require recall.size == cards.size(), grown.size == cards.size(), scores.size == cards.size()

  simd512.enable()
  for at in 0..cards.size() {
    card = cards.get(at)
    found = vector.estimate(card, now)
    shortest = ceilings.shortest_wait(card, is_due_only)
    recall[at] = found.recall
    grown[at] = found.grown
    scores[at] = if card.elapsed(now) >= shortest { found.score } else { 0 }
  }
}

fn offer(
  keys: [u64],
  answer_ms: [AnswerMs],
  positions: [u32],
  pair_numbers: [u32],
  edit pairs: List<u32>,
  edit scores: [u32],
  edit shown: [u64],
  edit chosen: List<u32>,
  budget_ms: Size,
) -> Size {
  for i, key in keys { pairs[i] = pair_numbers[positions[ranking.position_of(key)]] }
  var left = budget_ms
  for i, key in keys {
    at = ranking.position_of(key)
    scores[at] = 0
    bit = u64(1) << (pairs[i] % 64)
    edit word = shown[pairs[i] / 64]
    if answer_ms[at] <= left and (word & bit) == 0 {
      word |= bit
      chosen.push(at)
      left -= answer_ms[at]
    }
  }

  left
}

simd fn drop_slower_than(edit scores: [u32], answer_ms: [AnswerMs], limit_ms: u32) {
  require scores.size == answer_ms.size

  simd512.enable()
  for k in 0..scores.size {
    scores[k] = if answer_ms[k] <= limit_ms { scores[k] } else { 0 }
  }
}
