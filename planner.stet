// Chooses a session's reviews. Cards are offered to it in order of score, and then of position.

must only panic explicitly

part proofs/plan, proofs/planner

import ./card { to_card }
import ./ceilings { Span }
import ./columns { Sheet }
import ./memory { Minute, Pool, Strength, day, max_answer_ms }
import ./menu as menus { Menu }
import ./prompts { Prompts, pairs_go_by_id }
import ./ranking
import ./request as requests { Request }
import ./session { Budget, Review, Session, all_fit, has_id, total_micros }
import ./shortlist { Shortlist }
import ./vector

// The best reviews to add to whatever a session already holds.
pub fn best_reviews(
  planned: Session,
  prompts: Prompts,
  sheet: Sheet,
  now: Minute,
  pool: Pool,
  request: ProofOnly<Request>,
) -> List<Review> {
  require prompts.size() == sheet.size()
  proved require is_request_for(request, prompts, sheet, now)
  proved require request.budget == planned.budget, request.pool == pool
  proved require request.held == planned.reviews

  claim planned.has_room_for(result)
  claim every review in result { is_in_deck(review, prompts, sheet) }
  claim request.is_best_first(result) and request.is_full(result)

  held = pairs_of(planned.reviews, prompts)
  span = Span { first: now, last: now, pool }
  var planner = Planner.new(prompts.pair_count(), planned.time_left())
  loop {
    decreases planner.room_to_grow()

    planner.prepare(sheet, prompts.pair_numbers, span, planned.time)
    if planner.choose(now, held) { break }
  }

  list = planner.shortlist
  spec menu = list.menu(now, planner.budget_ms, held)
  reviews = planner.chosen_reviews(prompts, proof_only(planned), proof_only(menu))
  proof shortlist_makes_a_menu(request, prompts, sheet, now, list, planner.budget_ms, held)
  proof sessions_agree(menu, planner.chosen, request, reviews, list.positions)
  reviews
}

// A first showing only has a pair if its other direction has been studied.
fn pairs_of(reviews: [Review], prompts: Prompts) -> List<u32> {
  claim are_pairs_of(result, reviews, prompts)
  claim every pair in result { pair < prompts.pair_count() }

  reviews.filter_map(review => prompts.pair_number(review.prompt.id))
}

pub spec fn is_in_deck(review: Review, prompts: Prompts, sheet: Sheet) -> Bool {
  not review.is_first_showing
    and prompts.position(review.prompt) is some(at)
    and at < sheet.size()
    and sheet.get(at).answer_time() == review.answer_time
}

// A shortlist starts with cards for this many times its sessions' budgets. The extra ones cover
// those that are passed over, and those whose scores are well below their ceilings.
const usual_reach = 1.15

// Plans a session on each of some days in a row.
pub type Planner {
  pub readonly budget_ms: Size,
  pub readonly shortlist: Shortlist = Shortlist.new(),
  reach: F64 = usual_reach,
  is_shortlist_used: Bool = false,

  // The latest session, as indexes into the shortlist, and the time that it leaves unused.
  pub readonly chosen: List<u32> = [],
  pub readonly left_ms: Size = 0,
  shown: List<u64>,  // A bit for each pair that it has a card of.

  // This is scratch space for ranking.
  found: List<u32> = [],
  keys: List<u64> = [],
} where left_ms <= budget_ms, budget_ms <= 1 << 54
  claim every pair in @shortlist.pairs { pair / 64 < @shown.size }
  claim usual_reach <= @reach <= 1e15

// Each shortlist that's too short uses up some of this.
pub spec fn Planner.room_to_grow(self) -> Int {
  (1 << 50) - (8.0 * @reach).to_int_clamped(0, 1 << 50)
}

pub spec fn Planner.can_grow_if_short(self) -> Bool {
  @shortlist.quickest_left_out is none or @room_to_grow() > 0
}

pub spec fn Planner.has_bits_for(self, pair_numbers: [u32]) -> Bool {
  every pair in pair_numbers { pair / 64 < @shown.size }
}

pub fn Planner.new(pair_count: Size, budget: Budget) -> Planner {
  claim 1ms * result.budget_ms <= budget and 0 <= budget.micros() - 1000 * result.budget_ms < 1000
  claim result.shown.size * 64 >= pair_count

  Planner { budget_ms: budget.ms(), shown: List.filled(pair_count.ceil_div(64), u64(0)) }
}

// This is for a deck that has grown.
pub fn Planner.make_room(edit self, pair_count: Size) {
  claim @shown.size * 64 >= pair_count

  @shown.grow_to(pair_count.ceil_div(64), 0)
}

// Makes a shortlist for a session at the start of the span, and one every 24 hours to its end.
pub fn Planner.prepare(
  edit self,
  sheet: Sheet,
  pair_numbers: [u32],
  span: Span,
  held_time: Budget = 0s,
) {
  require pair_numbers.size == sheet.size()
  proved require @has_bits_for(pair_numbers)

  claim @shortlist.is_from(sheet, pair_numbers) and shortlist.is_rising(@shortlist.positions)
  claim @shortlist.pool == span.pool
  claim every now: Minute {
    if span.has(now) { @shortlist.bounds_the_rest(sheet, now) }
  }

  claim @can_grow_if_short()

  // A card whose other direction is taken has to wait a day, so even one day may need two days'
  // cards. The two minutes are for a short session, which may have to pass over most of them.
  // Held cards take up room on the shortlist like any others, though they can't be chosen again.
  days = max((span.last - span.first) / day + 1, 2)
  wanted_ms = @reach * (F64(days) * F64(@budget_ms + held_time.ms()) + 120_000.0)
  @shortlist.refill(sheet, pair_numbers, span, wanted_ms.to_int_clamped(0, 1 << 55))
  @is_shortlist_used = false
}

// Chooses a session. It returns false if that might need a card that isn't on the shortlist, and
// the next `prepare` then makes a longer one. In the end that leaves out no card at all.
// It passes over the pairs in `held`, which the session already has.
pub fn Planner.choose(edit self, now: Minute, held: [u32] = []) -> Bool {
  spec menu = (old @shortlist).menu(now, old @budget_ms, held)

  proved require @can_grow_if_short(), @has_bits_for(held)

  claim if result {
    menu.is_best_first(@chosen) and menu.is_full(@chosen) and @left_ms == menu.left_ms(@chosen)
  }

  claim if result {
    every index in @chosen { index < @shortlist.positions.size }
  }

  claim if result { @can_grow_if_short() } else { @room_to_grow() < (old self).room_to_grow() }

  if @try_to_fill(now, held) {
    proof menus.picks_are_offered(menu, @chosen)
    @reach = max(0.98 * @reach, usual_reach)
    @is_shortlist_used = true
    return true
  }

  @reach *= if @is_shortlist_used { 1.3 } else { 3.0 }
  false
}

fn Planner.try_to_fill(edit self, now: Minute, held: [u32]) -> Bool {
  spec menu = (old @shortlist).menu(now, old @budget_ms, held)

  proved require @has_bits_for(held)

  claim if result {
    menu.is_best_first(@chosen) and menu.is_full(@chosen) and @left_ms == menu.left_ms(@chosen)
  }

  claim result or old @shortlist.quickest_left_out is not none

  @shortlist.estimate(now)
  @chosen.clear()
  show_only(edit @shown, held)
  @left_ms = @budget_ms

  // One batch usually holds the session, and a second fills its end from the cards that still fit.
  var spare_ms = 15_000
  loop {
    invariant describes(menu, @shortlist) and blanks_are_out(@shortlist)
    invariant is_partway(menu, @chosen, @left_ms, @shown, @shortlist.scores)
    invariant spare_ms > 0
    decreases in_running(@shortlist.scores[..@shortlist.pairs.size])

    // A card below the floor has to wait behind any that was left out and might still fit.
    floor = if @shortlist.left_out_one_within(@left_ms) { @shortlist.floor } else { 1 }
    answer_ms = @shortlist.cards.sheet().answer_ms
    scores = @shortlist.scores[..answer_ms.size]
    wanted_ms = @left_ms + @left_ms / 16 + spare_ms
    is_last = ranking.list_best(edit @keys, edit @found, scores, answer_ms, floor, wanted_ms)
    @offer_keys(proof_only(menu), proof_only(floor))

    if is_last and @shortlist.left_out_one_within(@left_ms) { return false }
    if not @shortlist.keep_within(u32(min(@left_ms, max_answer_ms))) {
      return not @shortlist.left_out_one_within(@left_ms)
    }

    spare_ms = min(2 * spare_ms, 1 << 53)
  }
}

fn Planner.offer_keys(edit self, menu: ProofOnly<Menu>, floor: ProofOnly<u32>) {
  spec ranked = (old @shortlist.scores)[..old @shortlist.cards.size]
  spec running = in_running((old @shortlist.scores)[..old @shortlist.pairs.size])

  proved require describes(menu, @shortlist), ranking.are_best(@keys, ranked, floor)
  proved require blanks_are_out(@shortlist)
  proved require floor > 0, floor == menu.floor or not menu.might_add_unlisted(@chosen)
  proved require is_partway(menu, @chosen, @left_ms, @shown, @shortlist.scores)

  claim is_partway(menu, @chosen, @left_ms, @shown, @shortlist.scores)
  claim if @keys.is_empty() {
    @shortlist.scores == old @shortlist.scores
  } else {
    in_running(@shortlist.scores[..@shortlist.pairs.size]) < running
  }

  pairs = @shortlist.pairs
  answer_ms = @shortlist.cards.sheet().answer_ms
  edit scores = @shortlist.scores[..pairs.size]
  var left_ms = @left_ms
  for done, key in @keys {
    invariant is_partway(menu, @chosen, left_ms, @shown, scores) and 0 <= left_ms <= @left_ms

    // A card that was offered is out of the running, so the next key is the best that's left.
    invariant every i in 0..done { scores.get(ranking.position_of(@keys[i])) == 0 }
    invariant if done == 0 { scores == ranked[..pairs.size] } else { in_running(scores) < running }

    index = ranking.position_of(key)
    if index >= pairs.size { panic("a blank card has no score") }
    if answer_ms[index] <= left_ms and try_to_show(edit @shown, pairs[index]) {
      proof next_key_is_best(menu, @chosen, @keys, done, ranked, scores, floor)
      proof menus.picking(menu, @chosen, index)
      @chosen.push(index)
      left_ms -= answer_ms[index]
    }

    scores[index] = 0
  }

  @left_ms = left_ms
}

// Sets a pair's bit, and returns false if it was set already.
inline fn try_to_show(edit shown: [u64], pair: u32) -> Bool {
  proved require pair / 64 < shown.size

  claim result == not is_shown(old shown, pair)
  claim every other: u32 {
    is_shown(shown, other) == (other == pair or is_shown(old shown, other))
  }

  bit = u64(1) << (pair % 64)
  edit word = shown.get(pair / 64) else panic("every pair has a bit")
  if (word & bit) != 0 { return false }
  word |= bit
  true
}

fn show_only(edit shown: [u64], pairs: [u32]) {
  proved require every pair in pairs { pair / 64 < shown.size }

  claim every other: u32 { is_shown(shown, other) == pairs.has(other) }

  shown.fill(0)
  proof nothing_is_shown(shown)
  for count, pair in pairs {
    invariant every other: u32 { is_shown(shown, other) == pairs[..count].has(other) }

    _ = try_to_show(edit shown, pair)
  }
}

pub fn Planner.chosen_time(self) -> Duration { 1ms * (@budget_ms - @left_ms) }

// The latest choice of cards, as reviews for the session that it was made for.
pub fn Planner.chosen_reviews(
  self,
  prompts: Prompts,
  planned: ProofOnly<Session>,
  menu: ProofOnly<Menu>,
) -> List<Review> {
  proved require describes(menu, @shortlist),
    menu.budget_ms == @budget_ms,
    1000 * @budget_ms <= planned.time_left().micros()
  proved require menu.is_best_first(@chosen), @left_ms == menu.left_ms(@chosen)
  proved require @shortlist.has_pairs_of(prompts.pair_numbers)
  proved require are_pairs_of(menu.held, planned.reviews, prompts)

  claim never panics
  claim planned.has_room_for(result)
  claim result.size == @chosen.size and total_micros(result) == 1000 * (@budget_ms - @left_ms)
  claim every k, index in @chosen {
    review = result[k]
    index < @shortlist.positions.size
      and review.prompt == prompts.prompt_at(@shortlist.positions[index])
      and review.answer_time == @shortlist.cards.get(index).answer_time()
      and not review.is_first_showing
  }

  // The prompts are scattered, so they're fetched in a short loop that can wait for many at once.
  list = @shortlist
  reviews = @chosen.map(index => {
    if index >= list.positions.size or list.positions[index] >= prompts.size() {
      panic("a chosen card is one of the deck's")
    }

    Review {
      prompt: prompts.prompt_at(list.positions[index]),
      answer_time: list.cards.get(index).answer_time(),
    }
  })

  // The picks have different pairs, so their reviews have different ids.
  proof pairs_go_by_id(prompts)
  proof picks_fit(menu, @chosen, reviews, planned.time_left())
  reviews
}

// Answers the latest session's reviews in order, with `:forgot` or `:good`. It updates the
// shortlist, and these copies of the deck's columns.
pub inline fn Planner.answer_all(
  edit self,
  now: Minute,
  forgets: fn(u32) -> Bool,
  edit strength: [Strength],
  edit last_review: [Minute],
) {
  require last_review.size == strength.size

  edit list = @shortlist
  for index in @chosen {
    if index >= list.positions.size or list.positions[index] >= strength.size {
      panic("a chosen card is one of the deck's")
    }

    // A lapse never leaves the higher strength. This picks one without a branch to mispredict.
    forgotten = vector.lapsed(list.cards.get(index).strength)
    after = Strength(max(forgotten, list.grown[index] * u32(Int(not forgets(list.recall[index])))))
    list.review(index, after, now)
    strength[list.positions[index]] = after
    last_review[list.positions[index]] = now
  }
}
