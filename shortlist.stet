// Copies of the cards that have a chance of being reviewed in the next few days. Those are few
// enough to score exactly each day, and to stay in the processor's cache.

must only panic explicitly

part proofs/shortlist

import cpu/simd512
import ./ceilings { Span }
import ./columns { Columns, Sheet }
import ./hits
import ./memory { AnswerMs, Memory, Minute, Pool, Strength, last_minute, max_strength }
import ./menu { Menu, Offer }
import ./ranking
import ./vector

// The cards are in the deck's order, and are followed by enough blank ones to fill whole vectors.
pub type Shortlist {
  pub readonly cards: Columns = Columns.new(),
  pub readonly positions: List<u32> = [],  // Where each card is in the deck.
  pub readonly pairs: List<u32> = [],      // The number that it shares with its other direction.

  // Every card that was left out scores less than `floor`, and takes at least `quickest_left_out`.
  pub readonly floor: u32 = 1,
  pub readonly quickest_left_out: u32? = none,

  // These come from `estimate`. A score of 0 takes a card out of the running.
  pub readonly recall: List<u32> = [],
  pub readonly grown: List<Strength> = [],
  pub scores: List<u32> = [],
  pub readonly pool: Pool = :due_cards,
}
  where floor > 0,
    pairs.size == positions.size,
    positions.size <= cards.size,
    recall.size >= cards.size,
    grown.size == recall.size,
    scores.size == recall.size
  claim every at in @positions.size..@cards.size { @cards.get(at) == blank }

// This is never due, and has a score of 0.
const blank = Memory {
  difficulty: 1,
  strength: max_strength,
  last_review: last_minute,
  answer_ms: 1,
}

// The deck is read in runs of this many cards, so that the chosen ones are copied from the cache.
const run = 1024

pub fn Shortlist.new() -> Shortlist { Shortlist {} }

// Each card here is the one at its position in the deck.
pub spec fn Shortlist.is_from(self, sheet: Sheet, pair_numbers: [u32]) -> Bool {
  are_copies(@cards, @pairs, @positions, sheet, pair_numbers)
}

// This much stays true as the cards are reviewed.
pub spec fn Shortlist.has_pairs_of(self, pair_numbers: [u32]) -> Bool {
  every i, at in @positions { pair_numbers.get(at) == @pairs[i] }
}

spec fn are_copies(
  cards: Columns,
  pairs: [u32],
  positions: [u32],
  sheet: Sheet,
  pair_numbers: [u32],
) -> Bool {
  positions.size <= cards.size and positions.size == pairs.size and every i, at in positions {
    at < sheet.size() and cards.get(i) == sheet.get(at) and pair_numbers.get(at) == pairs[i]
  }
}

pub spec fn is_rising(positions: [u32]) -> Bool {
  every j in 0..positions.size {
    every i in 0..j { positions[i] < positions[j] }
  }
}

// `floor` and `quickest_left_out` are right for a session at this time.
pub spec fn Shortlist.bounds_the_rest(self, sheet: Sheet, now: Minute) -> Bool {
  every at in 0..sheet.size() {
    @positions.has(u32(at))
      or may_leave_out(sheet.get(at), now, @pool, @floor, @quickest_left_out else u32.max_value())
  }
}

spec fn may_leave_out(card: Memory, now: Minute, pool: Pool, floor: u32, quickest: u32) -> Bool {
  score = card.score_in_pool(now, pool)
  score == 0 or (score < floor and quickest <= card.answer_ms)
}

pub spec fn Shortlist.menu(self, now: Minute, budget_ms: Int, held: [u32]) -> Menu {
  offers = range_list(0, @pairs.size).map(at => offer_of(@cards.get(at), @pairs[at], now, @pool))
  Menu { offers, held, budget_ms, floor: @floor, quickest_unlisted: @quickest_left_out }
}

pub spec fn offer_of(card: Memory, pair: u32, now: Minute, pool: Pool) -> Offer {
  Offer { score: card.score_in_pool(now, pool), ms: card.answer_ms, pair }
}

// Starts again with the cards whose ceilings are highest, and which take about `wanted_ms` in all.
pub fn Shortlist.refill(edit self, sheet: Sheet, pair_numbers: [u32], span: Span, wanted_ms: Size) {
  require pair_numbers.size == sheet.size(), wanted_ms <= 1 << 55

  claim @is_from(sheet, pair_numbers) and is_rising(@positions)
  claim @pool == span.pool
  claim every now: Minute {
    if span.has(now) { @bounds_the_rest(sheet, now) }
  }

  claim if wanted_ms == 1 << 55 { @quickest_left_out is none }

  @pool = span.pool
  @floor = floor_for(sheet, span, wanted_ms)
  @cards.clear()
  @positions.clear()
  @pairs.clear()

  var scratch = [F32(0); run], quickest = u32.max_value()
  for number in 0..sheet.size().ceil_div(run) {
    invariant @cards.size == @positions.size and @positions.size <= min(number * run, sheet.size())
    invariant are_copies(@cards, @pairs, @positions, sheet, pair_numbers)
    invariant is_sifted(@positions, quickest, sheet, min(number * run, sheet.size()), span, @floor)
    invariant @floor > 1 or quickest == u32.max_value()

    start = number * run
    end = min(start + run, sheet.size())
    before = @positions.size
    sift(edit @positions, edit quickest, edit scratch[..end - start], sheet, start, span, @floor)
    @cards.push_from(sheet, @positions[before..])
    push_from(edit @pairs, pair_numbers, @positions[before..])
  }

  @quickest_left_out = if quickest < u32.max_value() { quickest } else { none }
  fill_last_vector(edit @cards)
  @recall.grow_to(@cards.size, 0)
  @grown.grow_to(@cards.size, 1)
  @scores.grow_to(@cards.size, 0)
}

// Lists the cards of one run whose ceilings reach the floor, and notes the quickest of the rest.
// `found` is scratch space for the ceilings, and is as long as the run.
inline fn sift(
  edit positions: List<u32>,
  edit quickest: u32,
  edit found: [F32],
  sheet: Sheet,
  start: Size,
  span: Span,
  floor: u32,
) {
  require start + found.size <= sheet.size()
  proved require is_sifted(positions, quickest, sheet, start, span, floor)

  claim is_sifted(positions, quickest, sheet, start + found.size, span, floor)
  claim old positions.size <= positions.size <= old positions.size + found.size
  claim every i, at in old positions { positions[i] == at }
  claim floor > 1 or quickest == old quickest

  part = sheet.part(start, start + found.size)
  ceilings.fill(edit found, part, span)
  quickest = min(quickest, quickest_below(found, part.answer_ms, F32(floor)))
  hits.find_from(edit positions, found, start, F32(floor))
  prove every at in start..start + found.size {
    positions.has(u32(at)) or may_stay_out(sheet.get(at), span, floor, quickest)
  } by {
    low_ceiling_may_be_left_out(found[at - start], sheet.get(at), span, floor, quickest)
  }
}

inline fn push_from(edit pairs: List<u32>, pair_numbers: [u32], positions: [u32]) {
  claim pairs.size == old pairs.size + positions.size
  claim every i, pair in old pairs { pairs[i] == pair }
  claim every i, at in positions { pair_numbers.get(at) == pairs[old pairs.size + i] }

  start = pairs.size
  pairs.grow_by(positions.size, 0)
  for i, at in positions {
    pairs[start + i] = pair_numbers.get(at) else panic("a position that was found is in the deck")
  }
}

inline fn fill_last_vector(edit cards: Columns) {
  claim cards.size >= old cards.size
  claim every at in 0..old cards.size { cards.get(at) == (old cards).get(at) }
  claim every at in old cards.size..cards.size { cards.get(at) == blank }

  for _ in cards.size..cards.size.round_up(64) { cards.put(cards.size, blank) }
}

pub inline fn Shortlist.review(edit self, index: Size, strength: Strength, now: Minute) {
  require index < @positions.size

  @cards.review(index, strength, now)
}

// Whether a card that was left out might fit in this time.
pub fn Shortlist.left_out_one_within(self, ms: Size) -> Bool {
  @quickest_left_out is some(quickest) and quickest <= ms
}

// Scores the cards for a session. A due card's score is always above 0.
pub simd fn Shortlist.estimate(edit self, now: Minute) {
  claim every at in 0..@cards.size { @scores[at] == @cards.get(at).score_in_pool(now, @pool) }

  claim every at in 0..@cards.size {
    @recall[at] == @cards.get(at).recall(now)
      and @grown[at] == @cards.get(at).strength_after(:good, now)
  }

  claim every at in @positions.size..@cards.size { @scores[at] == 0 }

  simd512.enable()
  proof blank_has_no_score(now, @pool)
  cards = @cards.sheet()
  edit recall = @recall[..cards.size()]
  edit grown = @grown[..cards.size()]
  edit scores = @scores[..cards.size()]
  pool = @pool
  for at in 0..cards.size() {
    card = cards.get(at)
    found = vector.estimate(card, now)
    recall[at] = found.recall
    grown[at] = found.grown
    scores[at] = if ceilings.has_waited(card, now, pool) { found.score } else { 0 }
  }
}

// Takes the slower cards out of the running, and returns false if that leaves none.
pub simd fn Shortlist.keep_within(edit self, limit_ms: u32) -> Bool {
  claim every at in 0..@cards.size {
    @scores[at] == if @cards.get(at).answer_ms <= limit_ms { (old @scores)[at] } else { 0 }
  }

  claim result == any at in 0..@cards.size { @scores[at] != 0 }

  simd512.enable()
  answer_ms = @cards.sheet().answer_ms
  edit scores = @scores[..answer_ms.size]
  var any_bits: u32 = 0
  for k in 0..scores.size {
    scores[k] = if answer_ms[k] <= limit_ms { scores[k] } else { 0 }
    any_bits |= scores[k]
  }

  any_bits != 0
}

// The floor is chosen from a sample. A poor one only costs time, since the planner then asks for
// more.
fn floor_for(sheet: Sheet, span: Span, wanted_ms: Size) -> u32 {
  require wanted_ms <= 1 << 55

  claim result > 0
  claim if wanted_ms == 1 << 55 { result == 1 }

  width = 64
  stride = (sheet.size() / run).clamp(1, 8)
  count = sheet.size() / (width * stride)
  var sample = List.filled(count * width, u32(0)), answer_ms = List<AnswerMs>()
  answer_ms.reserve_exact(sample.size)
  var found = [F32(0); 64]
  for number in 0..count {
    start = number * stride * width
    part = sheet.part(start, start + width)
    ceilings.fill(edit found, part, span)
    edit row = sample[number * width..(number + 1) * width]
    for k in 0..width {
      row[k] = u32(found[k].to_int_clamped(0, ranking.score_limit - 1))
    }

    answer_ms.extend(part.answer_ms)
  }

  share = wanted_ms / stride
  ranking.cutoff(sample, answer_ms, 1, share, share + share / 16).score
}

simd fn quickest_below(found: [F32], answer_ms: [AnswerMs], floor: F32) -> u32 {
  require answer_ms.size == found.size

  claim result == u32.max_value() or any ceiling in found { 0.0 < ceiling < floor }
  claim every k, ceiling in found {
    if 0.0 < ceiling < floor { result <= answer_ms[k] }
  }

  simd512.enable()
  var quickest = u32.max_value()
  for k in 0..found.size {
    quickest = min(
      quickest,
      if (found[k] > 0.0) & (found[k] < floor) { answer_ms[k] } else { u32.max_value() },
    )
  }

  quickest
}
