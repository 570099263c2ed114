// Adds up the recall and the backlog of many cards.

must only panic explicitly

import cpu/simd512
import ./columns { Sheet }
import ./memory { Minute, certain }
import ./vector { to_float }

// The sum of the chances of recall is from `least_recall` to `most_recall`. The others are exact.
pub data Totals { least_recall: Int = 0, most_recall: Int = 0, due: Int = 0, due_ms: Int = 0 }

spec fn Totals.allows(self, recall: Int) -> Bool { @least_recall <= recall <= @most_recall }

// The claims that use this only show that no sum overflows.
pub spec fn Totals.is_near(self, other: Totals, limit: Int) -> Bool {
  (@least_recall - other.least_recall).abs() <= limit
    and (@most_recall - other.most_recall).abs() <= limit
    and (@due - other.due).abs() <= limit
    and (@due_ms - other.due_ms).abs() <= limit
}

// Two such totals can be added without overflow.
spec fn Totals.is_small(self) -> Bool { @is_near(Totals {}, (1 << 62) - 1) }

pub fn Totals.plus(self, other: Totals) -> Totals {
  proved require @is_small(), other.is_small()

  claim result.due == @due + other.due and result.due_ms == @due_ms + other.due_ms
  claim every a: Int {
    every b: Int {
      if @allows(a) and other.allows(b) { result.allows(a + b) }
    }
  }

  Totals {
    least_recall: @least_recall + other.least_recall,
    most_recall: @most_recall + other.most_recall,
    due: @due + other.due,
    due_ms: @due_ms + other.due_ms,
  }
}

pub fn Totals.minus(self, other: Totals) -> Totals {
  proved require @is_small(), other.is_small()

  claim result.due == @due - other.due and result.due_ms == @due_ms - other.due_ms
  claim every a: Int {
    every b: Int {
      if @allows(a) and other.allows(b) { result.allows(a - b) }
    }
  }

  Totals {
    least_recall: @least_recall - other.most_recall,
    most_recall: @most_recall - other.least_recall,
    due: @due - other.due,
    due_ms: @due_ms - other.due_ms,
  }
}

// The sum of the chances, to the nearest card. The bounds are about 1 part in `certain` apart for
// every 25 cards, so they nearly always settle it.
pub fn Totals.remembered(self) -> Int? {
  claim every recall: Int {
    if @allows(recall) and result is some(count) { count == (recall + certain / 2) / certain }
  }

  nearest = nearest_card(@least_recall)
  if nearest == nearest_card(@most_recall) { nearest } else { none }
}

// The same, for when they don't.
pub simd fn exactly_remembered(cards: Sheet, now: Minute) -> Int {
  simd512.enable()
  var total: u64 = 0
  for at in 0..cards.size() {
    total += vector.curve(cards.strength[at], cards.get(at).elapsed(now))
  }

  nearest_card(total)
}

fn nearest_card(recall: i128) -> Int {
  require Int.min_value() <= recall <= u64.max_value()

  Int((recall + certain / 2) / certain)
}

const lanes = 16

// So many rows stay in the cache from one day to the next, and keep a lane's sums below 2^23.
const rows_in_run = 120

// Adds the cards' totals to `days`, which are 24 hours apart.
pub fn add(edit days: [Totals], cards: Sheet, first: Minute) {
  require first + (days.size - 1) * memory.day <= memory.last_minute
  proved require every found in days { found.is_near(Totals {}, 1 << 61) }

  claim every i, found in old days { days[i].is_near(found, 1 << 60) }

  for number in 0..cards.size().ceil_div(rows_in_run * lanes) {
    invariant every j, found in old days { days[j].is_near(found, number * (1 << 37)) }

    start = number * rows_in_run * lanes
    run = cards.part(start, min(start + rows_in_run * lanes, cards.size()))
    for i in 0..days.size {
      days[i] = days[i].plus(of_run(run, Minute(first + i * memory.day)))
    }
  }
}

// A float from here to twice this is a whole number, so adding to one rounds what's added.
const whole_numbers: F32 = 8_388_608.0

// A chance's estimate has four roundings, which put it off by less than 0.016.
const margin: F32 = 0.02

// Exact chances would take twice as long. This rounds each one's estimate down twice, from just
// below and from just above, and the two only differ if it's close to a whole number.
simd fn of_run(cards: Sheet, now: Minute) -> Totals {
  require cards.size() <= rows_in_run * lanes

  claim result.is_near(Totals {}, 1 << 37)

  // A chance of 0 may be counted as -1, so the sums start with room to fall.
  start = whole_numbers + F32(rows_in_run)
  var least = [start; lanes], most = [start; lanes], due = [u32(0); lanes], due_ms = [u32(0); lanes]
  rows = cards.size() / lanes
  for row in 0..rows {
    for k in 0..lanes {
      card = cards.get(row * lanes + k)
      strength = to_float(card.strength)
      ninth = strength / strength.mul_add(9.0, to_float(card.elapsed(now)))
      least[k] += ninth.mul_add(F32(9 * certain), -0.5 - margin)
      most[k] += ninth.mul_add(F32(9 * certain), -0.5 + margin)
      due[k] = if card.is_due(now) { due[k] + 1 } else { due[k] }
      due_ms[k] = if card.is_due(now) { due_ms[k] + card.answer_ms } else { due_ms[k] }
    }
  }

  var sums = Totals {}
  for k in 0..lanes {
    sums.least_recall += Int(least[k].bits()) - start.bits()
    sums.most_recall += Int(most[k].bits()) - start.bits()
    sums.due += due[k]
    sums.due_ms += due_ms[k]
  }

  for at in rows * lanes..cards.size() {
    card = cards.get(at)
    sums.least_recall += card.recall(now)
    sums.most_recall += card.recall(now)
    sums.due += Int(card.is_due(now))
    sums.due_ms += if card.is_due(now) { card.answer_ms } else { 0 }
  }

  sums
}
