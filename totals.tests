import ./columns { Columns }
import ./memory { Memory, Strength, last_minute, max_answer_ms, max_strength }

fn expect_totals(states: [Memory], now: Minute) {
  var memories = Columns.new(), found = [Totals {}]
  for state in states { memories.put(memories.size, state) }
  add(edit found, memories.sheet(), now)

  recall = states.sum(state => Int(state.recall(now)))
  due = states.filter(state => state.is_due(now))
  expect found[0].least_recall <= recall <= found[0].most_recall
  expect found[0].most_recall - found[0].least_recall <= states.size
  expect found[0].due == due.size and found[0].due_ms == due.sum(state => Int(state.answer_ms))
  expect exactly_remembered(memories.sheet(), now) == (recall + 32_768) / 65_536
}

test "generated cards' totals are right" (states: List<Memory>, now: Minute) {
  expect_totals(states.repeat(each(1, lanes + 1)), now)
}

test "the totals of many cards at their extremes are right" {
  state = Memory {
    difficulty: 1,
    strength: each(Strength(1), max_strength),
    last_review: 0,
    answer_ms: max_answer_ms,
  }

  expect_totals(List.filled(2 * rows_in_run * lanes + 3, state), each(Minute(0), 1, last_minute))
}

// A row of one card can't hide an error behind another card's.
test "the bounds hold on both sides of the curve's steps" (strength: Strength) {
  row = List.filled(lanes, Memory { difficulty: 1, strength, last_review: 0, answer_ms: 1 })
  for recall in reverse 1..=64 {
    step = 9 * Int(strength) * (certain - recall * 1023) / (recall * 1023)
    if step < last_minute {
      for now in [Minute(step), Minute(step + 1)] { expect_totals(row, now) }
    }
  }
}

test "a count is only given if both bounds round to it" {
  expect Totals { least_recall: 32_768, most_recall: 98_303 }.remembered() == 1
  expect Totals { least_recall: 32_767, most_recall: 32_768 }.remembered() is none
}
